// Reads a bed's latest readings from its logger's files, whose names sort from oldest to newest.
// They're read backward, so a season's worth costs no more than a night's.
import cores
import io
import ./farm { Bed }
import ./forecast { Doubt, Reading }
import ./history { Findings, History }
import ./log_text

// This holds two hours of readings that are a second apart.
const max_bytes_per_bed = 256 << 10

// The end of a file, from the start of a line.
type Tail { text: List<u8>, is_whole_file: Bool }

// The files may be on a network disk that has hung, so they're read by another thread.
pub fn findings_for(farm_folder: Path, bed: Bed) -> Findings {
  // A bed is given readings only if its own files were read without fault, and then just as they
  // were read.
  claim if result is :found(given) {
    any read_history(from, asked) returned kept {
      from == farm_folder and asked == bed and kept == given
    }
  }

  kept = cores.without_blocking(() => read_history(farm_folder, bed)) catch e {
    if e is Doubt(doubt) { return :failed(doubt) }
    Log.line("can't read the logger files of {bed.name}: {e}")
    return :failed(:unreadable)
  }

  :found(kept)
}

fn read_history(farm_folder: Path, bed: Bed) -> History {
  claim never uses files except [files.read]

  // No reading of the last hour is left out, whatever other lines were read with it.
  claim if succeeds {
    every read_tail(_, _) returned tail {
      every reading in log_text.written_in(tail.text) {
        result.readings.last() is some(newest)
          and (result.readings.has(reading) or not forecast.is_in_last_hour(reading, newest))
      }
    }
  }

  // Nor is any other, earlier or later, if it could be fresh at the same time as the newest.
  claim if succeeds and result.readings.last() is some(newest) {
    every read_tail(_, _) returned tail {
      every reading in log_text.written_in(tail.text) {
        result.readings.has(reading) or not history.could_both_be_fresh(reading, newest)
      }
    }
  }

  // No frost is left out, whatever its date.
  claim if succeeds {
    every read_tail(_, _) returned tail {
      every reading in log_text.written_in(tail.text) {
        result.frosts.has(reading) == (reading.temperature <= bed.limit)
      }
    }
  }

  // The newest reading is the last thing that was written in one of the files.
  claim if succeeds and result.readings.last() is some(newest) {
    any read_tail(_, _) returned tail { log_text.ends_with(tail.text, newest) }
  }

  // A file that's missing, unreadable or damaged at its end isn't passed over.
  claim if succeeds {
    io.list_names never failed
      and io.open never failed
      and read_tail never failed
      and prepend_readings never failed
  }

  claim after read_tail(_, _) returned tail { prepend_readings(text: tail.text) called }

  folder: Path = "{farm_folder}/loggers/{bed.name}"
  var readings = List<Reading>(), bytes_left: Size = max_bytes_per_bed, is_out_of_bytes = false
  for name in reverse io.list_names(folder) {
    invariant every read_tail(_, _) returned tail {
      every reading in log_text.written_in(tail.text) { readings.has(reading) }
    }

    invariant if readings.last() is some(newest) {
      any read_tail(_, _) returned tail { log_text.ends_with(tail.text, newest) }
    }

    if name.starts_with(".") or not name.lower_ascii().ends_with(".csv") { continue }
    tail = read_tail(io.open("{folder}/{name}"), bytes_left)
    is_out_of_bytes = not tail.is_whole_file
    if prepend_readings(edit readings, tail.text) is :enough or is_out_of_bytes { break }
    bytes_left -= tail.text.size
  }

  History(readings, bed.limit, is_out_of_bytes)
}

fn read_tail(file: io.File, max_bytes: Size) -> Tail {
  claim never uses files except [files.read]
  claim every contents: List<u8> {
    if succeeds and io.holds(file.name, contents) {
      result.is_whole_file == (contents.size <= max_bytes)
        and result.text
          == if result.is_whole_file {
            contents
          } else {
            contents[contents.size - max_bytes..].cut('\n').1 else []
          }
    }
  }

  size = file.size()
  var text = List.filled(min(size, max_bytes), u8(0))
  start = size - text.size
  if file.read_at(start, edit text) < text.size { fail file.error(:changed) }
  if start == 0 { return Tail { text, is_whole_file: true } }

  // The text may begin partway through a line.
  Tail { text: text.cut('\n').1 else [], is_whole_file: false }
}

type Progress = enough | needs_more

// `readings` are those of the files that were written after this text.
fn prepend_readings(edit readings: List<Reading>, text: [u8]) -> Progress {
  claim if succeeds { readings == log_text.written_in(text) + old readings }

  // The newest reading is the last thing that was written. Damage is forgiven only before it.
  claim if succeeds and (old readings).is_empty() {
    if readings.last() is some(newest) {
      log_text.ends_with(text, newest)
    } else {
      log_text.is_yet_to_begin(text)
    }
  }

  if readings.is_empty() and log_text.ending(text) is :damage { fail Doubt.bad_reading }
  found = log_text.readings_in(text)
  readings = found + readings
  newest = readings.last() else return :needs_more

  // A clock can be wrong for a while, so some old readings don't show that the hour has been
  // passed. A whole file of them does.
  is_old =
    not found.is_empty() and found.all(reading => forecast.is_before_last_hour(reading, newest))
  if is_old { :enough } else { :needs_more }
}
