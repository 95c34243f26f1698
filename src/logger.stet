// Reads a bed's latest readings from its logger's files. Each line is a time and a temperature, and
// the files' names sort from oldest to newest. They're read backward, so a season's worth costs no
// more than a night's.
import io
import ./farm { Name }
import ./forecast { Doubt, Reading }
import ./log_text

// This holds two hours of readings that are a second apart.
const max_bytes_per_bed = 256 << 10

// The readings that have been found so far, from the last one written backward.
type History { readings: List<Reading> = [], bytes_left: Size = max_bytes_per_bed }

// Returns the last reading that was written and those of the hour before it, in written order.
pub fn latest_readings(farm_folder: Path, bed: Name) -> List<Reading> {
  folder: Path = "{farm_folder}/loggers/{bed}"
  var history = History {}
  for name in reverse io.list_names(folder) {
    if name.starts_with(".") or not name.lower_ascii().ends_with(".csv") { continue }
    if history.add_file(io.open("{folder}/{name}")) is :enough { break }
  }

  history.readings.reversed()
}

type Progress = enough | needs_more

fn History.add_file(edit self, file: io.File) -> Progress {
  size = file.size()
  var tail = List.filled(min(size, @bytes_left), u8(0))
  start = size - tail.size
  if file.read_at(start, edit tail) < tail.size { fail file.error(:changed) }
  @bytes_left -= tail.size
  if start == 0 { return @add_lines(tail) }

  // The tail may begin partway through a line.
  if tail.cut('\n').1 is some(whole_lines) { _ = @add_lines(whole_lines) }
  :enough
}

fn History.add_lines(edit self, text: [u8]) -> Progress {
  // Damage is forgiven once a good line has followed it.
  if @readings.is_empty() and log_text.ending(text) is :damage { fail Doubt.bad_reading }

  end = text.find_last('\n') else return :needs_more
  for line in reverse text[..end].split('\n').list() {
    reading = log_text.parse_reading(line) else continue
    @readings.push(reading)
    if (@readings[0].at - reading.at).abs().seconds() > forecast.max_trend_seconds {
      return :enough
    }
  }

  :needs_more
}
