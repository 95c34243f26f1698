import system { FakeDisk }
import time
import ./forecast { Temperature }

with Fs, Disk, FileInfo, FileControl = FakeDisk.new()

const north = Bed { name: "north", limit: 29.5, pump_minutes: 5 }

fn put(name: Str, contents: [u8]) {
  io.make_folders("bog/loggers/north")
  io.save("bog/loggers/north/{name}", contents)
}

fn line(clock: Str, degrees: Str) -> Text { "2027-05-12T{clock}:00Z,{degrees}\n" }

fn temperatures() -> List<Temperature> {
  read_history("bog", north).readings.map(reading => reading.temperature)
}

test "a file may come from a spreadsheet, in local time" {
  put("a.CSV", "\u{feff}\"Time\",\"Temp F\"\r\n\r\n\"2027-05-12T03:00:00-04:00\", 31.5\r\n")
  [reading] = read_history("bog", north).readings else panic("there's one reading")
  expect reading.at == time.parse("2027-05-12T07:00:00Z")
  expect reading.temperature == 31.5
}

test "a temperature is rounded to a hundredth" {
  put("a.csv", line("03:00", "33.980000000000004") + line("03:05", "31.549"))
  expect temperatures() == [33.98, 31.55]
}

test "the latest hour is gathered from as many files as it takes, and no more" {
  io.make_folders("bog/loggers/north/0-unreadable.csv")
  put("0z.csv", line("00:30", "40"))
  put("1.csv", line("01:00", "39") + line("01:59", "38") + line("02:00", "37"))
  put("2.csv", "time,temp_f\n" + line("02:30", "36"))
  put("3.csv", line("03:00", "35"))
  put("4.csv", "time,temp_f\n")
  put("5.csv", "")
  put("6.csv.part", line("03:05", "70"))
  expect temperatures() == [38, 37, 36, 35]
}

test "a line isn't read until it has ended" {
  put("a.csv", line("03:00", "32") + line("03:05", "31.5")[..each(0..26)])
  expect temperatures() == [32]
}

test "a bad last line is a doubt, until a good one follows it" {
  bad = each(
    line("03:05", "ERR"),
    line("03:05", ""),
    line("03:05", "-999"),
    line("03:05", "185"),
    line("03:05", "NaN"),
    line("03:05", "31,5"),
    line("03:05", "\"31"),
    line("25:05", "31"),
    "2027-05-12T03:05:00,31\n",
  )
  put("a.csv", line("03:00", "32") + bad)
  expect temperatures() fails Doubt.bad_reading

  put("b.csv", line("03:10", "30"))
  expect temperatures() == [32, 30]
}

test "files that can't be read aren't passed over" {
  expect temperatures() fails io.Error { reason: :missing, .. }

  put("a.csv", line("03:00", "32"))
  io.make_folders("bog/loggers/north/b.csv")
  expect temperatures() fails io.Error { reason: :is_folder, .. }
}

test "a logger whose clock has stuck is read only so far back" {
  stuck = line("03:00", "32.5")
  put("a.csv", line("02:59", "40"))
  put("b.csv", stuck.repeat(11_000))
  expect temperatures() == List.filled(max_bytes_per_bed / stuck.size, Temperature(32.5))
  expect read_history("bog", north).is_cut_short
}

test "whatever came before, the last whole line is the last reading" (before: [u8]) {
  put("a.csv", concat([before, "\n", line("03:00", "32")]))
  expect temperatures().last() == 32
}

test "a failing disk never makes an older file pass for the latest" {
  put("a.csv", line("02:30", "40"))
  put("b.csv", line("02:45", "30"))
  simulate(() => {
    found = temperatures() catch io.Error(_) { return }
    expect found == [40, 30]
  })
}

// The file before the newest has a warm reading, which mustn't pass for the latest.
fn temperatures_with_newest(contents: [u8]) -> List<Temperature> {
  put("a.csv", line("03:00", "50"))
  put("b.csv", contents)
  temperatures()
}

test "a line that begins as a header does is still a bad line" {
  bad = each("timeout\n", "Timeout,no probe\n", "time sync lost\n", "time,temp_f\r03:05,28\n")
  expect temperatures_with_newest(each("", line("03:01", "50").bytes) + bad) fails Doubt.bad_reading
}

test "damage doesn't need a line ending to be noticed" {
  bad = each(
    "\u{0}".repeat(4096),
    "ERR",
    "2027-05-12T03:05:00Z,2\u{0}\u{0}\u{0}",
    "time,temp_f\r2027-05-12T03:05:00Z,28\r",
    "2027-05-12T03:05:00Z,28\r2027-05-12T03:06:00Z,27\r",
    "2027-05-12T03:05:00Z,28 2027-05-12T03:06:00Z,27",
    "2027-05-12T03:05:00Z," + "8".repeat(1000),
  )
  expect temperatures_with_newest(each("", line("03:01", "50").bytes) + bad) fails Doubt.bad_reading
}

test "only a file's first line can be its header" {
  expect temperatures_with_newest(line("03:01", "50") + "time,temp_f\n") fails Doubt.bad_reading
}

test "a file that's caught at any byte as it's written isn't damaged" {
  header = each("", "time,temp_f\n", "\u{feff}\"Timestamp (UTC)\",\"Temp °F\"\r\n")
  first = each("2027-05-12T03:05:00Z,-1.5\n", "\"2027-05-11 23:05:00.25-04:00\", -1.5\r\n")
  file = concat([header, first])
  for size in 0..file.size { expect temperatures_with_newest(file[..size]) == [50] }
  expect temperatures_with_newest(file) == [50, -1.5]
}

// Random bytes seldom come near to a reading or a header, so they're mixed with parts of both.
type Scrap = bytes(List<u8>) | moment | comma | number | title | quote | space | line_end

fn joined(scraps: [Scrap]) -> List<u8> {
  scraps.flat_map(scrap => match scrap {
    :bytes(bytes) => bytes
    :moment => concat(["2027-05-12T03:05:00Z"])
    :comma => [',']
    :number => concat(["28"])
    :title => concat(["time"])
    :quote => ['"']
    :space => [' ']
    :line_end => ['\n']
  })
}

// A loose outline of a file that's waiting for its first reading: perhaps a header, and then
// perhaps the start of a line.
fn looks_new(contents: [u8]) -> Bool {
  lines =
    contents.utf8_lossy().replace("\u{feff}", "").replace("\"", "").lower_ascii().split('\n').list()
  for at, whole in lines {
    text = whole.trim()
    is_unfinished = at == lines.size - 1
    is_title = at == 0 and (text.starts_with("time") or is_unfinished and "time".starts_with(text))
    is_start = is_unfinished and text.bytes.all(byte => "0123456789-+:.,tze \t".has(byte))
    if text.count(",") > 1 or not (text.is_empty() or is_title or is_start) { return false }
  }

  true
}

test "whatever the newest file holds, it's passed over only if it looks new" (scraps: [Scrap]) {
  contents = joined(scraps)
  found = temperatures_with_newest(contents) catch Doubt(_) { return }
  if found == [50] {
    expect looks_new(contents) or "\u{feff}".bytes.starts_with(contents)
  }
}

test "any byte that doesn't belong in the last line is noticed, wherever it is" {
  good = line("03:05", "28.5").bytes
  for byte in List.filled_by(256, n => u8(n)) {
    if "0123456789-+:.,TtZzEe\" \t\r\n\u{c}".has(byte) { continue }
    for at in 0..good.size {
      damaged = concat([line("03:01", "50"), good[..at], [byte], good[at + 1..]])
      expect temperatures_with_newest(damaged) fails Doubt.bad_reading
      expect temperatures_with_newest(
        damaged[..damaged.size - good.size + at + 1]
      ) fails Doubt.bad_reading
    }
  }
}

test "lines from a clock that was wrong for a while don't hide the readings before them" {
  stray = each("1970-01-01T00:00:00Z,41\n", line("01:30", "41")).repeat(each(1, 500))
  put("a.csv", line("01:00", "46") + line("02:10", "45") + each(stray, ""))
  put("b.csv", each(stray.bytes, "") + line("02:45", "40") + line("03:00", "39"))
  expect temperatures().filter(degrees => degrees != 41) == [46, 45, 40, 39]
}

test "a line from the future is forgotten once it's an hour behind" {
  put(
    "a.csv",
    line("09:00", "41") + line("01:55", "40") + line("02:30", "39") + line("03:00", "38"),
  )
  expect temperatures() == [40, 39, 38]
}

test "a later reading is kept if it could be as fresh as the last line" {
  older = line("01:55", "40") + line("02:30", "39") + line("03:00", "38")
  put("a.csv", line("04:02", "28") + older)
  expect temperatures() == [28, 40, 39, 38]

  put("a.csv", line("04:03", "28") + older)
  expect temperatures() == [40, 39, 38]
}

test "an earlier reading is kept if it could be fresh, but not a line from the future after it" {
  future = each("", line("09:00", "41").bytes)
  hour = line("01:59", "40") + line("02:30", "39") + line("03:00", "38")
  put("a.csv", concat([line("01:57", "27"), line("01:58", "28"), future, hour]))
  expect temperatures() == [28, 40, 39, 38]
}

type MinutesOld = Int where -30 <= it <= 120
type Entry = reading(MinutesOld) | from_1970 | junk(List<u8>) | header | new_file

test "the last hour's readings are all found, whatever lies among them" (entries: [Entry]) {
  newest = time.parse("2027-05-12T03:00:00Z") else panic("that's a time")
  var file = 100, text = List<u8>(), expected = List<Moment>(), ages = List<Int>()
  for entry in entries + [:reading(0)] {
    match entry {
      :reading(age) => {
        text.extend("{time.format(newest - 1m * age)},40\n")
        ages.push(age)
        if 0 <= age <= 60 { expected.push(newest - 1m * age) }
      }
      :from_1970 => {
        text.extend("1970-01-01T00:00:00Z,40\n")
        ages.push(Int.max_value())
      }
      :junk(bytes) => text.extend(concat(["#", bytes.filter(byte => byte != '\n'), "\n"]))
      :header => text.extend("time,temp_f\n")
      :new_file => {
        // The names sort from oldest to newest, so the hour can't go back past a file of old
        // readings.
        if ages.min() is some(age) and age > 60 { expected.clear() }
        put("{file}.csv", text)
        (file, text, ages) = (file + 1, [], [])
      }
    }
  }

  put("{file}.csv", text)
  found = read_history("bog", north).readings.map(reading => reading.at)
  expect found.last() == newest
  expect found.filter(at => newest - 60m <= at <= newest) == expected
}

test "a flood of rubbish doesn't make part of the hour pass for all of it" {
  flood = each("ERR\n", "\u{0}\u{0}\u{0}\u{0}").repeat(max_bytes_per_bed / 4) + "\n"
  restart = "1970-01-01T00:00:00Z,41\n".repeat(each(0, history.min_earlier_readings))
  put("a.csv", line("02:10", "45") + flood + restart + line("02:45", "40") + line("03:00", "40"))
  expect read_history("bog", north).is_cut_short
}

test "a long file isn't cut short if the limit is well before the hour" {
  put("a.csv", line("01:00", "45").repeat(11_000) + each(line("02:45", "40"), ""))
  put("b.csv", line("03:00", "40"))
  expect not read_history("bog", north).is_cut_short
}

test "files that fill the limit exactly are whole" {
  hour = line("02:45", "40") + line("03:00", "40")
  put("b.csv", " ".repeat(max_bytes_per_bed - hour.size) + hour)
  expect not read_history("bog", north).is_cut_short

  put("a.csv", line("02:10", "45"))
  expect read_history("bog", north).is_cut_short
}

test "a bed whose logger has written nothing yet has no readings" {
  put("a.csv", each("", "time,temp_f\n"))
  expect temperatures() == []
}
