import system { FakeDisk }
import time
import ./forecast { Temperature }

with Fs, Disk, FileInfo, FileControl = FakeDisk.new()

fn put(name: Str, contents: [u8]) {
  io.make_folders("bog/loggers/north")
  io.save("bog/loggers/north/{name}", contents)
}

fn line(clock: Str, degrees: Str) -> Text { "2027-05-12T{clock}:00Z,{degrees}\n" }

fn temperatures() -> List<Temperature> {
  latest_readings("bog", "north").map(reading => reading.temperature)
}

test "a file may come from a spreadsheet, in local time" {
  put("a.CSV", "\u{feff}\"Time\",\"Temp F\"\r\n\r\n\"2027-05-12T03:00:00-04:00\", 31.5\r\n")
  [reading] = latest_readings("bog", "north") else panic("there's one reading")
  expect reading.at == time.parse("2027-05-12T07:00:00Z")
  expect reading.temperature == 31.5
}

test "a temperature is rounded to a hundredth" {
  put("a.csv", line("03:00", "33.980000000000004") + line("03:05", "31.549"))
  expect temperatures() == [33.98, 31.55]
}

test "the latest hour is gathered from as many files as it takes, and no more" {
  io.make_folders("bog/loggers/north/0-unreadable.csv")
  put("1.csv", line("01:00", "39") + line("01:59", "38") + line("02:00", "37"))
  put("2.csv", "time,temp_f\n" + line("02:30", "36"))
  put("3.csv", line("03:00", "35"))
  put("4.csv", "time,temp_f\n")
  put("5.csv", "")
  put("6.csv.part", line("03:05", "70"))
  expect temperatures() == [38, 37, 36, 35]
}

test "a line isn't read until it has ended" {
  put("a.csv", line("03:00", "32") + line("03:05", "31.5")[..each(0..26)])
  expect temperatures() == [32]
}

test "a bad last line is a doubt, until a good one follows it" {
  bad = each(
    line("03:05", "ERR"),
    line("03:05", ""),
    line("03:05", "-999"),
    line("03:05", "185"),
    line("03:05", "NaN"),
    line("03:05", "31,5"),
    line("03:05", "\"31"),
    line("25:05", "31"),
    "2027-05-12T03:05:00,31\n",
  )
  put("a.csv", line("03:00", "32") + bad)
  expect temperatures() fails Doubt.bad_reading

  put("b.csv", line("03:10", "30"))
  expect temperatures() == [32, 30]
}

test "files that can't be read aren't passed over" {
  expect temperatures() fails io.Error { reason: :missing, .. }

  put("a.csv", line("03:00", "32"))
  io.make_folders("bog/loggers/north/b.csv")
  expect temperatures() fails io.Error { reason: :is_folder, .. }
}

test "a logger whose clock has stuck is read only so far back" {
  stuck = line("03:00", "32.5")
  put("a.csv", line("02:59", "40"))
  put("b.csv", stuck.repeat(11_000))
  expect temperatures() == List.filled(max_bytes_per_bed / stuck.size, Temperature(32.5))
}

test "whatever came before, the last whole line is the last reading" (before: [u8]) {
  put("a.csv", concat([before, "\n", line("03:00", "32")]))
  expect temperatures().last() == 32
}

test "a failing disk never makes an older file pass for the latest" {
  put("a.csv", line("02:30", "40"))
  put("b.csv", line("02:45", "30"))
  simulate(() => {
    found = temperatures() catch io.Error(_) { return }
    expect found == [40, 30]
  })
}
