// Helpers for scenes, which are tests that run the real main on a simulated network, disk and
// clock. Each scene begins at 10:00 UTC on 2027-03-01, and `since` is always the time since then.
import time
import server/scenarios { checkpoint, move_clock, udp_connect_to, write_bytes, write_file }
import ../farm_files { FarmText, blooming_farm, example_farm }
import ../main

pub const key = "5f1c9a7e03b84d62a1e7c4f09b3d8e25"
pub const other_key = "c04e7b19a6d2483f95be10a7d3c6f482"

pub fn with_server(farm_text: FarmText, scene: fn()) {
  scenarios.run(
    main.main,
    settings: [
      "PAGER_KEYS=bedside:{key},truck:{other_key}",
      "--listen",
      "127.0.0.1:8090",
      "--farm",
      "bog",
    ],
    files: [("bog/farm.json", farm_text.json)],
    () => {
      udp_connect_to("pager", 8090)
      set_clock(0m)
      scene()
    },
  )
}

pub fn with_example_farm(scene: fn()) {
  with_server(example_farm, () => {
    log_usual(0m)
    scene()
  })
}

// The example farm's beds are all in bloom, and steady at 50.
pub fn with_warm_beds(scene: fn()) {
  with_server(blooming_farm, () => {
    log_steady([("pond", "50"), ("north", "50"), ("east", "50")])
    scene()
  })
}

pub fn write_farm(farm_text: FarmText) { write_file("bog/farm.json", farm_text.json) }

fn clock(since: Duration) -> Moment {
  (time.parse("2027-03-01T10:00:00Z") else panic("that's a time")) + since
}

// Sets the server's date, and lets no time pass.
pub fn set_clock(since: Duration) { move_clock(clock(since) - Moment.from_ms(checkpoint().at)) }

// A logger's line, for a reading that was taken `ago` before `since`.
pub fn line(ago: Duration, degrees: Str, since: Duration = 0m) -> Text {
  "{time.format(clock(since - ago))},{degrees}\n"
}

// Replaces a bed's a.csv. Each reading is how long before `since` it was taken, and its
// temperature.
pub fn log_at(since: Duration, bed: Str, readings: [(Duration, Str)]) {
  lines = readings.map(((ago, degrees)) => line(ago, degrees, since))
  write_file("bog/loggers/{bed}/a.csv", "time,temp_f\n{lines.join("")}")
}

// Gives a bed one reading from half an hour before the scene began, and one from its start.
pub fn log(bed: Str, earlier: Str, newest: Str) { log_at(0m, bed, [(30m, earlier), (0m, newest)]) }

pub fn log_steady(beds: [(Str, Str)]) {
  for (bed, degrees) in beds { log(bed, degrees, degrees) }
}

// These give north 60 minutes, east 62 and pond 960.
pub fn log_usual(since: Duration) {
  log_at(since, "north", [(30m, "35.5"), (0m, "33.5")])
  log_at(since, "east", [(30m, "36"), (0m, "33.9")])
  log_at(since, "pond", [(30m, "36"), (0m, "36")])
}

pub fn send(datagram: [u8]) -> Text { write_bytes("pager", datagram, 10s).bytes().utf8_lossy() }

// Asks without setting the clock, and returns the whole reply.
pub fn check(last_words: Str = "") -> Text { send("CHECK 17 {key}{last_words}\n") }

// Sends a request at exactly this time, with the key in place of KEY.
pub fn ask(since: Duration, request: Str) -> Text {
  set_clock(since)
  send(request.replace("KEY", key)).trim_suffix("\n")
}

// Asks at exactly this time, and returns the verdict after its first line.
pub fn verdict_at(since: Duration, last_words: Str = "") -> Text {
  set_clock(since)
  reply = check(last_words)
  heading = "VERDICT 17 {time.Timestamp.of(clock(since))}\n"
  expect reply.starts_with(heading)
  reply.trim_prefix(heading).trim_suffix("\n")
}

// Asks for a verdict, and returns the beds that it calls watered.
pub fn watered_at(since: Duration) -> List<Text> {
  reply = ask(since, "CHECK w KEY")
  expect reply.starts_with("VERDICT w ")
  lines = reply.lines().filter(line => line.starts_with("WATERED "))
  lines.map(line => Text(line.trim_prefix("WATERED ").cut(',').0))
}

pub fn expect_lines(reply: Str, expected: [Str]) {
  expect reply.lines().filter(line => expected.has(line)) == expected
}
