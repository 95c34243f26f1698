// The text of the pager's requests and the server's replies, which README.md describes.
import time
import ./farm { Fahrenheit, Farm, InvalidFarm, Name }
import ./route { Stop }
import ./verdict { Verdict }

pub const max_request_bytes = 512

// The reply repeats the tag, so that the pager can't mistake a delayed reply for a new one.
pub data Request { tag: Name, key: Text }

pub fn parse_request(datagram: [u8]) -> Request? {
  ["CHECK", tag, key] = (try datagram.utf8()).words().list() else return none
  Request { tag: try Name.of(tag), key }
}

pub fn verdict_reply(tag: Name, now: Moment, bog: Farm, decided: Verdict) -> Text {
  var lines: List<Text> = ["VERDICT {tag} {timestamp(now)}", advice(decided, now)]
  if first_to_limit(bog, decided) is some(line) { lines.push(line) }
  lines.push("LATE {decided.late_count}")
  lines.push("UNKNOWN {decided.route.count(stop => stop.outlook is :unknown(_))}")
  for at, stop in decided.route {
    lines.push("STOP {at + 1} {describe(stop, bog, decided.wait_minutes)}")
  }

  if not decided.safe.is_empty() {
    lines.push("SAFE {decided.safe.map(stop => bog.beds[stop.bed].name).join(" ")}")
  }

  lines.join("\n") + "\n"
}

// With no verdict to go by, the watcher has to look for herself.
pub fn error_reply(tag: Name, now: Moment, problem: InvalidFarm) -> Text {
  "ERROR {tag} {timestamp(now)}\nLEAVE now\nWHY {problem}\n"
}

fn advice(decided: Verdict, now: Moment) -> Text {
  wait = decided.wait_minutes
  if wait == 0 { return "LEAVE now" }
  end = timestamp(now + 1m * wait)
  if decided.route.is_empty() {
    "SLEEP {wait} min until {end}"
  } else {
    "LEAVE in {wait} min at {end}"
  }
}

fn first_to_limit(bog: Farm, decided: Verdict) -> Text? {
  for stop in decided.route + decided.safe {
    if stop.outlook is :projected(projection) {
      return "FIRST {bog.beds[stop.bed].name} in {projection.minutes_left} min"
    }
  }

  none
}

// Both times count from now, so that they can be compared.
fn describe(stop: Stop, bog: Farm, wait_minutes: Size) -> Text {
  bed = bog.beds[stop.bed]
  water = "water in {wait_minutes + stop.water_after} min"
  match stop.outlook {
    :unknown(doubt) => "{bed.name} UNKNOWN, {water}, {doubt.words}"
    :projected(projection) => {
      status = if stop.is_late() { "LATE" } else { "in time" }
      limit = "limit {degrees(bed.limit)} in {projection.minutes_left} min"
      "{bed.name} {status}, {water}, {limit}, now {degrees(projection.temperature)}"
    }
  }
}

fn degrees(temperature: Fahrenheit) -> Text { "{temperature.text().without_trailing_zeros()}F" }

fn timestamp(moment: Moment) -> Text { "{time.Timestamp.of(moment.round_down(1s))}" }
