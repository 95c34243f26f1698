// The text of the pager's requests and the server's replies, which README.md describes.
import time
import ./farm { Fahrenheit, Farm, Name }
import ./forecast { Projection }
import ./route { Stop }
import ./verdict { Verdict, Watered }

pub const max_request_bytes = 512

// `on` and `off` name a bed.
pub type Action = check | on(Name) | off(Name)

// The reply repeats the tag, so that the pager can't mistake a delayed reply for a new one.
pub data Request { action: Action, tag: Name, key: Text, place: Name }

pub fn parse_request(datagram: [u8]) -> Request? {
  words = (try datagram.utf8()).words().list()
  (action, last_words) = match words {
    ["CHECK", _, _, ..] => (Action.check, words[3..])
    ["ON", _, _, bed, ..] => (Action.on(try Name.of(bed)), words[4..])
    ["OFF", _, _, bed, ..] => (Action.off(try Name.of(bed)), words[4..])
    else => return none
  }

  Request { action, tag: try Name.of(words[1]), key: words[2], place: try parse_place(last_words) }
}

fn parse_place(last_words: [Str]) -> Name? {
  match last_words {
    [] => farm.home_name
    [place] => Name.of(place)
    else => none
  }
}

spec fn gives_advice(line: Str, decided: Verdict, now: Moment) -> Bool {
  wait = decided.wait_minutes
  if wait == 0 { return line == "LEAVE now" }
  end = timestamp(now + 1m * wait)
  if decided.stops.is_empty() and decided.watered.is_empty() {
    line == "SLEEP {wait} min until {end}"
  } else {
    line == "LEAVE in {wait} min at {end}"
  }
}

// Whether the line names a bed that no other reaches its limit before.
spec fn names_first(line: Str, visits: [Stop], bog: Farm) -> Bool {
  any first in visits {
    first.outlook is :projected(soonest)
      and first.bed < bog.beds.size
      and line == "FIRST {bog.beds[first.bed].name} in {soonest.minutes_left} min"
      and every other in visits {
        if other.outlook is :projected(later) { soonest.minutes_left <= later.minutes_left }
      }
  }
}

// A stop is called late exactly when the line's own two times say so.
spec fn describes_stop(line: Str, number: Int, stop: Stop, bog: Farm, wait: Int) -> Bool {
  opaque
  bed = bog.beds.get(stop.bed) else return false
  water = wait + stop.water_after
  match stop.outlook {
    :unknown(doubt) =>
      line == "STOP {number} {bed.name} UNKNOWN, water in {water} min, {doubt.words}"
    :projected(projection) => {
      left = projection.minutes_left
      status = if water <= left { "in time" } else { "LATE" }
      times = "water in {water} min, limit {degrees(bed.limit)} in {left} min"
      usual = "STOP {number} {bed.name} {status}, {times}, now {degrees(projection.temperature)}"
      if projection.low < projection.temperature {
        line == "{usual}, low {degrees(projection.low)}"
      } else {
        line == usual
      }
    }
  }
}

// The line ends as a stop's does.
spec fn describes_watered(line: Str, one: Watered, bog: Farm) -> Bool {
  opaque
  bed = bog.beds.get(one.bed) else return false
  start = "WATERED {bed.name}, look again in {one.look_again_minutes} min"
  match one.outlook {
    :unknown(doubt) => line == "{start}, {doubt.words}"
    :projected(projection) => {
      usual = "{start}, now {degrees(projection.temperature)}"
      if projection.low < projection.temperature {
        line == "{usual}, low {degrees(projection.low)}"
      } else {
        line == usual
      }
    }
  }
}

pub fn verdict_reply(tag: Name, now: Moment, bog: Farm, decided: Verdict) -> Text {
  proved require route.is_most_urgent_first(decided.by_urgency)
  proved require route.has_same_beds(decided.visits(), decided.by_urgency)
  proved require verdict.gives_longest_wait(decided, bog.caution.look_ahead_minutes)
  claim result == verdict_lines(tag, now, bog, decided).join("\n") + "\n"

  verdict_lines(tag, now, bog, decided).join("\n") + "\n"
}

fn verdict_lines(tag: Name, now: Moment, bog: Farm, decided: Verdict) -> List<Text> {
  proved require route.is_most_urgent_first(decided.by_urgency)
  proved require route.has_same_beds(decided.visits(), decided.by_urgency)
  proved require verdict.gives_longest_wait(decided, bog.caution.look_ahead_minutes)
  spec has_first = decided.visits().any(stop => stop.outlook is :projected(_))
  spec late_at = if has_first { 3 } else { 2 }
  spec watered_at = late_at + 2 + decided.stops.size

  claim result.size == watered_at + decided.watered.size + min(decided.safe.size, 1)
  claim result[0] == "VERDICT {tag} {timestamp(now)}" and gives_advice(result[1], decided, now)
  claim if has_first { names_first(result[2], decided.visits(), bog) }
  claim result[late_at] == "LATE {decided.late_count}"
  claim result[late_at + 1] == "UNKNOWN {decided.stops.count(stop => stop.outlook is :unknown(_))}"
  claim every at, stop in decided.stops {
    describes_stop(result[late_at + 2 + at], at + 1, stop, bog, decided.wait_minutes)
  }

  claim every at, one in decided.watered { describes_watered(result[watered_at + at], one, bog) }
  claim if not decided.safe.is_empty() {
    result[result.size - 1] == "SAFE {decided.safe.map(stop => bog.beds[stop.bed].name).join(" ")}"
  }

  var lines: List<Text> = ["VERDICT {tag} {timestamp(now)}", advice(decided, now)]
  if first_to_limit(bog, decided) is some(line) { lines.push(line) }
  lines.push("LATE {decided.late_count}")
  lines.push("UNKNOWN {decided.stops.count(stop => stop.outlook is :unknown(_))}")
  spec heading = lines
  for at, stop in decided.stops {
    invariant lines.size == heading.size + at and lines[..heading.size] == heading
    invariant every done in 0..at {
      describes_stop(
        lines[heading.size + done],
        done + 1,
        decided.stops[done],
        bog,
        decided.wait_minutes,
      )
    }

    lines.push(stop_line(at + 1, stop, bog, decided.wait_minutes))
  }

  lines.append(decided.watered.map(one => watered_line(one, bog)))
  if not decided.safe.is_empty() {
    lines.push("SAFE {decided.safe.map(stop => bog.beds[stop.bed].name).join(" ")}")
  }

  lines
}

// With no verdict to go by, the watcher has to look for herself.
pub fn error_reply(tag: Name, now: Moment, problem: Str) -> Text {
  claim result.starts_with("ERROR {tag} {timestamp(now)}\nLEAVE now\n")

  "ERROR {tag} {timestamp(now)}\nLEAVE now\nWHY {problem}\n"
}

fn advice(decided: Verdict, now: Moment) -> Text {
  wait = decided.wait_minutes
  if wait == 0 { return "LEAVE now" }
  end = timestamp(now + 1m * wait)
  if decided.stops.is_empty() and decided.watered.is_empty() {
    "SLEEP {wait} min until {end}"
  } else {
    "LEAVE in {wait} min at {end}"
  }
}

fn first_to_limit(bog: Farm, decided: Verdict) -> Text? {
  proved require route.is_most_urgent_first(decided.by_urgency)
  proved require route.has_same_beds(decided.visits(), decided.by_urgency)
  claim (result is not none) == decided.visits().any(stop => stop.outlook is :projected(_))
  claim if result is some(line) { names_first(line, decided.visits(), bog) }

  for stop in decided.by_urgency {
    if stop.outlook is :projected(projection) {
      return "FIRST {bog.beds[stop.bed].name} in {projection.minutes_left} min"
    }
  }

  none
}

// Both times count from now, so that they can be compared.
fn stop_line(number: Int, stop: Stop, bog: Farm, wait_minutes: Size) -> Text {
  claim if wait_minutes == 0 or verdict.is_in_time(stop, wait_minutes) {
    describes_stop(result, number, stop, bog, wait_minutes)
  }

  bed = bog.beds[stop.bed]
  water = "water in {wait_minutes + stop.water_after} min"
  match stop.outlook {
    :unknown(doubt) => "STOP {number} {bed.name} UNKNOWN, {water}, {doubt.words}"
    :projected(projection) => {
      status = if stop.is_late() { "LATE" } else { "in time" }
      limit = "limit {degrees(bed.limit)} in {projection.minutes_left} min"
      "STOP {number} {bed.name} {status}, {water}, {limit}, {temperatures(projection)}"
    }
  }
}

fn watered_line(one: Watered, bog: Farm) -> Text {
  claim describes_watered(result, one, bog)

  start = "WATERED {bog.beds[one.bed].name}, look again in {one.look_again_minutes} min"
  match one.outlook {
    :unknown(doubt) => "{start}, {doubt.words}"
    :projected(projection) => "{start}, {temperatures(projection)}"
  }
}

fn temperatures(projection: Projection) -> Text {
  now = "now {degrees(projection.temperature)}"
  if projection.low < projection.temperature { "{now}, low {degrees(projection.low)}" } else { now }
}

fn degrees(temperature: Fahrenheit) -> Text { "{temperature.text().without_trailing_zeros()}F" }

fn timestamp(moment: Moment) -> Text { "{time.Timestamp.of(moment.round_down(1s))}" }
