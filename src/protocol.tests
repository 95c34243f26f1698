import ./forecast { Reading, Temperature }
import ./samples { row_of_beds }
import ./verdict { Findings }

const now = Moment.from_seconds(1_800_000_000)

// A bed's readings are around its limit, and the newest is on either side of going stale.
type Tenths = Int where 250 <= it <= 450
type Age = Int where 0 <= it <= 25
data Night { earlier: Tenths, newest: Tenths, minutes_old: Age }

fn reading(minutes_old: Int, tenths: Tenths) -> Reading {
  Reading { at: now - 1m * minutes_old, temperature: Temperature(Fahrenheit.units(10 * tenths)) }
}

fn Night.findings(self) -> Findings {
  :readings([reading(@minutes_old + 30, @earlier), reading(@minutes_old, @newest)])
}

test "the text names each bed once, counts the late ones, and calls no stale one safe" (
  all_nights: [Night],
) {
  nights = all_nights.first_items(8)
  bog = row_of_beds(nights.size)
  decided = verdict.judge(bog, bog.home(), nights.map(night => night.findings()), now)
  lines = verdict_reply("1", now, bog, decided).lines()
  stops = lines.filter(line => line.starts_with("STOP "))
  safe = lines.filter(line => line.starts_with("SAFE ")).join(" ").words().list()

  for at, night in nights {
    name = "bed{at}"
    expect stops.count(line => line.contains(" {name} ")) + safe.count(word => word == name) == 1
    if night.minutes_old > 20 {
      expect lines[1] == "LEAVE now" and stops.any(line => line.contains(" {name} UNKNOWN,"))
    }
  }

  expect lines.has("LATE {stops.count(line => line.contains(" LATE,"))}")
  expect lines.has("UNKNOWN {nights.count(night => night.minutes_old > 20)}")
}

test "a request's line ending is optional" {
  expect parse_request("CHECK a-1 secret" + each("", "\n", "\r\n"))
    == Request { tag: "a-1", key: "secret", place: "home" }
}

// Rounding a time up would give her part of a second that the beds don't have.
test "the leaving time reads back as the reply's time plus the wait" (ms: u32, minutes: u8) {
  asked = now + 1ms * ms
  second = Moment.from_seconds(asked.seconds())
  wait = Int(minutes) + 1
  stop = Stop { bed: 0, outlook: samples.freezes_in(wait + 15), water_after: 15 }
  var decided = Verdict { route: [], safe: [], wait_minutes: wait, late_count: 0 }
  if each(false, true) { decided.safe.push(stop) } else { decided.route.push(stop) }
  words = advice(decided, asked).words().list()
  expect time.parse(timestamp(asked)) == second
  expect time.parse(words[words.size - 1]) == second + 60s * wait
}
