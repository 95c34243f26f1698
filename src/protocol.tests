import ./forecast { Reading, Temperature }
import ./history { Findings, History }
import ./samples { row_of_beds }

const now = Moment.from_seconds(1_800_000_000)

// A bed's readings are around its limit, and the newest is on either side of going stale.
type Tenths = Int where 250 <= it <= 450
type Age = Int where 0 <= it <= 25
data Night { earlier: Tenths, newest: Tenths, minutes_old: Age }

fn reading(minutes_old: Int, tenths: Tenths) -> Reading {
  Reading { at: now - 1m * minutes_old, temperature: Temperature(Fahrenheit.units(10 * tenths)) }
}

fn found(readings: [Reading]) -> Findings {
  :found(History(readings, 29.5, is_out_of_bytes: false))
}

fn Night.findings(self) -> Findings {
  found([reading(@minutes_old + 30, @earlier), reading(@minutes_old, @newest)])
}

test "the text names each bed once, counts the late ones, and calls no stale one safe" (
  all_nights: [Night],
) {
  nights = all_nights.first_items(8)
  bog = row_of_beds(nights.size)
  mark_minutes = List.filled<Size?>(nights.size, none)
  decided = verdict.judge(bog, bog.home(), nights.map(night => night.findings()), mark_minutes, now)
  lines = verdict_reply("1", now, bog, decided).lines()
  stops = lines.filter(line => line.starts_with("STOP "))
  safe = lines.filter(line => line.starts_with("SAFE ")).join(" ").words().list()

  for at, night in nights {
    name = "bed{at}"
    expect stops.count(line => line.contains(" {name} ")) + safe.count(word => word == name) == 1
    if night.minutes_old > 20 {
      expect lines[1] == "LEAVE now" and stops.any(line => line.contains(" {name} UNKNOWN,"))
    }
  }

  expect lines.has("LATE {stops.count(line => line.contains(" LATE,"))}")
  expect lines.has("UNKNOWN {nights.count(night => night.minutes_old > 20)}")
}

test "a request's line ending is optional" {
  expect parse_request("CHECK a-1 secret" + each("", "\n", "\r\n"))
    == Request { action: :check, tag: "a-1", key: "secret", place: "home" }
}

// Rounding a time up would give her part of a second that the beds don't have.
test "the leaving time reads back as the reply's time plus the wait" (ms: u32, minutes: u8) {
  asked = now + 1ms * ms
  second = Moment.from_seconds(asked.seconds())
  wait = Int(minutes) + 1
  stop = Stop { bed: 0, outlook: samples.freezes_in(wait + 15), water_after: 15 }
  var decided = Verdict {
    stops: [],
    safe: [],
    by_urgency: [stop],
    watered: [],
    wait_minutes: wait,
    late_count: 0,
  }

  if each(false, true) { decided.safe.push(stop) } else { decided.stops.push(stop) }
  words = advice(decided, asked).words().list()
  expect time.parse(timestamp(asked)) == second
  expect time.parse(words[words.size - 1]) == second + 60s * wait
}

test "watered beds come between the stops and the safe ones, and are left out of the counts" {
  bog = row_of_beds(4)
  findings: List<Findings> = [
    found([reading(30, 450), reading(0, 450)]),
    :failed(:unreadable),
    found([reading(30, 355), reading(0, 335)]),
    found([reading(5, 290), reading(0, 320)]),
  ]

  decided = verdict.judge(bog, bog.home(), findings, [none, 20, none, 40], now)
  expect verdict_reply("1", now, bog, decided).trim() == """
    VERDICT 1 2027-01-15T08:00:00Z
    LEAVE in 20 min at 2027-01-15T08:20:00Z
    FIRST bed2 in 60 min
    LATE 0
    UNKNOWN 0
    STOP 1 bed2 in time, water in 55 min, limit 29.5F in 60 min, now 33.5F
    WATERED bed1, look again in 20 min, logger files unreadable
    WATERED bed3, look again in 40 min, now 32F, low 29F
    SAFE bed0
    """
}

test "she isn't told to sleep while a bed is watered, however warm it is" {
  bog = row_of_beds(1)
  decided = verdict.judge(bog, bog.home(), [found([reading(30, 450), reading(0, 450)])], [60], now)
  expect advice(decided, now) == "LEAVE in 480 min at 2027-01-15T16:00:00Z"
}
