const now = Moment.from_seconds(1_800_000_000)

// Each pair is how long ago a reading was taken, and its temperature. The limit is 29.5.
fn outlook_of(history: [(Duration, Temperature)], caution: Caution = Caution {}) -> Outlook {
  readings = history.map(((ago, temperature)) => Reading { at: now - ago, temperature })
  outlook(readings, 29.5, caution, now)
}

fn minutes_left(history: [(Duration, Temperature)], caution: Caution = Caution {}) -> Int? {
  :projected(projection) = outlook_of(history, caution) else return none
  projection.minutes_left
}

test "a steady fall is carried on to the limit" {
  expect minutes_left([(60m, 37.5), (30m, 35.5), (0m, 33.5)]) == 60
}

test "the time since the newest reading is already spent" {
  expect minutes_left([(45m, 35.5), (15m, 33.5)]) == 45
  expect minutes_left([(30m + 1s, 35.5), (1s, 33.5)]) == 59
  expect minutes_left([(45m, 32), (15m, 30)]) == 0
}

test "a fall that has just begun counts in full" {
  expect minutes_left([(60m, 35), (30m, 35), (10m, 35.5), (0m, 33.5)]) == 20
}

test "a pause doesn't hide the fall before it" {
  expect minutes_left([(60m, 41.5), (20m, 33.5), (10m, 33.5), (0m, 33.5)]) == 30
}

test "a trend is from 10 to 60 minutes long" {
  expect minutes_left([(61m, 60), (30m, 35.5), (9m, 60), (0m, 33.5)]) == 60
}

test "a bed above its limit needs a reading from 30 to 60 minutes before its newest" {
  expect outlook_of([(each(0s, 599s, 600s, 1799s, 3601s), 35), (0m, 33.5)]) == :unknown(:too_few)
  expect minutes_left([(each(30m, 60m), 33.5), (0m, 33.5)]) == 240
  expect outlook_of([(40m, 35), (11m, 33.5)]) == :unknown(:too_few)
}

test "a steady or warming bed is taken to cool at the grower's minimum" {
  expect minutes_left([(30m, each(30, 31.5)), (0m, 31.5)]) == 120
  expect minutes_left([(30m, 30), (0m, 31.5)], Caution { min_fall_per_hour: 4 }) == 30
}

test "one reading is enough to show that a bed is at its limit" {
  expect minutes_left([(0m, each(29.5, 20, -60))]) == 0
}

test "readings go stale after the grower's limit, however warm they are" {
  expect minutes_left([(50m, 70), (20m, 70)]) is not none
  expect outlook_of([(50m, 70), (20m + 1s, 70)]) == :unknown(:stale)
  expect outlook_of([(50m, 70), (6m, 70)], Caution { stale_minutes: 5 }) == :unknown(:stale)
  expect outlook_of([]) == :unknown(:no_readings)
}

test "a logger's clock may be two minutes ahead, which adds no time" {
  expect minutes_left([(28m, 35.5), (-2m, 33.5)]) == 60
  expect outlook_of([(28m, 35.5), (each(-121s, -900_000h), 33.5)]) == :unknown(:clock_ahead)
}

test "a logger whose clock was put back isn't believed" {
  expect outlook_of([(30m, 40), (5m, 40), (15m, 30)]) == :unknown(:out_of_order)
}

test "a clock may be corrected by two minutes, and a larger step is doubted until it's stale" {
  expect minutes_left([(30m, 35.5), (5m, 34), (7m, 33.9), (0m, 33.5)]) == 60
  expect outlook_of([(30m, 35.5), (20m, 34), (22m + 1s, 33.9), (0m, 33.5)])
    == :unknown(:out_of_order)
  expect minutes_left([(30m, 35.5), (20m + 1s, 34), (25m, 33.9), (0m, 33.5)]) == 60
}

test "a bed is at its limit if either probe says so, whatever the other does" {
  expect minutes_left([(30m, 45), (0m, 45), (30m, 29), (0m, 29)]) == 0
  expect minutes_left([(30m, 29), (0m, 29), (30m, 45), (0m, 45)]) == 0
}

test "a reading counts toward the low until it's stale by the clock" {
  expect minutes_left([(45m, 40), (20m, 29.5), (15m, 40)]) == 0
  expect minutes_left([(45m, 40), (20m + 1s, 29.5), (15m, 40)]) == 615
  expect minutes_left([(45m, 29.5), (0m, 40)], Caution { stale_minutes: 45 }) == 0
}

test "time counts from the newest reading, and not from the low" {
  expect minutes_left([(45m, 32), (15m, 31.5), (5m, 32)]) == 115
}

test "a freezing low doesn't lift the doubt about a last line" {
  expect outlook_of([(5m, 27), (-121s, 45)]) == :unknown(:clock_ahead)
  expect outlook_of([(5m, 27), (each(6m, 21m), 45)]) == :unknown(:out_of_order)
}

test "of two readings with one time, the fall is measured to the one written later" {
  expect minutes_left([(30m, 35.5), (0m, 35), (0m, 33.5)]) == 60
  expect minutes_left([(30m, 35.5), (0m, 33.5), (0m, 34.5)]) == 120
}

fn cut_short_outlook_of(ago: Duration, temperature: Temperature) -> Outlook {
  cut_short_outlook([Reading { at: now - ago, temperature }], 29.5, Caution {}, now)
}

test "part of an hour can only show that a bed is at its limit, and only while it's fresh" {
  expect cut_short_outlook_of(0m, 29.5)
    == :projected(Projection { temperature: 29.5, low: 29.5, minutes_left: 0 })
  expect cut_short_outlook_of(0m, 29.51) == :unknown(:cut_short)
  expect cut_short_outlook_of(21m, 29.5) == :unknown(:stale)
}

test "part of an hour is enough if its low is at the limit" {
  readings = [Reading { at: now - 5m, temperature: 29.5 }, Reading { at: now, temperature: 45 }]
  expect cut_short_outlook(readings, 29.5, Caution {}, now)
    == :projected(Projection { temperature: 45, low: 29.5, minutes_left: 0 })
}

// A probe writes every `step` minutes, and cools by `fall` tenths of a degree each time.
type Age = Int where 0 <= it <= 20
type Step = Int where 1 <= it <= 20
type Count = Int where 1 <= it <= 12
type Tenths = Int where 250 <= it <= 500
type Fall = Int where -10 <= it <= 10
data Probe { age: Age, step: Step, count: Count, newest: Tenths, fall: Fall }

fn Probe.log(self) -> List<(Duration, Temperature)> {
  List
    .filled_by(@count, back => {
      (1m * (@age + @step * back), Temperature(Fahrenheit.units(10 * (@newest + @fall * back))))
    })
    .reversed()
}

test "a second probe that ran alongside the first never buys a bed time" (a: Probe, b: Probe) {
  // If it only began as the first ended, or only began by repeating it, it's the same log going on.
  if not b.log()
      .any(line => 1m * a.age + 2m < line.0 <= 1m * b.age + 1h and not a.log().has(line)) {
    return
  }

  both = minutes_left(a.log() + b.log()) else return
  expect both <= (minutes_left(a.log()) else 0)
}

test "a copy of a log, whole or from partway through the night, changes nothing" (probe: Probe) {
  log = probe.log()
  for size in 0..=log.size { expect outlook_of(log[..size] + log) == outlook_of(log) }
}
