// `fast` is how far the date has been put forward, or back if it's negative.
fn after(since: Duration, fast: Duration = 0s) -> BothClocks {
  BothClocks {
    date: Moment.from_seconds(1_800_000_000) + since + fast,
    steady: MonotonicTime.distant_past() + since,
  }
}

fn north(tag: Int) -> Sighting { Sighting { tag: Name("{tag}"), bed: "north", key: "secret" } }

fn Book.minutes_on_north(edit self, since: Duration) -> Size? {
  @prune_and_get_minutes([BedFrost { bed: "north", latest: none }], Caution {}, after(since))[0]
}

test "the last 1,000 ONs that made a mark are known, however often they were repeated" {
  var book = Book()
  for tag in 0..1000 { book.put(north(tag), after(0m)) }
  for tag in reverse 0..1000 { book.put(north(tag), after(10m)) }
  expect book.minutes_on_north(10m) == 50

  book.put(north(1000), after(10m))
  book.put(north(1), after(20m))
  expect book.minutes_on_north(20m) == 50
  book.put(north(0), after(20m))
  expect book.minutes_on_north(20m) == 60
}

test "a repeat doesn't revive a mark that has run out" {
  var book = Book()
  book.put(north(0), after(0m))
  book.put(north(0), after(60m))
  expect book.minutes_on_north(60m) is none
}

test "a mark is dated at its reply's whole second" {
  var book = Book()
  book.put(north(0), after(500ms))
  expect book.minutes_on_north(999ms) == 60
  expect book.minutes_on_north(1s) == 59
  expect book.minutes_on_north(60m) is none
}

// The two clocks aren't read in the same instant, so they never quite keep step.
test "the water has just as long to settle, however far the clock is put back" {
  back = each(0s, 1s, 59s, 10m, 15m, 1h, 48h)
  now = after(20m, each(-1ms, 0s, 1ms) - back)
  var book = Book()
  book.put(north(0), after(each(0s, 500ms, 999ms)))
  for (running, is_watered) in [(15m - 1s, true), (15m, false)] {
    frost = BedFrost { bed: "north", latest: after(running, -back).date }
    expect (book.prune_and_get_minutes([frost], Caution {}, now)[0] is not none) == is_watered
  }
}

// With so few values, steps often repeat an ON, or land on the minute that a mark ends.
type Few = Int where 0 <= it <= 1
type Minutes = Int where 1 <= it <= 4

type Offset = Int where -3 <= it <= 3

type Step =
  | on(Few, Few, Few)
  | off(Few)
  | wait(Minutes)
  | frost(Few, Minutes)
  | trust(Minutes)
  | set_clock(Offset)

test "the marks agree with a model that counts down each one's minutes" (steps: [Step]) {
  var book = Book(), caution = Caution { trust_minutes: 4, settle_minutes: 2 }, minute = 0
  var left = [0, 0], dates = [0, 0], sent = List<(Int, Int, Int)>()
  var fast = 0, fast_when_made = [0, 0]
  for step in steps {
    var frosts = List.filled_by(2, bed => BedFrost { bed: Name("{bed}"), latest: none })
    match step {
      :on(bed, tag, key) => {
        book.put(
          Sighting { tag: Name("{tag}"), bed: Name("{bed}"), key: "{key}" },
          after(1m * minute, 1m * fast),
        )
        if not sent.has((bed, tag, key)) {
          sent.push((bed, tag, key))
          left[bed] = caution.trust_minutes
          dates[bed] = minute
          fast_when_made[bed] = fast
        }
      }
      :off(bed) => {
        book.end(Name("{bed}"))
        left[bed] = 0
      }
      :wait(minutes) => {
        minute += minutes
        for edit each in left { each -= minutes }
      }
      :frost(bed, minutes) => {
        dated = minute + 2 - minutes
        frosts[bed].latest = after(1m * dated, 1m * fast).date
        if dated + max(fast - fast_when_made[bed], 0) >= dates[bed] + 2 { left[bed] = 0 }
      }
      :trust(minutes) => {
        for edit each in left {
          if each > 0 { each += minutes - caution.trust_minutes }
        }

        caution.trust_minutes = minutes
      }
      :set_clock(offset) => fast = offset
    }

    // Putting the clock forward skips minutes, and putting it back gives none.
    found = book.prune_and_get_minutes(frosts, caution, after(1m * minute, 1m * fast))
    for bed in 0..2 {
      shown = left[bed] - max(fast - fast_when_made[bed], 0)
      if shown <= 0 { left[bed] = 0 }
      expect found[bed] == if shown > 0 { Size.of(shown) } else { none }
    }
  }
}
