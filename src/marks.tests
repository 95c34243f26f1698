fn after(since: Duration) -> Time {
  Time {
    date: Moment.from_seconds(1_800_000_000) + since,
    steady: MonotonicTime.distant_past() + since,
  }
}

fn north(tag: Int) -> Sighting { Sighting { tag: Name("{tag}"), bed: "north", key: "secret" } }

fn Book.minutes_on_north(edit self, since: Duration) -> Size? {
  @review([Report { bed: "north", last_frost: none }], Caution {}, after(since))[0]
}

test "the last 1,000 ONs that made a mark are known, however often they were repeated" {
  var book = Book()
  for tag in 0..1000 { book.put(north(tag), after(0m)) }
  for tag in reverse 0..1000 { book.put(north(tag), after(10m)) }
  expect book.minutes_on_north(10m) == 50

  book.put(north(1000), after(10m))
  book.put(north(1), after(20m))
  expect book.minutes_on_north(20m) == 50
  book.put(north(0), after(20m))
  expect book.minutes_on_north(20m) == 60
}

test "a repeat doesn't revive a mark that has run out" {
  var book = Book()
  book.put(north(0), after(0m))
  book.put(north(0), after(60m))
  expect book.minutes_on_north(60m) is none
}

test "a mark is dated at its reply's whole second" {
  var book = Book()
  book.put(north(0), after(500ms))
  expect book.minutes_on_north(999ms) == 60
  expect book.minutes_on_north(1s) == 59
  expect book.minutes_on_north(60m) is none
}
