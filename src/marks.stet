// Remembers which beds the watcher has seen with their water running, for as long as that's
// trusted.
import ./farm { Caution, Name, TrustMinutes }

// All requests share one Book, so a panic here would end the server.
must only panic explicitly

const max_remembered = 1000

// What tells one ON from another. A datagram that's repeated has all three the same.
pub data Sighting { tag: Name, bed: Name, key: Text }

// Both clocks are read, since the date can be put back, and the steady clock stops while the
// machine sleeps.
pub data Time { date: Moment, steady: MonotonicTime }

// `last_frost` is the date of the bed's latest fresh reading at or below its limit.
pub data Report { bed: Name, last_frost: Moment? }

// `marks` has the time that each was made, and `recent` the latest ONs that made one, oldest first.
// `trust_minutes` is what the last verdict went by.
pub type Book {
  marks: Map<Name, Time> = Map(),
  recent: List<Sighting> = [],
  trust_minutes: TrustMinutes = Caution {}.trust_minutes,
}
  claim @recent.size <= max_remembered

  // Only an ON makes a mark, changes its date, or is remembered.
  claim every method except [put] {
    @recent == old @recent and every bed, made in @marks { (old @marks).get(bed) == made }
  }

// Whether, by both clocks, a mark that's trusted for `minutes` still has `seconds` to run.
spec fn has_left(seconds: Int, made: Time, minutes: Int, now: Time) -> Bool {
  now.date.seconds() + seconds <= made.date.seconds() + 60 * minutes
    and (now.steady - made.steady).seconds() + seconds <= 60 * minutes
}

// How long the water had been on when a reading was taken. That's the mark's age by the steady
// clock, less the reading's age by today's date.
spec fn micros_running(made: Time, read_at: Moment, now: Time) -> Int {
  (now.steady - made.steady).micros() - (now.date.micros() - 1_000_000 * read_at.seconds())
}

pub fn Book.new() -> Book {
  claim result.marks.is_empty() and result.recent.is_empty()

  Book {}
}

pub fn Book.put(edit self, sighting: Sighting, now: Time) {
  claim if (old @recent).has(sighting) {
    identical(self, old self)
  } else {
    @marks.get(sighting.bed) == now and @recent == (old @recent).last_items(999) + [sighting]
  }

  claim every other: Name {
    other == sighting.bed or @marks.get(other) == (old @marks).get(other)
  }

  if @recent.has(sighting) { return }
  if @recent.size >= max_remembered { _ = @recent.remove(0) }
  @recent.push(sighting)
  @marks[sighting.bed] = now
}

pub fn Book.end(edit self, bed: Name) {
  claim every other: Name {
    @marks.has(other) == (other != bed and (old @marks).has(other))
  }

  @marks.swap_remove(bed)
}

// Forgets the marks that have ended, and returns the whole minutes left on each reported bed's.
pub fn Book.review(edit self, reports: [Report], caution: Caution, now: Time) -> List<Size?> {
  // A mark ends exactly when it has run out, or a frost shows that the water isn't working.
  claim every bed, made in old @marks {
    @marks.has(bed)
      == (has_left(1, made, old @trust_minutes, now)
        and has_left(1, made, caution.trust_minutes, now)
        and every report in reports {
          if report.bed == bed and report.last_frost is some(at) {
            at.seconds()
              < made.date.seconds() - seconds_put_back(made, now) + 60 * caution.settle_minutes
          }
        })
  }

  // However the clock was set, no mark outlives a frost that came once its water had really had
  // time to settle.
  claim every report in reports {
    if @marks.get(report.bed) is some(made) and report.last_frost is some(at) {
      micros_running(made, at, now) < 60_000_000 * caution.settle_minutes
    }
  }

  claim @trust_minutes == caution.trust_minutes

  // A bed is given minutes only while it has a mark, and they never run past its end.
  claim result.size == reports.size and every at, report in reports {
    if @marks.get(report.bed) is some(made) {
      result[at] is some(minutes)
        and has_left(60 * minutes, made, caution.trust_minutes, now)
        and not has_left(60 * minutes + 60, made, caution.trust_minutes, now)
    } else {
      result[at] is none
    }
  }

  // An edit counts from this request, so it can't bring back a mark that has run out.
  trusted = min(@trust_minutes, caution.trust_minutes)
  @trust_minutes = caution.trust_minutes
  @marks.retain((bed, made) => {
    age_seconds(made, now) < 60 * trusted
      and not reports.any(report => report.bed == bed and shows_failure(report, made, caution, now))
  })

  reports.map(report => minutes_left(try @marks.get(report.bed), caution, now))
}

// If the clock has been put back, the mark's date goes back as far.
fn shows_failure(report: Report, made: Time, caution: Caution, now: Time) -> Bool {
  date = made.date.seconds() - seconds_put_back(made, now)
  report.last_frost is some(at) and at.seconds() - date >= 60 * caution.settle_minutes
}

// How far the clock has gone back overall. It's to the nearest second, since the two clocks aren't
// read in the same instant.
fn seconds_put_back(since: Time, now: Time) -> Int {
  spec behind = (now.steady - since.steady).micros() - (now.date.micros() - since.date.micros())
  claim -500_000 < 1_000_000 * result - max(behind, 0) <= 500_000

  lost = (now.steady - since.steady).micros() - (now.date - since.date).micros()
  max((lost + 500_000) / 1_000_000, 0)
}

fn minutes_left(made: Time, caution: Caution, now: Time) -> Size? {
  Size.of((60 * caution.trust_minutes - age_seconds(made, now)) / 60)
}

fn age_seconds(made: Time, now: Time) -> Int {
  max(now.date.seconds() - made.date.seconds(), (now.steady - made.steady).seconds())
}
