// Remembers which beds the watcher has seen with their water running, for as long as that's
// trusted.
import ./farm { Caution, Name, TrustMinutes }

// All requests share one Book, so a panic here would end the server.
must only panic explicitly

const max_remembered = 1000

// What tells one ON from another. A datagram that's repeated has all three the same.
pub data Sighting { tag: Name, bed: Name, key: Text }

// One moment, as each of the server's clocks gives it. Neither is enough alone, since the date can
// be put back, and the steady clock stops while the machine sleeps.
pub data BothClocks { date: Moment, steady: MonotonicTime }

// A mark's age and its date, in whole seconds, once `reconcile` has weighed the two clocks.
data MarkTimes { age: Int, date: Int }

// `latest` is the date of the bed's latest fresh reading at or below its limit, if it has any.
pub data BedFrost { bed: Name, latest: Moment? }

// `marks` has the time that each was made, and `recent` the latest ONs that made one, oldest first.
// `trust_minutes` is what the last verdict went by.
pub type Book {
  marks: Map<Name, BothClocks> = Map(),
  recent: List<Sighting> = [],
  trust_minutes: TrustMinutes = Caution {}.trust_minutes,
}
  claim @recent.size <= max_remembered

  // Only an ON makes a mark, changes its date, or is remembered.
  claim every method except [put] {
    @recent == old @recent and every bed, made in @marks { (old @marks).get(bed) == made }
  }

// Whether, by both clocks, a mark that's trusted for `minutes` still has `seconds` to run.
spec fn has_left(seconds: Int, made: BothClocks, minutes: Int, now: BothClocks) -> Bool {
  now.date.seconds() + seconds <= made.date.seconds() + 60 * minutes
    and (now.steady - made.steady).seconds() + seconds <= 60 * minutes
}

// How long the water had been on when a reading was taken. That's the mark's age by the steady
// clock, less the reading's age by today's date.
spec fn micros_running(made: BothClocks, read_at: Moment, now: BothClocks) -> Int {
  (now.steady - made.steady).micros() - (now.date.micros() - 1_000_000 * read_at.seconds())
}

pub fn Book.new() -> Book {
  claim result.marks.is_empty() and result.recent.is_empty()

  Book {}
}

pub fn Book.put(edit self, sighting: Sighting, now: BothClocks) {
  claim if (old @recent).has(sighting) {
    identical(self, old self)
  } else {
    @marks.get(sighting.bed) == now and @recent == (old @recent).last_items(999) + [sighting]
  }

  claim every other: Name {
    other == sighting.bed or @marks.get(other) == (old @marks).get(other)
  }

  if @recent.has(sighting) { return }
  if @recent.size >= max_remembered { _ = @recent.remove(0) }
  @recent.push(sighting)
  @marks[sighting.bed] = now
}

pub fn Book.end(edit self, bed: Name) {
  claim every other: Name {
    @marks.has(other) == (other != bed and (old @marks).has(other))
  }

  @marks.swap_remove(bed)
}

// Forgets every mark that has run out, or that one of `frosts` ends. Then returns the whole minutes
// left on the mark of each bed in `frosts`, or none for a bed without one.
pub fn Book.prune_and_get_minutes(
  edit self,
  frosts: [BedFrost],
  caution: Caution,
  now: BothClocks,
) -> List<Size?> {
  // A mark ends exactly when it has run out, or a frost shows that the water isn't working.
  claim every bed, made in old @marks {
    @marks.has(bed)
      == (has_left(1, made, old @trust_minutes, now)
        and has_left(1, made, caution.trust_minutes, now)
        and every frost in frosts {
          if frost.bed == bed and frost.latest is some(at) {
            at.seconds() < reconcile(made, now).date + 60 * caution.settle_minutes
          }
        })
  }

  // However the clock was set, no mark outlives a frost that came once its water had really had
  // time to settle.
  claim every frost in frosts {
    if @marks.get(frost.bed) is some(made) and frost.latest is some(at) {
      micros_running(made, at, now) < 60_000_000 * caution.settle_minutes
    }
  }

  claim @trust_minutes == caution.trust_minutes

  // A bed is given minutes only while it has a mark, and they never run past its end.
  claim result.size == frosts.size and every at, frost in frosts {
    if @marks.get(frost.bed) is some(made) {
      result[at] is some(minutes)
        and has_left(60 * minutes, made, caution.trust_minutes, now)
        and not has_left(60 * minutes + 60, made, caution.trust_minutes, now)
    } else {
      result[at] is none
    }
  }

  // An edit counts from this request, so it can't bring back a mark that has run out.
  trusted = min(@trust_minutes, caution.trust_minutes)
  @trust_minutes = caution.trust_minutes
  @marks.retain((bed, made) => {
    mark = reconcile(made, now)
    mark.age < 60 * trusted
      and not frosts.any(frost => frost.bed == bed and shows_failure(frost, mark, caution))
  })

  frosts.map(frost => minutes_left(try @marks.get(frost.bed), caution, now))
}

// Where the two clocks disagree, a mark gets whichever answer ends it sooner.
//
// - Its age is the greater of the two. So it counts the time that the machine slept, and gains none
//   when the date is put back. Dates count in whole seconds here, as a reply gives them.
// - Its date is compared with those of readings, so it goes back as far as the clock has overall,
//   and never forward. That's to the nearest second, since the clocks aren't read in the same
//   instant. The two ages can't give it: they may be a second apart when no clock has been set.
fn reconcile(made: BothClocks, now: BothClocks) -> MarkTimes {
  spec behind = (now.steady - made.steady).micros() - (now.date.micros() - made.date.micros())
  claim -500_000 < 1_000_000 * (made.date.seconds() - result.date) - max(behind, 0) <= 500_000

  steady_age = now.steady - made.steady
  micros_put_back = steady_age.micros() - (now.date - made.date).micros()
  MarkTimes {
    age: max(now.date.seconds() - made.date.seconds(), steady_age.seconds()),
    date: made.date.seconds() - max((micros_put_back + 500_000) / 1_000_000, 0),
  }
}

// Whether the bed was still at its limit once its water had had time to settle.
fn shows_failure(frost: BedFrost, mark: MarkTimes, caution: Caution) -> Bool {
  frost.latest is some(at) and at.seconds() - 60 * caution.settle_minutes >= mark.date
}

fn minutes_left(made: BothClocks, caution: Caution, now: BothClocks) -> Size? {
  Size.of((60 * caution.trust_minutes - reconcile(made, now).age) / 60)
}
