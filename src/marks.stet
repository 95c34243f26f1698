// Remembers which beds the watcher has seen with their water running, for as long as that's
// trusted.
import ./farm { Caution, Name, TrustMinutes }

// All requests share one Book, so a panic here would end the server.
must only panic explicitly

const max_remembered = 1000

// What tells one ON from another. A datagram that's repeated has all three the same.
pub data Sighting { tag: Name, bed: Name, key: Text }

// Both clocks are read, since the date can be put back, and the steady clock stops while the
// machine sleeps.
pub data Time { date: Moment, steady: MonotonicTime }

// `last_frost` is the date of the bed's latest fresh reading at or below its limit.
pub data Report { bed: Name, last_frost: Moment? }

// `marks` has the time that each was made, and `recent` the latest ONs that made one, oldest first.
// `trust_minutes` is what the last verdict went by.
pub type Book {
  marks: Map<Name, Time> = Map(),
  recent: List<Sighting> = [],
  trust_minutes: TrustMinutes = Caution {}.trust_minutes,
}

pub fn Book.new() -> Book { Book {} }

pub fn Book.put(edit self, sighting: Sighting, now: Time) {
  if @recent.has(sighting) { return }
  if @recent.size >= max_remembered { _ = @recent.remove(0) }
  @recent.push(sighting)
  @marks[sighting.bed] = now
}

pub fn Book.end(edit self, bed: Name) { @marks.swap_remove(bed) }

// Forgets the marks that have ended, and returns the whole minutes left on each reported bed's.
pub fn Book.review(edit self, reports: [Report], caution: Caution, now: Time) -> List<Size?> {
  // An edit counts from this request, so it can't bring back a mark that has run out.
  trusted = min(@trust_minutes, caution.trust_minutes)
  @trust_minutes = caution.trust_minutes
  @marks.retain((bed, made) => {
    age_seconds(made, now) < 60 * trusted
      and not reports.any(report => report.bed == bed and shows_failure(report, made, caution))
  })

  reports.map(report => minutes_left(try @marks.get(report.bed), caution, now))
}

fn shows_failure(report: Report, made: Time, caution: Caution) -> Bool {
  report.last_frost is some(at)
    and at.seconds() - made.date.seconds() >= 60 * caution.settle_minutes
}

fn minutes_left(made: Time, caution: Caution, now: Time) -> Size? {
  Size.of((60 * caution.trust_minutes - age_seconds(made, now)) / 60)
}

fn age_seconds(made: Time, now: Time) -> Int {
  max(now.date.seconds() - made.date.seconds(), (now.steady - made.steady).seconds())
}
