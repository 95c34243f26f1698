// Decides which beds are at risk and when to leave, by working backward from their limits.
import ./farm { Farm, Limit }
import ./forecast { Outlook }
import ./history { Findings }
import ./route { Stop }

// A bed with a mark. She has seen its water running, so it needs no stop for now.
pub data Watered { bed: Size, outlook: Outlook, look_again_minutes: Size }

// `stops` are the beds at risk, in visiting order. The `safe` ones are timed as if she went on to
// them afterward. `by_urgency` is both together, in the order and at the times that they'd have
// without a round.
pub data Verdict {
  stops: List<Stop>,
  safe: List<Stop>,
  by_urgency: List<Stop>,
  watered: List<Watered>,
  wait_minutes: Size,
  late_count: Size,
}

// Every bed that isn't watered, in the order that she'd reach them.
pub spec fn Verdict.visits(self) -> [Stop] { @stops + @safe }

// Whether the water is on by the bed's limit, if the watcher leaves in `wait` minutes.
pub spec fn is_in_time(stop: Stop, wait: Int) -> Bool {
  stop.outlook is :projected(projection) and wait + stop.water_after <= projection.minutes_left
}

// Whether the bed's files could be read, and its last reading is fresh.
spec fn is_up_to_date(findings: Findings, bog: Farm, now: Moment) -> Bool {
  findings is :found(kept)
    and kept.readings.last() is some(newest)
    and forecast.is_fresh(newest, bog.caution, now)
}

// Whether enough of the bed's last hour was found to go by.
spec fn is_well_logged(findings: Findings) -> Bool {
  findings is :found(kept)
    and not kept.is_cut_short
    and kept.readings.last() is some(newest)
    and forecast.has_half_an_hour(kept.readings, newest)
}

// Whether any of the bed's fresh readings is at or below its limit.
spec fn shows_frost(findings: Findings, limit: Limit, bog: Farm, now: Moment) -> Bool {
  findings is :found(kept) and any reading in kept.readings {
    forecast.is_fresh(reading, bog.caution, now) and reading.temperature <= limit
  }
}

// Whether the bed won't have passed its limit `minutes` from now, if it keeps cooling as it has
// been, whichever of its fresh readings is the true one.
spec fn holds_out(minutes: Int, findings: Findings, limit: Limit, bog: Farm, now: Moment) -> Bool {
  :found(kept) = findings else return false
  if kept.is_cut_short { return false }
  readings = kept.readings
  newest = readings.last() else return false
  seconds = max(now.seconds() - newest.at.seconds(), 0) + 60 * minutes
  forecast.is_fresh(newest, bog.caution, now) and every reading in readings {
    if forecast.is_fresh(reading, bog.caution, now) {
      forecast.lasts(seconds, reading.temperature, readings, newest, limit, bog.caution)
    }
  }
}

// A bed with a mark is watered, in the farm's order. Any other is a stop or safe. None is there
// twice.
spec fn has_each_bed_once(decided: Verdict, mark_minutes: [Size?]) -> Bool {
  visits = decided.visits()
  visits.all_distinct(stop => stop.bed)
    and visits.all(stop => stop.bed < mark_minutes.size and mark_minutes[stop.bed] is none)
    and lists_marked_beds(decided.watered, mark_minutes)
    and every bed, mark in mark_minutes { mark is not none or visits.any(stop => stop.bed == bed) }
}

spec fn lists_marked_beds(watered: [Watered], mark_minutes: [Size?]) -> Bool {
  watered.all(one => one.bed < mark_minutes.size and mark_minutes[one.bed] is not none)
    and (every later in 0..watered.size {
      every earlier in 0..later { watered[earlier].bed < watered[later].bed }
    })
    and every bed, mark in mark_minutes { mark is none or watered.any(one => one.bed == bed) }
}

// A watered bed can be left until its mark ends, or for as long as its own readings allow.
spec fn is_left_longest(one: Watered, bog: Farm, start: Size, mark_minutes: [Size?]) -> Bool {
  start <= bog.home()
    and one.bed < bog.beds.size
    and one.bed < mark_minutes.size
    and mark_minutes[one.bed] is some(on_mark)
    and one.look_again_minutes == match one.outlook {
      :projected(projection) => {
        trip = bog.drives[start][one.bed] + bog.beds[one.bed].pump_minutes
        max(on_mark, projection.minutes_left - trip)
      }
      :unknown(_) => on_mark
    }
}

// Whether this is the outlook that the bed's own readings give, against its own limit.
spec fn is_own_outlook(
  outlook: Outlook,
  findings: Findings,
  limit: Limit,
  bog: Farm,
  now: Moment,
) -> Bool {
  match findings {
    :found(kept) if kept.is_cut_short =>
      outlook == forecast.cut_short_outlook(kept.readings, limit, bog.caution, now)
    :found(kept) => outlook == forecast.outlook(kept.readings, limit, bog.caution, now)
    :failed(doubt) => outlook == :unknown(doubt)
  }
}

// If she's told to wait, she's then in time for every stop, and to look again at every watered bed.
// Another minute wouldn't be sure to do, and that's never for the sake of a bed that's called safe.
pub spec fn gives_longest_wait(decided: Verdict, look_ahead: Int) -> Bool {
  wait = decided.wait_minutes
  wait <= look_ahead
    and (wait == 0 or every stop in decided.visits() { is_in_time(stop, wait) })
    and decided.watered.all(one => wait <= one.look_again_minutes)
    and (wait == look_ahead
      or decided.watered.any(one => wait == one.look_again_minutes)
      or any stop in decided.stops { not is_in_time(stop, wait + 1) })
}

// The late beds are all those that she'd miss by leaving when she's told to.
spec fn counts_late_beds(decided: Verdict) -> Bool {
  decided.late_count == decided.visits().count(stop => {
    stop.outlook is :projected(_) and not is_in_time(stop, decided.wait_minutes)
  })
}

// In order of urgency, a safe bed can be left for the whole look-ahead. Without a round, the route
// ends at the last one that can't.
spec fn sets_safe_beds_apart(decided: Verdict, round: [Size], look_ahead: Int) -> Bool {
  every at, stop in decided.by_urgency {
    if at >= decided.stops.size {
      is_in_time(stop, look_ahead)
    } else if at == decided.stops.size - 1 and round.is_empty() {
      not is_in_time(stop, look_ahead)
    } else {
      true
    }
  }
}

// The stops are the first beds in order of urgency, and the safe ones are the rest, in that order.
spec fn stops_at_most_urgent(decided: Verdict) -> Bool {
  count = decided.stops.size
  decided.by_urgency.size == count + decided.safe.size
    and route.has_same_beds(decided.stops, decided.by_urgency[..count])
    and every at, stop in decided.safe { stop.bed == decided.by_urgency[count + at].bed }
}

// `start` is the place where she is. `findings` and `mark_minutes` have an item for each of the
// farm's beds. The second is the whole minutes left on the bed's mark, if it has one.
pub fn judge(
  bog: Farm,
  start: Size,
  findings: [Findings],
  mark_minutes: [Size?],
  now: Moment,
) -> Verdict {
  require findings.size == bog.beds.size, mark_minutes.size == bog.beds.size, start <= bog.home()
  spec look_ahead = bog.caution.look_ahead_minutes

  claim terminates

  // Every bed is there once, and is judged by its own readings and its own limit.
  claim has_each_bed_once(result, mark_minutes)
  claim every stop in result.visits() {
    stop.bed < findings.size
      and is_own_outlook(stop.outlook, findings[stop.bed], bog.beds[stop.bed].limit, bog, now)
  }

  claim every one in result.watered {
    one.bed < findings.size
      and is_own_outlook(one.outlook, findings[one.bed], bog.beds[one.bed].limit, bog, now)
  }

  // A bed with stale readings, or none, is never safe. Unless it has a mark, she leaves now.
  claim every stop in result.visits() {
    if not is_up_to_date(findings[stop.bed], bog, now) {
      not result.safe.has(stop) and result.wait_minutes == 0
    }
  }

  // The same goes for one with a fresh frost, whatever its other lines say. It's never in time.
  claim every stop in result.visits() {
    if shows_frost(findings[stop.bed], bog.beds[stop.bed].limit, bog, now) {
      not is_in_time(stop, 0) and not result.safe.has(stop) and result.wait_minutes == 0
    }
  }

  // Under half an hour of readings never lets her wait or sleep, however the rest were lost.
  claim every stop in result.visits() {
    if result.wait_minutes > 0 or is_in_time(stop, 0) { is_well_logged(findings[stop.bed]) }
  }

  // Without a round, the beds come as they reach their limits, and none is late behind an unknown
  // one.
  claim if bog.round.is_empty() { result.visits() == result.by_urgency }
  claim route.has_same_beds(result.visits(), result.by_urgency)
  claim route.is_most_urgent_first(result.by_urgency)
  claim route.loses_none_to_a_doubt(result.by_urgency)

  // The stops that a round names come first, in its order, and the others keep theirs.
  claim route.keeps_to_round(result.stops, bog.round)
  claim route.keeps_others_in_order(result.stops, result.by_urgency, bog.round)

  // Each bed's time allows for every drive and pump before it.
  claim route.allows_for_earlier_stops(result.visits(), bog, start)
  claim route.allows_for_earlier_stops(result.by_urgency, bog, start)

  // She waits as long as she can, and that never lets a bed with no mark pass its limit before its
  // water is on.
  claim gives_longest_wait(result, look_ahead)
  claim if result.wait_minutes > 0 {
    every stop in result.visits() {
      water_in = result.wait_minutes + stop.water_after
      holds_out(water_in, findings[stop.bed], bog.beds[stop.bed].limit, bog, now)
    }
  }

  // If she can't reach every bed in time, she's told exactly how many are late.
  claim counts_late_beds(result)

  // The safe beds are the least urgent, and each outlasts the look-ahead, whatever the round.
  claim stops_at_most_urgent(result)
  claim sets_safe_beds_apart(result, bog.round, look_ahead)
  claim every stop in result.safe {
    holds_out(look_ahead, findings[stop.bed], bog.beds[stop.bed].limit, bog, now)
  }

  // She can drive the route and go on to every safe bed in time, even if she's told to leave now.
  claim every stop in result.safe {
    water_in = result.wait_minutes + stop.water_after
    holds_out(water_in, findings[stop.bed], bog.beds[stop.bed].limit, bog, now)
  }

  // A watered bed is left as long as it can be. She waits past the end of its mark only if she
  // could then go to it, and start its pump in time.
  claim result.watered.all(one => is_left_longest(one, bog, start, mark_minutes))
  claim every bed, mark in mark_minutes {
    if mark is some(on_mark) and result.wait_minutes > on_mark {
      water_in = result.wait_minutes + bog.drives[start][bed] + bog.beds[bed].pump_minutes
      holds_out(water_in, findings[bed], bog.beds[bed].limit, bog, now)
    }
  }

  outlooks = List.filled_by(findings.size, bed => match findings[bed] {
    :found(kept) if kept.is_cut_short =>
      forecast.cut_short_outlook(kept.readings, bog.beds[bed].limit, bog.caution, now)
    :found(kept) => forecast.outlook(kept.readings, bog.beds[bed].limit, bog.caution, now)
    :failed(doubt) => :unknown(doubt)
  })

  decide(bog, start, outlooks, mark_minutes)
}

// Does the part of `judge` that needs no readings. Its claims are explained there.
fn decide(bog: Farm, start: Size, outlooks: [Outlook], mark_minutes: [Size?]) -> Verdict {
  require outlooks.size == bog.beds.size, mark_minutes.size == bog.beds.size, start <= bog.home()
  spec look_ahead = bog.caution.look_ahead_minutes

  claim has_each_bed_once(result, mark_minutes)
  claim result.visits().all(stop => stop.outlook == outlooks[stop.bed])
  claim every one in result.watered {
    one.outlook == outlooks[one.bed] and is_left_longest(one, bog, start, mark_minutes)
  }

  claim route.allows_for_earlier_stops(result.visits(), bog, start)
  claim route.allows_for_earlier_stops(result.by_urgency, bog, start)
  claim route.is_most_urgent_first(result.by_urgency)
  claim route.loses_none_to_a_doubt(result.by_urgency)
  claim route.has_same_beds(result.visits(), result.by_urgency)
  claim stops_at_most_urgent(result)
  claim route.keeps_to_round(result.stops, bog.round)
  claim route.keeps_others_in_order(result.stops, result.by_urgency, bog.round)
  claim if bog.round.is_empty() { result.visits() == result.by_urgency }
  claim gives_longest_wait(result, look_ahead)
  claim result.safe.all(stop => is_in_time(stop, result.wait_minutes))
  claim counts_late_beds(result)
  claim sets_safe_beds_apart(result, bog.round, look_ahead)

  dry = List.filled_by(mark_minutes.size, bed => Size(bed)).filter(bed => mark_minutes[bed] is none)
  by_urgency = route.plan(bog, start, dry, outlooks)
  watered = watered_beds(bog, start, outlooks, mark_minutes)
  var stop_count = count_through_last_missed(by_urgency, bog.caution.look_ahead_minutes)

  // A slow round can leave too little time to go on to a safe bed. That one becomes a stop, which
  // can change the route and the wait.
  loop {
    // The route only grows, so the beds that are still safe can be left for the look-ahead. Without
    // a round, it doesn't grow at all.
    invariant every at in stop_count..by_urgency.size { is_in_time(by_urgency[at], look_ahead) }
    invariant if bog.round.is_empty() and stop_count > 0 {
      not is_in_time(by_urgency[stop_count - 1], look_ahead)
    }

    decreases by_urgency.size - stop_count

    visits = route.follow_round(bog, start, outlooks, by_urgency, stop_count)
    wait_minutes = wait_allowed(visits[..stop_count], watered, bog.caution.look_ahead_minutes)
    new_stops = count_through_last_missed(visits[stop_count..], wait_minutes)
    if new_stops == 0 {
      return Verdict {
        stops: visits[..stop_count],
        safe: visits[stop_count..],
        by_urgency,
        watered,
        wait_minutes,
        late_count: visits.count(stop => stop.is_late()),
      }
    }

    stop_count += new_stops
  }
}

// Counts these beds up to and including the last that she could miss by waiting `wait` minutes.
fn count_through_last_missed(visits: [Stop], wait: Size) -> Size {
  claim result <= visits.size and (result == 0 or not is_in_time(visits[result - 1], wait))
  claim every at in result..visits.size { is_in_time(visits[at], wait) }

  last = visits.find_last_where(stop => not can_wait(stop, wait)) else return 0
  last + 1
}

fn can_wait(stop: Stop, minutes: Size) -> Bool {
  stop.spare_minutes() is some(spare) and spare >= minutes
}

fn wait_allowed(stops: [Stop], watered: [Watered], look_ahead: Size) -> Size {
  var wait = look_ahead
  if stops.min_by(stop => longest_wait(stop)) is some(tightest) {
    wait = min(wait, longest_wait(tightest))
  }

  if watered.min_by(one => one.look_again_minutes) is some(soonest) {
    wait = min(wait, soonest.look_again_minutes)
  }

  wait
}

fn watered_beds(
  bog: Farm,
  start: Size,
  outlooks: [Outlook],
  mark_minutes: [Size?],
) -> List<Watered> {
  require outlooks.size == bog.beds.size, mark_minutes.size == bog.beds.size, start <= bog.home()
  claim lists_marked_beds(result, mark_minutes)
  claim every one in result {
    one.outlook == outlooks[one.bed] and is_left_longest(one, bog, start, mark_minutes)
  }

  var watered = List<Watered>()
  for bed, mark in mark_minutes {
    on_mark = mark else continue
    water_after = bog.drives[start][bed] + bog.beds[bed].pump_minutes
    alone = longest_wait(Stop { bed, outlook: outlooks[bed], water_after })
    watered.push(Watered { bed, outlook: outlooks[bed], look_again_minutes: max(on_mark, alone) })
  }

  watered
}

// There's no time to wait for a bed that's late, or that can't be projected.
fn longest_wait(stop: Stop) -> Size {
  if stop.spare_minutes() is some(spare) and spare > 0 { spare } else { 0 }
}
