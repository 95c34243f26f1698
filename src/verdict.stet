// Decides which beds are at risk and when to leave, by working backward from their limits.
import ./farm { Farm, Limit }
import ./forecast { Doubt, Outlook, Reading }
import ./route { Stop }

// What was found in one bed's logger files.
pub type Findings = readings(List<Reading>) | cut_short(List<Reading>) | failed(Doubt)

// `route` is the beds at risk, in visiting order. The `safe` ones are timed as if she went on to
// them afterward.
pub data Verdict { route: List<Stop>, safe: List<Stop>, wait_minutes: Size, late_count: Size }

// Whether the water is on by the bed's limit, if the watcher leaves in `wait` minutes.
pub spec fn is_in_time(stop: Stop, wait: Int) -> Bool {
  stop.outlook is :projected(projection) and wait + stop.water_after <= projection.minutes_left
}

// Whether the bed's last reading is fresh, and above its limit.
spec fn looks_unharmed(findings: Findings, bed: Size, bog: Farm, now: Moment) -> Bool {
  findings is :readings(readings)
    and readings.last() is some(newest)
    and forecast.is_fresh(newest, bog.caution, now)
    and bed < bog.beds.size
    and newest.temperature > bog.beds[bed].limit
}

// Whether enough of the bed's last hour was found to go by.
spec fn is_well_logged(findings: Findings) -> Bool {
  findings is :readings(readings)
    and readings.last() is some(newest)
    and forecast.has_half_an_hour(readings, newest)
}

// Whether any of the bed's fresh readings is at or below its limit.
spec fn shows_frost(findings: Findings, limit: Limit, bog: Farm, now: Moment) -> Bool {
  match findings {
    :readings(readings) | :cut_short(readings) => any reading in readings {
      forecast.is_fresh(reading, bog.caution, now) and reading.temperature <= limit
    }
    :failed(_) => false
  }
}

// Whether the bed won't have passed its limit `minutes` from now, if it keeps cooling as it has
// been, whichever of its fresh readings is the true one.
spec fn holds_out(minutes: Int, findings: Findings, limit: Limit, bog: Farm, now: Moment) -> Bool {
  :readings(readings) = findings else return false
  newest = readings.last() else return false
  seconds = max(now.seconds() - newest.at.seconds(), 0) + 60 * minutes
  forecast.is_fresh(newest, bog.caution, now) and every reading in readings {
    if forecast.is_fresh(reading, bog.caution, now) {
      forecast.lasts(seconds, reading.temperature, readings, newest, limit, bog.caution)
    }
  }
}

// If she's told to wait, she's then in time for every bed. Another minute wouldn't be sure to do.
pub spec fn gives_longest_wait(decided: Verdict, look_ahead: Int) -> Bool {
  wait = decided.wait_minutes
  wait <= look_ahead
    and (wait == 0 or every stop in decided.route + decided.safe { is_in_time(stop, wait) })
    and (wait == look_ahead or any stop in decided.route { not is_in_time(stop, wait + 1) })
}

// The late beds are those that she'd miss by leaving when she's told to.
spec fn counts_late_beds(decided: Verdict) -> Bool {
  decided.late_count == decided.route.count(stop => {
    stop.outlook is :projected(_) and not is_in_time(stop, decided.wait_minutes)
  })
}

// A safe bed can be left for the whole look-ahead, and the route ends at the last one that can't.
spec fn sets_safe_beds_apart(decided: Verdict, look_ahead: Int) -> Bool {
  (every stop in decided.safe { is_in_time(stop, look_ahead) })
    and if decided.route.last() is some(stop) { not is_in_time(stop, look_ahead) }
}

// `findings` has an item for each of the farm's beds, and `start` is the place where she is.
pub fn judge(bog: Farm, start: Size, findings: [Findings], now: Moment) -> Verdict {
  require findings.size == bog.beds.size, start <= bog.home()

  claim terminates
  claim route.has_each_bed_once(result.route + result.safe, bog.beds.size)
  claim route.allows_for_earlier_stops(result.route + result.safe, bog, start)
  claim route.is_most_urgent_first(result.route + result.safe)
  claim route.loses_none_to_a_doubt(result.route + result.safe)
  claim gives_longest_wait(result, bog.caution.look_ahead_minutes)
  claim counts_late_beds(result)
  claim sets_safe_beds_apart(result, bog.caution.look_ahead_minutes)

  // Waiting as she's told never lets a bed pass its limit before its water is on.
  claim if result.wait_minutes > 0 {
    every stop in result.route + result.safe {
      water_in = result.wait_minutes + stop.water_after
      holds_out(water_in, findings[stop.bed], bog.beds[stop.bed].limit, bog, now)
    }
  }

  // Each bed is judged by its own readings, against its own limit.
  claim every stop in result.route + result.safe {
    stop.bed < findings.size and match findings[stop.bed] {
      :readings(readings) => {
        stop.outlook == forecast.outlook(readings, bog.beds[stop.bed].limit, bog.caution, now)
      }
      :cut_short(readings) => {
        stop.outlook
          == forecast.partial_outlook(readings, bog.beds[stop.bed].limit, bog.caution, now)
      }
      :failed(doubt) => stop.outlook == :unknown(doubt)
    }
  }

  // A bed that's stale, unreadable or freezing is never called safe, and nobody sleeps through it.
  claim every stop in result.safe { looks_unharmed(findings[stop.bed], stop.bed, bog, now) }
  claim if result.wait_minutes > 0 {
    every bed in 0..bog.beds.size { looks_unharmed(findings[bed], bed, bog, now) }
  }

  // No other line can make up for a fresh one that shows a frost. Even leaving now isn't in time.
  claim every stop in result.route + result.safe {
    if shows_frost(findings[stop.bed], bog.beds[stop.bed].limit, bog, now) {
      not is_in_time(stop, 0) and not result.safe.has(stop) and result.wait_minutes == 0
    }
  }

  // However the rest were lost, under half an hour of readings never lets her wait or sleep.
  claim every stop in result.route + result.safe {
    if result.wait_minutes > 0 or is_in_time(stop, 0) { is_well_logged(findings[stop.bed]) }
  }

  outlooks = List.filled_by(findings.size, bed => match findings[bed] {
    :readings(readings) => forecast.outlook(readings, bog.beds[bed].limit, bog.caution, now)
    :cut_short(readings) =>
      forecast.partial_outlook(readings, bog.beds[bed].limit, bog.caution, now)
    :failed(doubt) => :unknown(doubt)
  })

  decide(bog, start, outlooks)
}

fn decide(bog: Farm, start: Size, outlooks: [Outlook]) -> Verdict {
  require outlooks.size == bog.beds.size, start <= bog.home()
  spec look_ahead = bog.caution.look_ahead_minutes

  claim route.covers_every_bed(result.route + result.safe, outlooks)
  claim route.allows_for_earlier_stops(result.route + result.safe, bog, start)
  claim route.is_most_urgent_first(result.route + result.safe)
  claim route.loses_none_to_a_doubt(result.route + result.safe)
  claim gives_longest_wait(result, look_ahead)
  claim counts_late_beds(result)
  claim sets_safe_beds_apart(result, look_ahead)

  stops = route.plan(bog, start, outlooks)
  var wait_minutes: Size = bog.caution.look_ahead_minutes, route_size = 0
  for at, stop in stops {
    // A wait that's been cut short was cut by a stop on the route.
    invariant route_size <= at
      and (wait_minutes == look_ahead
        or any i in 0..route_size { longest_wait(stops[i]) == wait_minutes })

    wait = longest_wait(stop)
    wait_minutes = min(wait_minutes, wait)
    if wait < bog.caution.look_ahead_minutes { route_size = at + 1 }
  }

  Verdict {
    route: stops[..route_size],
    safe: stops[route_size..],
    wait_minutes,
    late_count: stops[..route_size].count(stop => stop.is_late()),
  }
}

// There's no time to wait for a bed that's late, or that can't be projected.
fn longest_wait(stop: Stop) -> Size {
  if stop.spare_minutes() is some(spare) and spare > 0 { spare } else { 0 }
}
