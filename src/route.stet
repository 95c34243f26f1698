// Puts the beds in a visiting order, and works out when each one's sprinklers would start.
import ./farm { Farm, Limit }
import ./forecast { Outlook }

// `bed` is a position in the farm's list. `water_after` is the minutes from setting off until its
// sprinklers are running.
pub data Stop { bed: Size, outlook: Outlook, water_after: Size }

// How long the watcher could stay where she is and still be in time here. It's negative if she's
// too late already, and none if the bed can't be projected.
pub fn Stop.spare_minutes(self) -> Int? {
  :projected(projection) = @outlook else return none
  projection.minutes_left - @water_after
}

pub fn Stop.is_late(self) -> Bool { @spare_minutes() is some(spare) and spare < 0 }

// Each of `beds` is a stop exactly once, with its own outlook, and no other bed is.
pub spec fn covers_every_bed(stops: [Stop], beds: [Size], outlooks: [Outlook]) -> Bool {
  stops.size == beds.size
    and stops.all_distinct(stop => stop.bed)
    and stops.all(stop => beds.has(stop.bed))
    and beds.all(bed => stops.any(stop => stop.bed == bed))
    and stops.all(stop => stop.bed < outlooks.size and stop.outlook == outlooks[stop.bed])
}

// Whether both have the same beds with the same outlooks, in any order.
pub spec fn has_same_beds(stops: [Stop], others: [Stop]) -> Bool {
  stops.size == others.size
    and stops.all(stop => others.any(other => is_same_bed(stop, other)))
    and others.all(other => stops.any(stop => is_same_bed(stop, other)))
}

spec fn is_same_bed(a: Stop, b: Stop) -> Bool { a.bed == b.bed and a.outlook == b.outlook }

// Each stop waits for the one before it to be finished, and then for its own drive and its pump.
// The first drive is from the place `start`.
pub spec fn allows_for_earlier_stops(stops: [Stop], bog: Farm, start: Size) -> Bool {
  start <= bog.home() and stops.all(stop => stop.bed < bog.beds.size) and every at, stop in stops {
    set_off = if at == 0 { 0 } else { stops[at - 1].water_after }
    from = if at == 0 { start } else { stops[at - 1].bed }
    stop.water_after == set_off + bog.drives[from][stop.bed] + bog.beds[stop.bed].pump_minutes
  }
}

// The beds that can be projected come in the order that they reach their limits.
pub spec fn is_most_urgent_first(stops: [Stop]) -> Bool {
  every later in 0..stops.size {
    every earlier in 0..later {
      if stops[earlier].outlook is :projected(a) and stops[later].outlook is :projected(b) {
        a.minutes_left <= b.minutes_left
      }
    }
  }
}

// No bed is late for the sake of one that may be fine.
pub spec fn loses_none_to_a_doubt(stops: [Stop]) -> Bool {
  every later in 0..stops.size {
    every earlier in 0..later {
      if stops[earlier].outlook is :unknown(_) and stops[later].outlook is :projected(projection) {
        stops[later].water_after <= projection.minutes_left
      }
    }
  }
}

// A stop that the round names only ever follows those that it names earlier.
pub spec fn keeps_to_round(stops: [Stop], round: [Size]) -> Bool {
  every later in 0..stops.size {
    every earlier in 0..later {
      if round.has(stops[later].bed) { appears_before(round, stops[earlier].bed, stops[later].bed) }
    }
  }
}

// The stops that the round leaves out are in the same order as in `original`.
pub spec fn keeps_others_in_order(stops: [Stop], original: [Stop], round: [Size]) -> Bool {
  order = original.map(stop => stop.bed)
  every later in 0..stops.size {
    every earlier in 0..later {
      round.has(stops[earlier].bed) or appears_before(order, stops[earlier].bed, stops[later].bed)
    }
  }
}

// Only `beds` are visited. One that can't be projected may be freezing, so it goes first. But it
// gives way to any bed that would be late behind it, since that one is known to be.
pub fn plan(bog: Farm, start: Size, beds: [Size], outlooks: [Outlook]) -> List<Stop> {
  require outlooks.size == bog.beds.size, start <= bog.home()
  proved require beds.all(bed => bed < outlooks.size), beds.all_distinct(bed => bed)
  claim covers_every_bed(result, beds, outlooks)
  claim allows_for_earlier_stops(result, bog, start)
  claim is_most_urgent_first(result)
  claim loses_none_to_a_doubt(result)

  var unknown_after = -1
  loop {
    decreases Int.max_value() - unknown_after

    stops = timetable(bog, start, outlooks, visiting_order(bog, beds, outlooks, unknown_after))
    late = stops.last_where(stop => stop.is_late()) else return stops
    late_rank = rank(late.outlook, unknown_after)
    if late_rank <= unknown_after { return stops }
    unknown_after = late_rank
  }
}

fn rank(outlook: Outlook, unknown_after: Int) -> Int {
  match outlook {
    :projected(projection) => projection.minutes_left
    :unknown(_) => unknown_after
  }
}

// Of beds with the same rank, the one whose low is coldest for its stage goes first, and unknown
// ones last.
fn tie_break(outlook: Outlook, limit: Limit) -> Int {
  match outlook {
    :projected(projection) => projection.low.units - limit.units
    :unknown(_) => Int.max_value()
  }
}

// The unknown beds follow those that have `unknown_after` minutes left, or fewer.
fn visiting_order(bog: Farm, beds: [Size], outlooks: [Outlook], unknown_after: Int) -> List<Size> {
  require outlooks.size == bog.beds.size
  proved require beds.all(bed => bed < outlooks.size), beds.all_distinct(bed => bed)
  claim result.size == beds.size and result.all(bed => bed < outlooks.size and beds.has(bed))
  claim result.all_distinct(bed => bed) and beds.all(bed => result.has(bed))
  claim every later in 0..result.size {
    every earlier in 0..later {
      a = outlooks[result[earlier]]
      b = outlooks[result[later]]
      rank(a, unknown_after) <= rank(b, unknown_after)
        and if a is :unknown(_) and b is :projected(_) { unknown_after < rank(b, unknown_after) }
    }
  }

  beds.sorted_by(bed => {
    (rank(outlooks[bed], unknown_after), tie_break(outlooks[bed], bog.beds[bed].limit))
  })
}

// Puts the first `count` stops in the order of the farm's round, and times all of them again.
pub fn follow_round(
  bog: Farm,
  start: Size,
  outlooks: [Outlook],
  stops: [Stop],
  count: Size,
) -> List<Stop> {
  require outlooks.size == bog.beds.size, start <= bog.home(), count <= stops.size
  proved require stops.all(stop => stop.bed < outlooks.size and stop.outlook == outlooks[stop.bed])
  proved require stops.all_distinct(stop => stop.bed), allows_for_earlier_stops(stops, bog, start)
  claim result.size == stops.size and result.all_distinct(stop => stop.bed)
  claim keeps_to_round(result[..count], bog.round)
  claim keeps_others_in_order(result[..count], stops, bog.round)
  claim has_same_beds(result[..count], stops[..count])
  claim every at in count..stops.size { result[at].bed == stops[at].bed }
  claim has_same_beds(result, stops)
  claim result.all(stop => stop.bed < outlooks.size and stop.outlook == outlooks[stop.bed])
  claim allows_for_earlier_stops(result, bog, start)
  claim if bog.round.is_empty() { result == stops } by { times_agree(result, stops, bog, start) }

  beds = stops.map(stop => stop.bed)
  timetable(bog, start, outlooks, in_round_order(beds[..count], bog.round) + beds[count..])
}

// One order of the beds has just one timetable.
proof fn times_agree(a: [Stop], b: [Stop], bog: Farm, start: Size) {
  require a.size == b.size, every at, stop in a { stop.bed == b[at].bed }
  require allows_for_earlier_stops(a, bog, start), allows_for_earlier_stops(b, bog, start)
  claim every at, stop in a { stop.water_after == b[at].water_after }

  if not a.is_empty() { times_agree(a[..a.size - 1], b[..b.size - 1], bog, start) }
}

// The sort is stable, so the beds that the round leaves out keep their order, after the others.
fn in_round_order(beds: [Size], round: [Size]) -> List<Size> {
  proved require beds.all_distinct(bed => bed)
  claim result.size == beds.size and result.all_distinct(bed => bed)
  claim result.all(bed => beds.has(bed)) and beds.all(bed => result.has(bed))
  claim if round.is_empty() { result == beds }
  claim every later in 0..result.size {
    every earlier in 0..later {
      a = result[earlier]
      b = result[later]
      (round.has(a) or appears_before(beds, a, b))
        and if round.has(b) { appears_before(round, a, b) }
    }
  }

  beds.sorted_by(bed => round.find(bed) else round.size)
}

fn timetable(bog: Farm, start: Size, outlooks: [Outlook], order: [Size]) -> List<Stop> {
  require outlooks.size == bog.beds.size, start <= bog.home(), order.all(bed => bed < outlooks.size)
  claim result.size == order.size
  claim every at, stop in result { stop.bed == order[at] and stop.outlook == outlooks[stop.bed] }
  claim allows_for_earlier_stops(result, bog, start)

  var stops = List<Stop>(), place = start, minutes = 0
  for bed in order {
    invariant if stops.last() is some(last) {
      place == last.bed and minutes == last.water_after
    } else {
      place == start and minutes == 0
    }

    minutes += bog.drives[place][bed] + bog.beds[bed].pump_minutes
    stops.push(Stop { bed, outlook: outlooks[bed], water_after: minutes })
    place = bed
  }

  stops
}
