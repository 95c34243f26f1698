import ./farm { LookAheadMinutes }
import ./samples { freezes_in, row_of_beds, stale }

fn verdict_of(
  outlooks: [Outlook],
  round: [Size] = [],
  look_ahead: LookAheadMinutes = 480,
) -> Verdict {
  var bog = Farm { ..row_of_beds(outlooks.size), round }
  bog.caution.look_ahead_minutes = look_ahead
  decide(bog, bog.home(), outlooks, List.filled<Size?>(outlooks.size, none))
}

fn beds(stops: [Stop]) -> List<Size> { stops.map(stop => stop.bed) }

test "a later stop can set the leaving time" {
  // Alone, the first bed could wait 45 minutes and the second 40.
  verdict = verdict_of([freezes_in(60), freezes_in(65), freezes_in(900)])
  expect verdict.wait_minutes == 35 and verdict.late_count == 0
  expect beds(verdict.stops) == [0, 1] and beds(verdict.safe) == [2]
}

test "the beds that can't be reached in time are counted" {
  // The water would be on after 15, 30, 45 and 60 minutes.
  verdict = verdict_of([freezes_in(15), freezes_in(29), freezes_in(45), freezes_in(59)])
  expect verdict.wait_minutes == 0 and verdict.late_count == 2
}

test "an unknown bed means leaving now, but isn't counted as late" {
  verdict = verdict_of([freezes_in(900), stale])
  expect verdict.wait_minutes == 0 and verdict.late_count == 0
  expect beds(verdict.stops) == [1] and beds(verdict.safe) == [0]
}

test "on a mild night, the wait is the whole look-ahead" {
  verdict = verdict_of([freezes_in(495), freezes_in(510)])
  expect verdict.wait_minutes == 480 and verdict.stops.is_empty()
}

test "a bed whose limit is past the look-ahead is at risk if the drive would make it late" {
  verdict = verdict_of([freezes_in(495), freezes_in(509)])
  expect verdict.wait_minutes == 479 and beds(verdict.stops) == [0, 1]
}

// Drives the route along the row, and returns how many beds have passed their limits by the time
// that their water is on.
fn losses(order: [Size], limits: [u8], wait: Int) -> Int {
  var clock = wait, position = -1, lost = 0
  for bed in order {
    clock += 10 * (bed - position).abs() + 5
    position = bed
    if clock > limits[bed] { lost += 1 }
  }

  lost
}

test "driving the route loses as many beds as the verdict said" (first: u8, others: [u8]) {
  limits: List<u8> = [first] + others.first_items(7)
  verdict = verdict_of(limits.map(limit => freezes_in(limit)))
  order = beds(verdict.stops)
  expect order.sorted() == List.filled_by(limits.size, bed => Size(bed))
  expect losses(order, limits, verdict.wait_minutes) == verdict.late_count
  expect losses(order, limits, verdict.wait_minutes + 1) > 0
}

test "a watered bed is driven past, and isn't late" {
  verdict = decide(row_of_beds(2), 2, [freezes_in(0, 27), freezes_in(65)], [60, none])
  expect beds(verdict.stops) == [1] and verdict.stops[0].water_after == 25
  expect verdict.wait_minutes == 40 and verdict.late_count == 0
}

test "a watered bed is left until its mark ends, or for longer if its readings allow" {
  // The bed is 10 minutes from home, which is place 1, and its pump takes 5.
  cases: List<(Size, Outlook, Size)> = [
    (1, stale, 30),
    (1, freezes_in(0, 27), 30),
    (1, freezes_in(45), 30),
    (1, freezes_in(46), 31),
    (0, freezes_in(46), 41),
  ]

  for (start, outlook, minutes) in cases {
    verdict = decide(row_of_beds(1), start, [outlook], [30])
    expect verdict.watered == [Watered { bed: 0, outlook, look_again_minutes: minutes }]
    expect verdict.wait_minutes == minutes and verdict.stops.is_empty() and verdict.safe.is_empty()
  }
}

test "a quicker round makes no bed safe, and no wait longer than the look-ahead" {
  // Without it, the water would be on after 40 and 25 minutes. With it, that's 15 and 30.
  verdict = verdict_of([freezes_in(519), freezes_in(515)], round: [0, 1])
  expect verdict.wait_minutes == 480 and beds(verdict.stops) == [0, 1]
}

test "a slower round leaves a bed safe only if there's time to go on to it" {
  // Without it, the water would be on after 15, 30 and 45 minutes. With it, that's 40, 25 and 65.
  for (minutes_left, wait) in [(525, 460), (526, 461), (533, 468), (534, 469), (900, 469)] {
    verdict = verdict_of([freezes_in(509), freezes_in(509), freezes_in(minutes_left)], round: [1])
    expect beds(verdict.stops + verdict.safe) == [1, 0, 2]
    expect verdict.safe.size == if minutes_left >= 534 { 1 } else { 0 }
    expect verdict.wait_minutes == wait
  }
}

test "a bed that can't be reached after the round is a late stop" {
  verdict = verdict_of([freezes_in(44), freezes_in(44), freezes_in(60)], round: [1], look_ahead: 15)
  expect beds(verdict.stops) == [1, 0, 2] and verdict.safe.is_empty()
  expect verdict.wait_minutes == 0 and verdict.late_count == 1
}

test "the safe beds before a late one become stops too, and those after it don't" {
  // The first two allow a wait of 4, and the others' water would be on 65, 80 and 95 minutes later.
  verdict =
    verdict_of([44, 44, 75, 79, 99].map(left => freezes_in(left)), round: [1], look_ahead: 15)
  expect beds(verdict.stops) == [1, 0, 2, 3] and beds(verdict.safe) == [4]
  expect verdict.wait_minutes == 0 and verdict.late_count == 1
}

test "the largest farm's beds can become stops one at a time" {
  // The round runs back along the row, so each new stop leaves the next bed a minute short.
  count = farm.max_beds
  outlooks = List.filled_by(count, bed => freezes_in(if bed < 2 { 0 } else { 35 * bed - 6 }))
  round = List.filled_by(count, bed => Size(bed)).reversed()
  verdict = verdict_of(outlooks, round, look_ahead: 1)
  expect beds(verdict.stops) == round and verdict.safe.is_empty()
}

test "a new stop stays one, though its turn in the round leaves it time to spare" {
  // Its water would be on after 65 minutes as a safe bed, and is after 35 as the first stop.
  outlooks = [freezes_in(509), freezes_in(509), freezes_in(525)]
  verdict = verdict_of(outlooks, round: [2, 1])
  expect beds(verdict.stops) == [2, 1, 0] and verdict.wait_minutes == 444
}

test "a bed stays safe if a watered one has her leave soon enough to reach it" {
  bog = Farm { ..row_of_beds(4), round: [1] }
  outlooks = [freezes_in(509), freezes_in(509), freezes_in(525), stale]
  verdict = decide(bog, bog.home(), outlooks, [none, none, none, 60])
  expect beds(verdict.safe) == [2] and verdict.wait_minutes == 60
}

test "an unknown bed that a round leaves out keeps its turn, though a bed is now late behind it" {
  outlooks = [stale, freezes_in(30), freezes_in(200)]
  expect beds(verdict_of(outlooks).stops) == [0, 1, 2]
  verdict = verdict_of(outlooks, round: [2])
  expect beds(verdict.stops) == [2, 0, 1] and verdict.late_count == 1
}
