import ./samples { freezes_in, row_of_beds, stale }

fn stops_for(outlooks: [Outlook]) -> List<Stop> {
  bog = row_of_beds(outlooks.size)
  plan(bog, bog.home(), List.filled_by(outlooks.size, bed => Size(bed)), outlooks)
}

// Returns each stop's bed, and when its water would be on.
fn route_of(outlooks: [Outlook]) -> List<(Size, Size)> {
  stops_for(outlooks).map(stop => (stop.bed, stop.water_after))
}

test "beds are visited as they reach their limits, and each waits for those before it" {
  expect route_of([freezes_in(90), freezes_in(200), freezes_in(60)]) == [(2, 35), (0, 60), (1, 75)]
}

test "of beds with the same time left, the coldest goes first, and then the first listed" {
  frozen = [freezes_in(0, 29), freezes_in(0, 27), freezes_in(0, 29)]
  expect route_of(frozen) == [(1, 25), (0, 40), (2, 65)]
}

test "an unknown bed goes first if the others can wait for it" {
  expect route_of([freezes_in(40), stale]) == [(1, 25), (0, 40)]
  expect route_of([stale, stale]) == [(0, 15), (1, 30)]
}

test "an unknown bed gives way only to beds that would be late behind it" {
  expect route_of([freezes_in(39), stale, freezes_in(45)]) == [(0, 15), (2, 40), (1, 55)]
  expect route_of([freezes_in(39), stale, freezes_in(300)]) == [(0, 15), (1, 30), (2, 45)]
  expect route_of([stale, freezes_in(0, 25)]) == [(1, 25), (0, 40)]
}

test "a stop is late only if its water comes after its limit" {
  expect not stops_for([freezes_in(15)])[0].is_late()
  expect stops_for([freezes_in(14)])[0].is_late()
  expect not stops_for([stale])[0].is_late()
}

test "the first drive is from where she is, and a bed that she's at still needs its pump" {
  outlooks = [freezes_in(60), freezes_in(90)]
  expect plan(row_of_beds(2), 0, [0, 1], outlooks).map(stop => stop.water_after) == [5, 20]
  expect plan(row_of_beds(2), 1, [0, 1], outlooks).map(stop => stop.water_after) == [15, 30]
}
