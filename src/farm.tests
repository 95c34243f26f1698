import ./farm_files { two_beds }

// Returns why the farm is refused once `from` is changed to `to`.
fn refusal(from: Str, to: Str) -> Text {
  _ = parse(two_beds.edited(from, to).json) catch e { return e.reason }
  "accepted"
}

test "each bed gets the limit of its growth stage" {
  expect parse(two_beds.json).beds.map(bed => "{bed.name} {bed.limit}")
    == ["north 29.50", "east 20.00"]
}

test "a stage has exactly one limit, in Fahrenheit" {
  expect refusal(`"stage": "bloom"`, `"stage": "hook"`) == "north's stage isn't in stages"
  expect refusal(`"white bud": 20`, `"white bud": 20, "bloom": 20`)
    .contains("line 2\": appears twice")
  expect refusal("29.5", each("-1.4", "2.95", "295")).contains("must be 5 to 50")
}

test "a bed's name is one word, and no other bed has it" {
  expect refusal("east", "North") == "the name North is taken"
  expect refusal("east", each("", "east end", "..", "a/b")).contains("must be 1 to 32 letters")
}

test "a farm has at least one bed" {
  expect parse(`{"stages": {}, "beds": [], "roads": []}`) fails InvalidFarm {
    reason: "there must be 1 to 200 beds",
  }
}

test "a misspelled field is refused" {
  expect refusal(`"beds"`, `"stale_minuets": 5, "beds"`)
    == "line 3: the name at column 3 isn't allowed here"
}

test "a setting that's left out has its default, and one that's out of range is refused" {
  bog = parse(two_beds.with_caution("stale_minutes", 5).json)
  expect bog.caution == Caution { stale_minutes: 5, min_fall_per_hour: 1 }
  expect refusal(`"beds"`, `"caution": {"stale_minutes": 61}, "beds"`).contains("must be 1 to 60")
  expect refusal(`"beds"`, `"caution": {"min_fall_per_hour": 0}, "beds"`).contains("must be 0.1")
}

test "a mark is trusted for 1 to 240 whole minutes, or else for 60" {
  expect parse(two_beds.json).caution.trust_minutes == 60
  for minutes in ["0", "1", "1.5", "240", "241"] {
    reason = refusal(`"beds"`, "\"caution\": \{\"trust_minutes\": {minutes}}, \"beds\"")
    expect (reason == "accepted") == (minutes is "1" | "240")
  }
}

test "water has 1 to 60 whole minutes to settle, or else 15" {
  expect parse(two_beds.json).caution.settle_minutes == 15
  for minutes in ["0", "1", "1.5", "60", "61"] {
    reason = refusal(`"beds"`, "\"caution\": \{\"settle_minutes\": {minutes}}, \"beds\"")
    expect (reason == "accepted") == (minutes is "1" | "60")
  }
}

test "a drive takes the quickest roads, in either direction and past other beds" {
  expect parse(two_beds.json).drives == [[0, 4], [4, 0], [10, 14]]

  shortcut = `"roads": [{"from": "home", "to": "east", "minutes": 3},`
  expect parse(two_beds.edited(`"roads": [`, shortcut).json).drives == [[0, 4], [4, 0], [7, 3]]
}

test "the roads reach every bed from home, and nothing else" {
  expect refusal(`"from": "east"`, `"from": "home"`) == "no roads lead from home to east"
  expect refusal(`"from": "east"`, `"from": "eats"`) == "a road leads to eats, which isn't a bed"
  expect refusal("east", "Home") == "the name Home is taken"
}

test "a pump's time has to be given, and no time is negative" {
  expect refusal(`, "pump_minutes": 5`, "").contains("pump_minutes")
  expect refusal(`"pump_minutes": 5`, `"pump_minutes": 0`).contains("must be 1 to 600")
  expect refusal(`"minutes": 4`, `"minutes": -4`).contains("must be 0 to 600")
}

fn round_refusal(round: Str) -> Text { refusal(`"beds"`, "\"round\": {round}, \"beds\"") }

test "a round keeps its order, and needn't name every bed, or any" {
  expect parse(two_beds.json).round == []
  expect parse(two_beds.with_round(`[]`).json) == parse(two_beds.json)
  expect parse(two_beds.with_round(`["east"]`).json).round == [1]
  expect parse(two_beds.with_round(`["east", "north"]`).json).round == [1, 0]
}

test "a round names only the farm's beds, and each just once" {
  expect round_refusal(`["north", "East"]`) == "the round names East, which isn't a bed"
  expect round_refusal(`["home"]`) == "the round names home, which isn't a bed"
  expect round_refusal(`["east", "north", "east"]`) == "the round names east twice"
}

test "a round that isn't a list of names is refused, in one line that says where" {
  for round in ["null", "3", `"east"`, `{}`, "[0]", "[null]", `[["east"]]`, `[""]`, `["a\nb"]`] {
    reason = round_refusal(round)
    expect reason.contains("round") and reason.lines().size == 1
  }
}

test "a farm file that's cut short anywhere is refused" {
  for size in 0..two_beds.json.size { expect parse(two_beds.json[..size]) fails InvalidFarm { .. } }
}

// Place 0 is home. Roads may repeat, loop back to their own start, or take no time.
type Place = Int where 0 <= it <= 4
type Trip = (Place, Place, RoadMinutes)

fn name_of(place: Int) -> Text {
  if place == 0 { "home" } else { "bed{place}" }
}

fn farm_with(bed_count: Int, roads: [Trip]) -> Text {
  json.encode(FarmFile {
    stages: Map.of_pairs([("bloom", Limit(29.5))]),
    beds: List.filled_by(bed_count, bed => BedEntry {
      name: Name(name_of(bed + 1)),
      stage: "bloom",
      pump_minutes: 5,
    }),
    roads: roads.map(((from, to, minutes)) => Road {
      from: Name(name_of(from)),
      to: Name(name_of(to)),
      minutes,
    }),
  })
}

// Tries every way that doesn't come back to a place that it has `seen`.
fn quickest_by_trying(from: Int, to: Int, roads: [Trip], seen: [Int] = []) -> Int? {
  if from == to { return 0 }
  var ways = List<Int>()
  for next in 0..=4 {
    if next == from or seen.has(next) { continue }
    joining = roads.filter(((a, b, _)) => (a, b) == (from, next) or (a, b) == (next, from))
    first = joining.map(road => road.2).min() else continue
    if quickest_by_trying(next, to, roads, seen + [from]) is some(rest) { ways.push(first + rest) }
  }

  ways.min()
}

test "every drive is the quickest of all the ways to go" (roads: [Trip]) {
  if [1, 2, 3, 4].any(bed => quickest_by_trying(0, bed, roads) is none) {
    expect parse(farm_with(4, roads)) fails InvalidFarm { .. }
    return
  }

  bog = parse(farm_with(4, roads))
  for from in 0..=4 {
    row = bog.drives[if from == 0 { bog.home() } else { from - 1 }]
    for bed, minutes in row {
      expect quickest_by_trying(from, bed + 1, roads) == Int(minutes)
    }
  }
}

test "the longest drive passes every bed on the slowest roads" {
  var roads = List<Road>(), beds = List<Bed>()
  for bed in 0..max_beds {
    beds.push(Bed { name: Name(name_of(bed + 1)), limit: 29.5, pump_minutes: 5 })
    roads.push(Road { from: Name(name_of(bed)), to: Name(name_of(bed + 1)), minutes: 600 })
  }

  expect quickest_drives(beds, roads)[max_beds][max_beds - 1] == 120_000
}
