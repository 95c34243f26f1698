// The farm.json files that tests use. Start from one of these, and ask for each change by name.

pub data FarmText { json: Text }

const example_json: [u8] = embed "../example/farm.json"

// North and east are in bloom, with a limit of 29.5. Pond is at white bud, with a limit of 20.
pub const example_farm = FarmText { json: example_json.utf8_lossy() }

// The same farm with pond in bloom, so that every limit is 29.5.
pub const blooming_farm = example_farm.all_in_bloom()

// North is in bloom, and east is at white bud.
pub const two_beds = FarmText {
  json: """
    \{
      "stages": \{"white bud": 20, "bloom": 29.5},
      "beds": [
        \{"name": "north", "stage": "bloom", "pump_minutes": 5},
        \{"name": "east", "stage": "white bud", "pump_minutes": 8}
      ],
      "roads": [
        \{"from": "home", "to": "north", "minutes": 10},
        \{"from": "east", "to": "north", "minutes": 4}
      ]
    }
    """,
}

// These beds have a limit of 29.5, a 5-minute pump, and their own 5-minute road from home.
pub fn beds_near_home(names: [Str]) -> FarmText {
  beds = names.map(name => bed_entry(name)).join(",")
  roads = names.map(name => road_entry("home", name)).join(",")
  FarmText { json: "\{\"stages\": \{\"bloom\": 29.5}, \"beds\": [{beds}], \"roads\": [{roads}]}" }
}

pub fn FarmText.edited(self, from: Str, to: Str) -> FarmText {
  require @json.contains(from)

  FarmText { json: @json.replace(from, to) }
}

pub fn FarmText.all_in_bloom(self) -> FarmText {
  @edited(`"stage": "white bud"`, `"stage": "bloom"`)
}

// `round` is JSON, so that a test can give a bad one.
pub fn FarmText.with_round(self, round: Str) -> FarmText {
  @edited(`"beds"`, "\"round\": {round}, \"beds\"")
}

// Gives one of the settings in `caution` this value.
pub fn FarmText.with_caution(self, setting: Str, value: Int) -> FarmText {
  label = "\"{setting}\": "
  rest = @json.cut_text(label).1
    else return @edited(`"beds"`, "\"caution\": \{{label}{value}}, \"beds\"")
  old_value = rest[..rest.bytes.find_where(byte => not byte.is_digit()) else rest.size]
  @edited("{label}{old_value}", "{label}{value}")
}

// Lists another bed first. It's like those of `beds_near_home`, but its road is from `place`.
pub fn FarmText.with_bed(self, name: Str, place: Str) -> FarmText {
  @edited(`"beds": [`, "\"beds\": [{bed_entry(name)},")
    .edited(`"roads": [`, "\"roads\": [{road_entry(place, name)},")
}

fn bed_entry(name: Str) -> Text {
  "\{\"name\": \"{name}\", \"stage\": \"bloom\", \"pump_minutes\": 5}"
}

fn road_entry(from: Str, to: Str) -> Text {
  "\{\"from\": \"{from}\", \"to\": \"{to}\", \"minutes\": 5}"
}
