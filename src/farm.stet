// The grower's description of her farm, which she keeps in farm.json.
import io
import json { Json }
import system

pub const max_beds = 200  // A reply that names this many still fits in one datagram.
const max_file_bytes = 4 << 20
const name_characters = ascii_set_where(c => c is 'a'..='z' | 'A'..='Z' | '0'..='9' | '-' | '_')

pub type Fahrenheit = Decimal(2)

// The range refuses most limits that were written in Celsius, or with the point misplaced.
pub type Limit = Fahrenheit where 5 <= it <= 50

// A name is one word of a reply, and the name of a folder.
pub type Name = Text where is_name(it), "must be 1 to 32 letters, digits, dashes or underscores"

pub fn is_name(text: Str) -> Bool {
  1 <= text.size <= 32 and text.bytes.all(byte => name_characters.has(byte))
}

pub data Bed { name: Name, limit: Limit }

pub type StaleMinutes = Int where 1 <= it <= 60
pub type HourlyFall = Fahrenheit where 0.1 <= it <= 20

// How far the grower trusts her loggers.
pub data Caution {
  stale_minutes: StaleMinutes = 20,
  // A steady bed starts to cool again as soon as the wind drops or the sky clears.
  min_fall_per_hour: HourlyFall = 1,
}

pub data Farm { beds: List<Bed>, caution: Caution }

data BedEntry { name: Name, stage: Text }

data FarmFile is Json {
  stages: Map<Text, Limit>,
  beds: List<BedEntry>,
  caution: Caution = Caution {},
}

pub data InvalidFarm { reason: Text }

pub InvalidFarm is Shown {
  fn text(self) -> LogLine { "farm.json: {system.unquoted_line(@reason)}" }
}

pub fn load(folder: Path) -> Farm {
  bytes = io.read("{folder}/farm.json", max_file_bytes) catch e {
    fail InvalidFarm { reason: "{e.reason}" }
  }

  parse(bytes)
}

pub fn parse(bytes: [u8]) -> Farm {
  file = json.decode_strict<FarmFile>(bytes) catch e { fail InvalidFarm { reason: "{e}" } }
  Farm { beds: file.checked_beds(), caution: file.caution }
}

fn FarmFile.checked_beds(self) -> List<Bed> {
  if not (1 <= @beds.size <= max_beds) {
    fail InvalidFarm { reason: "there must be 1 to {max_beds} beds" }
  }

  // Some disks ignore case, and would give "North" and "north" the same logger files.
  var taken = Set<Text>(), beds = List<Bed>()
  for BedEntry { name, stage } in @beds {
    if not taken.add(name.lower_ascii()) { fail InvalidFarm { reason: "the name {name} is taken" } }
    limit = @stages.get(stage) else fail InvalidFarm { reason: "{name}'s stage isn't in stages" }
    beds.push(Bed { name, limit })
  }

  beds
}
