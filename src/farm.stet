// The grower's description of her farm, which she keeps in farm.json.
import graph
import io
import json { Json }
import system

pub const max_beds = 200  // A reply that names this many still fits in one datagram.
pub const home_name: Name = "home"
const max_file_bytes = 4 << 20
const name_characters = ascii_set_where(c => c is 'a'..='z' | 'A'..='Z' | '0'..='9' | '-' | '_')

pub type Fahrenheit = Decimal(2)

// The range refuses most limits that were written in Celsius, or with the point misplaced.
pub type Limit = Fahrenheit where 5 <= it <= 50

// A name is one word of a reply, and the name of a folder.
pub type Name = Text where is_name(it), "must be 1 to 32 letters, digits, dashes or underscores"

pub fn is_name(text: Str) -> Bool {
  1 <= text.size <= 32 and text.bytes.all(byte => name_characters.has(byte))
}

const max_minutes = 600
type RoadMinutes = Int where 0 <= it <= max_minutes
pub type PumpMinutes = Int where 1 <= it <= max_minutes
pub type DriveMinutes = Int where 0 <= it <= max_beds * max_minutes

// `pump_minutes` is the time from arriving at the bed until its sprinklers are running.
pub data Bed { name: Name, limit: Limit, pump_minutes: PumpMinutes }

pub const max_stale_minutes = 60
pub type StaleMinutes = Int where 1 <= it <= max_stale_minutes
pub type LookAheadMinutes = Int where 1 <= it <= 24 * 60
pub type HourlyFall = Fahrenheit where 0.1 <= it <= 20
pub type TrustMinutes = Int where 1 <= it <= 240
pub type SettleMinutes = Int where 1 <= it <= 60

// How far the grower trusts her loggers, what's projected from them, and the water on a marked bed.
pub data Caution {
  stale_minutes: StaleMinutes = 20,
  // A steady bed starts to cool again as soon as the wind drops or the sky clears.
  min_fall_per_hour: HourlyFall = 1,
  // The longest wait that a reply gives. A bed is safe only if it can be left this long.
  look_ahead_minutes: LookAheadMinutes = 8 * 60,
  // Pumps fail and heads clog, so a mark only lasts this long.
  trust_minutes: TrustMinutes = 60,
  // A bed that's at its limit this long after its mark shows that the water isn't working.
  settle_minutes: SettleMinutes = 15,
}

// A place is a bed's position in `beds`, or `home()`. `drives[place][bed]` is by the quickest
// roads. `round` has the positions of some of the beds, in the order that she drives them.
pub data Farm {
  beds: List<Bed>,
  drives: List<List<DriveMinutes>>,
  round: List<Size>,
  caution: Caution,
}
  where beds.size <= max_beds,
    drives.size == beds.size + 1,
    drives.all(row => row.size == beds.size)

pub fn Farm.home(self) -> Size { @beds.size }

// A request named a bed or a place that the farm lacks.
pub data NoSuchBed { name: Name }

pub NoSuchBed is Shown {
  fn text(self) -> LogLine { "no bed named {system.unquoted_line(@name)}" }
}

pub fn Farm.require_bed(self, name: Name) {
  claim succeeds == @beds.any(bed => bed.name == name)

  if not @beds.any(bed => bed.name == name) { fail NoSuchBed { name } }
}

pub fn Farm.place(self, name: Name) -> Size {
  claim succeeds == (name == "home" or @beds.any(bed => bed.name == name))
  claim if succeeds {
    if name == "home" {
      result == @home()
    } else {
      result < @beds.size and @beds[result].name == name
    }
  }

  find_place(@beds, name) else fail NoSuchBed { name }
}

data BedEntry { name: Name, stage: Text, pump_minutes: PumpMinutes }

// A road can be driven both ways.
data Road { from: Name, to: Name, minutes: RoadMinutes }

data FarmFile is Json {
  stages: Map<Text, Limit>,
  beds: List<BedEntry>,
  roads: List<Road>,
  round: List<Name> = [],
  caution: Caution = Caution {},
}

pub data InvalidFarm { reason: Text }

pub InvalidFarm is Shown {
  fn text(self) -> LogLine { "farm.json: {system.unquoted_line(@reason)}" }
}

pub fn load(folder: Path) -> Farm {
  bytes = io.read("{folder}/farm.json", max_file_bytes) catch e {
    fail InvalidFarm { reason: "{e.reason}" }
  }

  parse(bytes)
}

pub fn parse(bytes: [u8]) -> Farm {
  file = json.decode_strict<FarmFile>(bytes) catch e { fail InvalidFarm { reason: "{e}" } }
  beds = file.checked_beds()
  round = checked_round(beds, file.round)
  Farm { beds, drives: quickest_drives(beds, file.roads), round, caution: file.caution }
}

fn FarmFile.checked_beds(self) -> List<Bed> {
  if not (1 <= @beds.size <= max_beds) {
    fail InvalidFarm { reason: "there must be 1 to {max_beds} beds" }
  }

  // Some disks ignore case, and would give "North" and "north" the same logger files.
  var taken = Set.of([Text(home_name)]), beds = List<Bed>()
  for BedEntry { name, stage, pump_minutes } in @beds {
    if not taken.add(name.lower_ascii()) { fail InvalidFarm { reason: "the name {name} is taken" } }
    limit = @stages.get(stage) else fail InvalidFarm { reason: "{name}'s stage isn't in stages" }
    beds.push(Bed { name, limit, pump_minutes })
  }

  beds
}

fn checked_round(beds: [Bed], names: [Name]) -> List<Size> {
  claim succeeds
    == (names.all_distinct(name => name) and names.all(name => beds.any(bed => bed.name == name)))
  claim if succeeds {
    result.size == names.size
      and every at, bed in result { bed < beds.size and beds[bed].name == names[at] }
  }

  var round = List<Size>()
  for name in names {
    position = beds.find_where(bed => bed.name == name)
      else fail InvalidFarm { reason: "the round names {name}, which isn't a bed" }
    if round.has(position) { fail InvalidFarm { reason: "the round names {name} twice" } }
    round.push(position)
  }

  round
}

fn find_place(beds: [Bed], name: Str) -> Size? {
  if name == home_name { beds.size } else { beds.find_where(bed => bed.name == name) }
}

fn place_named(beds: [Bed], name: Str) -> Size {
  find_place(beds, name)
    else fail InvalidFarm { reason: "a road leads to {name}, which isn't a bed" }
}

fn quickest_drives(beds: [Bed], roads: [Road]) -> List<List<DriveMinutes>> {
  ends = roads.map(road => (Int(place_named(beds, road.from)), Int(place_named(beds, road.to))))
  network = graph.Network.undirected(beds.size + 1, ends) else panic("each road joins two places")
  minutes = roads.map(road => u32(road.minutes))

  from_home = network.shortest_paths([beds.size], minutes)
  for at, bed in beds {
    if from_home.cost(at) is none {
      fail InvalidFarm { reason: "no roads lead from home to {bed.name}" }
    }
  }

  List.filled_by(beds.size + 1, place => {
    times_from(place, network, ends, minutes)[..beds.size].map(time => DriveMinutes(time))
  })
}

// Whether `network` has these roads, each in both directions, and no others.
spec fn has_roads(network: graph.Network, ends: [(Int, Int)]) -> Bool {
  network.edge_count == ends.size
    and network.has_only_edges(ends, true)
    and every road, (a, b) in ends {
      network.has_numbered_edge(a, b, road) and network.has_numbered_edge(b, a, road)
    }
}

// The minutes from `start` to each place. All of them have to be joined to it.
fn times_from(
  start: Size,
  network: graph.Network,
  ends: [(Int, Int)],
  minutes: [u32],
) -> List<Int> {
  require start < network.graph.node_count
  proved require has_roads(network, ends)
  claim result.size == network.graph.node_count and result[start] == 0

  // No road is a shortcut, in either direction.
  claim every road, (a, b) in ends {
    result[b] <= result[a] + minutes[road] and result[a] <= result[b] + minutes[road]
  }

  // No time is made up: each is that of a place one road away, plus that road's.
  claim every place, time in result {
    place == start or any road, (a, b) in ends {
      (b == place and time == result[a] + minutes[road])
        or (a == place and time == result[b] + minutes[road])
    }
  }

  paths = network.shortest_paths([start], minutes)
  List.filled_by(network.graph.node_count, place => {
    paths.cost(place) else panic("all are joined to home")
  })
}
