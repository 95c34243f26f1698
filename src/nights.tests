// Generated nights, and a plain model of what the pager should be told about them. The model is
// written from README.md, and calls none of the server's code.
import ./farm_files { FarmText }

type Minutes = Int where 1 <= it <= 40
type Age = Int where 0 <= it <= 22
type Span = Int where 10 <= it <= 60
type Gap = Int where 0 <= it <= 60
type Dip = Int where -30 <= it <= 30
type Tenths = Int where -10 <= it <= 150
pub type MarkAge = Int where 0 <= it <= 62
type Degrees = Int where 20 <= it <= 30

// The beds lie along one road. A bed's newest reading is `margin` tenths of a degree above its
// limit, having fallen by `fall` in `span` minutes. Another came `gap` minutes before the newest,
// and was colder than it by `dip`. Its last ON was `marked_ago` minutes before the pager asks.
pub data BedNight {
  road: Minutes,
  pump: Minutes,
  limit: Degrees,
  margin: Tenths,
  fall: Tenths,
  span: Span,
  gap: Gap,
  dip: Dip,
  age: Age,
  has_stray_line: Bool,
  marked_ago: MarkAge?,
}

// A bed that's steady at its limit.
pub const freezing = BedNight {
  road: 5,
  pump: 5,
  limit: 29,
  margin: 0,
  fall: 0,
  span: 30,
  gap: 0,
  dip: 0,
  age: 5,
  has_stray_line: false,
  marked_ago: none,
}

pub fn farm_file(beds: [BedNight], look_ahead: Int = 480) -> FarmText {
  var stages = List<Text>(), entries = List<Text>(), roads = List<Text>()
  for at, bed in beds {
    from: Text = if at == 0 { "home" } else { "bed{at - 1}" }
    stages.push("\"stage{at}\": {bed.limit}")
    entries.push("\{\"name\": \"bed{at}\", \"stage\": \"stage{at}\", \"pump_minutes\": {bed.pump}}")
    roads.push("\{\"from\": \"{from}\", \"to\": \"bed{at}\", \"minutes\": {bed.road}}")
  }

  json = """
    \{"stages": \{{stages.join(",")}}, "beds": [{entries.join(",")}], "roads": [{roads.join(",")}],
    "caution": \{"look_ahead_minutes": {look_ahead}}}
    """
  FarmText { json }
}

pub fn round_json(round: [Int]) -> Text {
  names = round.map(at => "\"bed{at}\"").join(",")
  "[{names}]"
}

// The pager asks at 10:00, and this is the time that many minutes later.
fn clock(minutes: Int) -> Text {
  of_day = 10 * 60 + minutes
  "2027-03-01T{(of_day / 60).zero_pad(2)}:{(of_day % 60).zero_pad(2)}:00Z"
}

fn BedNight.degrees(self, tenths_above_limit: Int) -> Text {
  tenths = 10 * @limit + tenths_above_limit
  "{tenths / 10}.{tenths % 10}".trim_suffix(".0")
}

// How many minutes before the newest each earlier reading came, and its tenths above the limit.
fn BedNight.earlier(self) -> List<(Int, Int)> {
  readings: List<(Int, Int)> = [(@span, @margin + @fall), (@gap, @margin - @dip)]
  readings.sorted_by(((before, _)) => -before)
}

pub fn BedNight.log_file(self) -> Text {
  lines = @earlier().map(((before, tenths)) => "{clock(-@age - before)},{@degrees(tenths)}\n")
  stray = if @has_stray_line { "1970-01-01T00:00:00Z,70\n" } else { "" }
  "{lines.join("")}{stray}{clock(-@age)},{@degrees(@margin)}\n"
}

fn BedNight.low(self) -> Int {
  var low = Int(@margin)
  for (before, tenths) in @earlier() {
    if @age + before <= 20 { low = min(low, tenths) }
  }

  low
}

fn BedNight.doubt(self) -> Str? {
  if @age > 20 { return "stale readings" }
  if @low() > 0 and @span < 30 and @gap < 30 { "too few readings" } else { none }
}

// Lets the bed cool a minute at a time, by at least a degree an hour. It's none if it's unknown.
fn BedNight.minutes_left(self) -> Int? {
  if @doubt() is not none { return none }
  var left = 0
  loop {
    cooling = @age + left + 1
    if 10 * cooling > @low() * 60 { return left }
    for (before, tenths) in @earlier() {
      if before >= 10 and (tenths - @margin) * cooling > @low() * before { return left }
    }

    left += 1
  }
}

// The minutes left on the bed's mark, unless it has none or that has ended.
fn BedNight.mark(self) -> Int? {
  ago = try @marked_ago
  for (before, tenths) in @earlier() + [(0, Int(@margin))] {
    if tenths <= 0 and @age + before <= 20 and ago - (@age + before) >= 15 { return none }
  }

  if ago < 60 { 60 - ago } else { none }
}

// Drives to the beds in this order, from home if `place` is none, and returns the minutes until
// each one's water is on.
fn drive(beds: [BedNight], place: Int?, order: [Int]) -> List<Int> {
  var minutes = 0
  var position = beds[..(place else -1) + 1].sum(bed => Int(bed.road))
  var waters = List<Int>()
  for at in order {
    destination = beds[..at + 1].sum(bed => Int(bed.road))
    minutes += (destination - position).abs() + beds[at].pump
    position = destination
    waters.push(minutes)
  }

  waters
}

fn bed_number(name: Str) -> Int {
  name.trim_prefix("bed").to_int() else panic("{name} isn't a bed")
}

// Returns the beds that a reply gives as stops, and those that it calls safe.
fn beds_in(lines: [Str]) -> (List<Int>, List<Int>) {
  stops = lines.filter(line => line.starts_with("STOP "))
  safe_words =
    lines.filter(line => line.starts_with("SAFE ")).flat_map(line => line.words().list()[1..])
  (stops.map(line => bed_number(line.words().list()[2])), safe_words.map(word => bed_number(word)))
}

fn spare_minutes(beds: [BedNight], place: Int?, order: [Int]) -> List<Int> {
  waters = drive(beds, place, order)
  List.filled_by(order.size, stop => (beds[order[stop]].minutes_left() else 0) - waters[stop])
}

// Checks each line after the first, for a farm with no round. The order of the beds is taken from
// the reply.
pub fn check_reply(beds: [BedNight], place: Int?, look_ahead: Int, lines: [Str]) {
  (route, safe) = beds_in(lines)
  order = route + safe
  expect order.sorted() == List.filled_by(beds.size, at => at).filter(at => beds[at].mark() is none)
  expect order.filter_map(at => (try beds[at].minutes_left(), beds[at].low(), at)).is_sorted()

  spares = spare_minutes(beds, place, order)
  expect route.size == (spares.find_last_where(spare => spare < look_ahead) else -1) + 1
  expect lines.join("\n") == reply_for(beds, place, look_ahead, route, safe)
}

// `plain` is the lines that she gets with no round.
pub fn reply_with_round(
  beds: [BedNight],
  place: Int?,
  look_ahead: Int,
  round: [Int],
  plain: [Str],
) -> Text {
  (plain_route, plain_safe) = beds_in(plain)
  var stops = plain_route, safe = plain_safe
  loop {
    route = round.filter(at => stops.has(at)) + stops.filter(at => not round.has(at))
    wait = wait_for(beds, place, look_ahead, route)
    spares = spare_minutes(beds, place, route + safe)[route.size..]
    last_late = spares.find_last_where(spare => spare < wait)
      else return reply_for(beds, place, look_ahead, route, safe)
    for _ in 0..=last_late { stops.push(safe.remove(0)) }
  }
}

// Each watered bed, and the minutes until she should look at it again.
fn watered_beds(beds: [BedNight], place: Int?) -> List<(Int, Int)> {
  List.filled_by(beds.size, at => at).filter_map(at => {
    (at, max(try beds[at].mark(), spare_minutes(beds, place, [at])[0]))
  })
}

fn wait_for(beds: [BedNight], place: Int?, look_ahead: Int, route: [Int]) -> Int {
  allowed = spare_minutes(beds, place, route) + watered_beds(beds, place).map(one => one.1)
  (allowed.min() else look_ahead).clamp(0, look_ahead)
}

fn reply_for(beds: [BedNight], place: Int?, look_ahead: Int, route: [Int], safe: [Int]) -> Text {
  watered = watered_beds(beds, place)
  order = route + safe
  waters = drive(beds, place, order)
  spares = spare_minutes(beds, place, order)
  wait = wait_for(beds, place, look_ahead, route)

  var expected = List<Text>()
  expected.push(match wait {
    0 => "LEAVE now"
    _ if route.is_empty() and watered.is_empty() => "SLEEP {wait} min until {clock(wait)}"
    else => "LEAVE in {wait} min at {clock(wait)}"
  })

  projected = order.filter_map(at => (try beds[at].minutes_left(), beds[at].low(), at))
  if projected.min() is some((left, _, at)) { expected.push("FIRST bed{at} in {left} min") }

  unknown = order.count(at => beds[at].minutes_left() is none)
  expected.push("LATE {spares.count(spare => spare < wait) - unknown}")
  expected.push("UNKNOWN {unknown}")
  for stop, at in route {
    expected.push("STOP {stop + 1} bed{at} {beds[at].status(wait + waters[stop])}")
  }

  for (at, minutes) in watered {
    expected.push("WATERED bed{at}, look again in {minutes} min, {beds[at].ending()}")
  }

  if not safe.is_empty() { expected.push("SAFE {safe.map(at => "bed{at}").join(" ")}") }
  expected.join("\n")
}

fn BedNight.status(self, water: Int) -> Text {
  if @doubt() is some(doubt) { return "UNKNOWN, water in {water} min, {doubt}" }
  left = @minutes_left() else panic("it's in no doubt")
  word = if water > left { "LATE" } else { "in time" }
  "{word}, water in {water} min, limit {@limit}F in {left} min, {@ending()}"
}

fn BedNight.ending(self) -> Text {
  if @doubt() is some(doubt) { return doubt }
  low: Text = if @low() < @margin { ", low {@degrees(@low())}F" } else { "" }
  "now {@degrees(@margin)}F{low}"
}
