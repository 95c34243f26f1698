// Compares the whole server with the plain model in nights.tests, on generated nights.
import server/scenarios { write_file }
import ./harness { key, send, set_clock, verdict_at, with_server, write_farm }
import ../nights { BedNight, freezing }

with scenarios

// `place` is the bed where she is, if she isn't at home.
fn check_night(beds: [BedNight], place: Int?, round: [Int] = [], look_ahead: Int = 480) {
  with_server(nights.farm_file(beds, look_ahead), () => {
    marked = List.filled_by(beds.size, at => at).filter_map(at => (-(try beds[at].marked_ago), at))
    for (minute, at) in marked.sorted() {
      set_clock(1m * minute)
      expect send("ON 1 {key} bed{at}").starts_with("VERDICT")
    }

    for at, bed in beds {
      write_file("bog/loggers/bed{at}/tonight.csv", bed.log_file())
    }

    last_words: Text = if place is some(at) { " bed{at}" } else { "" }
    plain = verdict_at(0m, last_words)
    nights.check_reply(beds, place, look_ahead, plain.lines())

    write_farm(nights.farm_file(beds, look_ahead).with_round(nights.round_json(round)))
    expect verdict_at(0m, last_words)
      == nights.reply_with_round(beds, place, look_ahead, round, plain.lines())
  })
}

test "on any night, every number in the reply is the model's" (
  first: BedNight,
  others: [BedNight],
) {
  beds = [first] + others.first_items(3)
  check_night(beds.map(bed => BedNight { ..bed, marked_ago: none }), none)
}

test "with any marks and from any place, every number in the reply is the model's" (
  first: BedNight,
  others: [BedNight],
  place: u8?,
) {
  beds = [first] + others.first_items(3)
  check_night(beds, place.map(at => Int(at) % beds.size))
}

test "with any round, every number in the reply is the model's" (
  first: [BedNight; 3],
  others: [BedNight],
  place: u8?,
  picks: [u8],
) {
  var beds: List<BedNight> = first + others.first_items(2), round = List<Int>()
  for pick in picks { round.push_unique(Int(pick) % beds.size) }
  if each(false, true) { beds = beds.map(bed => BedNight { ..bed, marked_ago: none }) }
  check_night(beds, place.map(at => Int(at) % beds.size), round)
}

// A steady bed has six minutes for each tenth of a degree above its limit.
type Margin = Int where 4 <= it <= 15
type Trip = Int where 1 <= it <= 6
type ShortLookAhead = Int where 1 <= it <= 30
data CloseBed { road: Trip, pump: Trip, margin: Margin, turn: u8? }

// The beds are close together in place and time, so a round often leaves no time for a safe one.
test "with a short look-ahead, the beds that become stops are the model's" (
  close: [CloseBed; 6],
  look_ahead: ShortLookAhead,
  marked_ago: nights.MarkAge?,
) {
  var beds: List<BedNight> = close[..].map(bed => BedNight {
    ..freezing,
    road: bed.road,
    pump: bed.pump,
    margin: bed.margin,
  })

  beds[0].marked_ago = marked_ago
  turns = List.filled_by(close.size, at => at).filter_map(at => (try close[at].turn, -at))
  check_night(beds, none, turns.sorted().map(turn => -turn.1), look_ahead)
}
