// Asks the built server about the largest farm that it allows, over a real socket: 200 beds with
// the longest names, a road between every two, and loggers that have written each second for 3
// hours.
import io
import json
import tasks
import time
import ./built_server { connect, key, receive, send }

const bed_count = 200

fn name(bed: Int) -> Text { "bed{bed.zero_pad(29)}" }

fn road(from: Str, to: Str) -> Text { "\{\"from\": \"{from}\", \"to\": \"{to}\", \"minutes\": 2}" }

// The farm has the beds from `first` up to `end`.
fn write_farm(first: Int = 0, end: Int = bed_count, round: [Text] = []) {
  var beds = List<Text>(), roads = List<Text>()
  for bed in first..end {
    beds.push("\{\"name\": \"{name(bed)}\", \"stage\": \"bloom\", \"pump_minutes\": 8}")
    roads.push(road("home", name(bed)))
    for other in first..bed { roads.push(road(name(other), name(bed))) }
  }

  io.make_folders("bog")
  io.save(
    "bog/farm.json",
    """
      \{"stages": \{"bloom": 29.5}, "beds": [{beds.join(",")}], "roads": [{roads.join(",")}],
      "round": {json.encode(round)}}
      """,
  )
}

// Each bed is steady until a warm last line. Its low has 1,029 minutes left at the minimum fall of
// one degree an hour.
fn write_logs() {
  now = Clock.now()
  var log: Text = "time,temp_f\n"
  for age in reverse 0..3 * 3600 { log.add("{time.format(now - 1s * age)},46.65\n") }
  log.add("{time.format(now)},100.25\n")
  for bed in 0..bed_count {
    io.make_folders("bog/loggers/{name(bed)}")
    io.save("bog/loggers/{name(bed)}/tonight.csv", log, durable: false)
  }
}

fn ask(request: Str) -> Text {
  pager = connect()
  send(pager, request)
  receive(pager, 60s) else panic("there was no reply")
}

// Each stop takes 10 minutes, so the first 102 are in time.
fn check_verdict(reply: Str, order: [Text]) {
  if not reply.contains("\nLATE 98\nUNKNOWN 0\n") { panic("it's wrong: {reply.first_bytes(200)}") }
  if reply.count(", now 100.25F, low 46.65F\n") != bed_count { panic("a stop lacks its low") }
  for at, bed in order {
    status = if at < 102 { "in time" } else { "LATE" }
    stop = "\nSTOP {at + 1} {bed} {status}, water in {10 * (at + 1)} min"
    if not reply.contains(stop) { panic("the reply lacks {stop}") }
  }
}

// Marks each bed five times, which fills the list of remembered ONs. The farm has just that bed
// meanwhile, so that these requests are quick.
fn mark_every_bed() {
  for bed in 0..bed_count {
    write_farm(bed, bed + 1)
    for tag in 0..5 { _ = ask("ON {tag.zero_pad(32)} {key} {name(bed)}") }
  }

  write_farm()
}

// A bed that isn't watered is safe, since it's alone on the route.
fn check_watered(reply: Str, count: Int) {
  if reply.count("\nWATERED ") != count or reply.count(", now 100.25F, low 46.65F\n") != count {
    panic("{count} beds should be watered: {reply.first_bytes(200)}")
  }
}

fn main() {
  write_farm()
  write_logs()
  server = built_server.start()

  listed = List.filled_by(bed_count, bed => name(bed))
  asked = Clock.monotonic()
  check_verdict(ask("CHECK 1 {key}"), listed)
  Console.print("one request took {Clock.monotonic() - asked}")

  // Requests that come together mustn't use up each other's time for reading.
  for reply in tasks.map_index(8, _ => ask("CHECK 1 {key}")) { check_verdict(reply, listed) }

  write_farm(round: listed.reversed())
  reordered = Clock.monotonic()
  check_verdict(ask("CHECK 1 {key}"), listed.reversed())
  Console.print("with every bed in a round, one took {Clock.monotonic() - reordered}")

  mark_every_bed()
  marked = Clock.monotonic()
  check_watered(ask("ON last {key} {name(0)} {name(1)}"), bed_count)
  Console.print("with every bed watered, one took {Clock.monotonic() - marked}")
  check_watered(ask("OFF last {key} {name(0)} {name(1)}"), bed_count - 1)

  built_server.stop(server)
}
