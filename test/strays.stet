// Sends the built server stray datagrams over a real socket, and checks that the pager is still
// answered.
import io
import net
import tasks
import time
import ./built_server { connect, key, receive, send }

// North is freezing.
fn write_farm() {
  io.make_folders("bog/loggers/north")
  io.save(
    "bog/farm.json",
    """
      \{"stages": \{"bloom": 29.5}, "beds": [\{"name": "north", "stage": "bloom", "pump_minutes": 5}],
      "roads": [\{"from": "home", "to": "north", "minutes": 10}]}
      """,
  )

  now = Clock.now()
  io.save("bog/loggers/north/tonight.csv", "{time.format(now - 30m)},30\n{time.format(now)},27\n")
}

// Sends at random intervals for five seconds.
fn flood(socket: net.Socket, stray: Str, per_second: Int) {
  began = Clock.monotonic()
  var next = began
  while next < began + 5s {
    send(socket, stray)
    next += 1us * Random.below(2_000_000 / per_second)
    if next > Clock.monotonic() { _ = tasks.sleep(next - Clock.monotonic()) }
  }
}

fn end_mark_and_check(pager: net.Socket) {
  _ = tasks.sleep(2s)
  send(pager, "OFF 0 {key} north")
  for tag in 1..=100 {
    _ = tasks.sleep(25ms)
    send(pager, "CHECK {tag} {key}")
  }
}

fn expect_alarms(pager: net.Socket) {
  for tag in 0..=100 {
    reply = receive(pager, 10s) else panic("request {tag} wasn't answered")
    if not reply.starts_with("VERDICT {tag} ") { panic("request {tag} was lost or overtaken") }
    if not reply.contains("\nLEAVE now\nFIRST north in 0 min\nLATE 1\n") {
      panic("it's wrong: {reply}")
    }
  }
}

fn main() {
  write_farm()
  server = built_server.start()

  pager = connect()
  stranger = connect()
  floods: List<(Str, Int)> = [("x", 3000), ("CHECK t wrongkey", 3000), ("CHECK t wrongkey", 10_000)]
  for tag, (stray, per_second) in floods {
    send(pager, "ON {tag} {key} north")
    marked = receive(pager, 10s) else panic("the ON wasn't answered")
    if not marked.contains("\nWATERED north,") { panic("north isn't watered: {marked}") }

    _ = tasks.all(
      () => flood(stranger, stray, per_second),
      () => end_mark_and_check(pager),
      () => expect_alarms(pager),
    )
  }

  for _ in 0..2000 { send(stranger, "x") }
  send(pager, "CHECK last {key}")
  if receive(pager, 500ms) is none { panic("a request waited behind the burst") }
  if receive(stranger, 100ms) is not none { panic("a stray was answered") }
  built_server.stop(server)
}
