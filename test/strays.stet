// Sends the built server stray datagrams over a real socket, and checks that the pager is still
// answered.
//
// It's run in an empty folder, with the program's path in PROGRAM and a free port in PORT.
import exec
import io
import net
import settings
import tasks
import time

const key: Literal = "5f1c9a7e03b84d62a1e7c4f09b3d8e25"

// North is freezing.
fn write_farm() {
  io.make_folders("bog/loggers/north")
  io.save(
    "bog/farm.json",
    """
      \{"stages": \{"bloom": 29.5}, "beds": [\{"name": "north", "stage": "bloom", "pump_minutes": 5}],
      "roads": [\{"from": "home", "to": "north", "minutes": 10}]}
      """,
  )

  now = Clock.now()
  io.save("bog/loggers/north/tonight.csv", "{time.format(now - 30m)},30\n{time.format(now)},27\n")
}

fn connect(port: net.Port) -> net.Socket {
  :ok(socket) = Udp.connect("127.0.0.1", port) else panic("there's no socket")
  socket
}

fn send(socket: net.Socket, datagram: Str) {
  if Udp.write(socket, datagram) is not :sent { panic("a datagram wasn't sent") }
}

fn receive(socket: net.Socket, limit: Duration) -> Text? {
  var reply = List<u8>()
  :ok(_, _) =
    tasks.limit_waits(limit, () => Udp.receive(socket, edit reply, 65_507)) else return none
  reply.utf8_lossy()
}

// Sends at random intervals for five seconds.
fn flood(socket: net.Socket, stray: Str, per_second: Int) {
  began = Clock.monotonic()
  var next = began
  while next < began + 5s {
    send(socket, stray)
    next += 1us * Random.below(2_000_000 / per_second)
    if next > Clock.monotonic() { _ = tasks.sleep(next - Clock.monotonic()) }
  }
}

fn end_mark_and_check(pager: net.Socket) {
  _ = tasks.sleep(2s)
  send(pager, "OFF 0 {key} north")
  for tag in 1..=100 {
    _ = tasks.sleep(25ms)
    send(pager, "CHECK {tag} {key}")
  }
}

fn expect_alarms(pager: net.Socket) {
  for tag in 0..=100 {
    reply = receive(pager, 10s) else panic("request {tag} wasn't answered")
    if not reply.starts_with("VERDICT {tag} ") { panic("request {tag} was lost or overtaken") }
    if not reply.contains("\nLEAVE now\nFIRST north in 0 min\nLATE 1\n") {
      panic("it's wrong: {reply}")
    }
  }
}

fn main() {
  program = Env.get("PROGRAM") else panic("PROGRAM isn't set")
  port = settings.port("PORT") else panic("PORT isn't set")
  write_farm()

  command = exec.any_program(program, ["--listen", "127.0.0.1:{port}", "--farm", "bog"])
  keys = exec.EnvVar { name: "PAGER_KEYS", value: "bedside:{key}" }
  start = exec.Start { output: :pipe, error: :inherit, settings: [keys] }
  :started(server) = exec.start(command, start) else panic("the server didn't start")
  if Exec.stream(server, :output)?.next() is none { panic("the server didn't start") }

  pager = connect(port)
  stranger = connect(port)
  floods: List<(Str, Int)> = [("x", 3000), ("CHECK t wrongkey", 3000), ("CHECK t wrongkey", 10_000)]
  for tag, (stray, per_second) in floods {
    send(pager, "ON {tag} {key} north")
    marked = receive(pager, 10s) else panic("the ON wasn't answered")
    if not marked.contains("\nWATERED north,") { panic("north isn't watered: {marked}") }

    _ = tasks.all(
      () => flood(stranger, stray, per_second),
      () => end_mark_and_check(pager),
      () => expect_alarms(pager),
    )
  }

  for _ in 0..2000 { send(stranger, "x") }
  send(pager, "CHECK last {key}")
  if receive(pager, 500ms) is none { panic("a request waited behind the burst") }
  if receive(stranger, 100ms) is not none { panic("a stray was answered") }
  if exec.stop(server, :term, 10s) is not :exited(0) { panic("the server didn't stop cleanly") }
}
