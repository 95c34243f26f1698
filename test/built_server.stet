// What the scripts need to run the built server, and to talk to it over a real socket.
//
// Each script is run in an empty folder, with the program's path in PROGRAM and a free port in
// PORT.
import exec
import net
import settings
import tasks

pub const key: Literal = "5f1c9a7e03b84d62a1e7c4f09b3d8e25"

// Starts the server on the farm in bog/, and returns once it's listening.
pub fn start() -> exec.Child {
  program = Env.get("PROGRAM") else panic("PROGRAM isn't set")
  command = exec.any_program(program, ["--listen", "127.0.0.1:{server_port()}", "--farm", "bog"])
  keys = exec.EnvVar { name: "PAGER_KEYS", value: "bedside:{key}" }
  options = exec.Start { output: :pipe, error: :inherit, settings: [keys] }
  :started(server) = exec.start(command, options) else panic("the server didn't start")
  if Exec.stream(server, :output)?.next() is none { panic("the server didn't start") }
  server
}

pub fn stop(server: exec.Child) {
  if exec.stop(server, :term, 10s) is not :exited(0) { panic("the server didn't stop cleanly") }
}

pub fn connect() -> net.Socket {
  :ok(socket) = Udp.connect("127.0.0.1", server_port()) else panic("there's no socket")
  socket
}

pub fn send(socket: net.Socket, datagram: Str) {
  if Udp.write(socket, datagram) is not :sent { panic("a datagram wasn't sent") }
}

pub fn receive(socket: net.Socket, limit: Duration) -> Text? {
  var reply = List<u8>()
  :ok(_, _) =
    tasks.limit_waits(limit, () => Udp.receive(socket, edit reply, 65_507)) else return none
  reply.utf8_lossy()
}

fn server_port() -> net.Port { settings.port("PORT") else panic("PORT isn't set") }
