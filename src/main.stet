// PAGER_KEYS=NAME:KEY frost --listen HOST:PORT --farm FOLDER
//
// A UDP server that tells a bedside pager which cranberry bed will reach its frost limit first, and
// how long the watcher can safely wait. It reads the files for each request, and only remembers
// which beds have their water on.

import cli
import io
import net
import serving
import tasks
import server/auth
import server/config
import ./farm
import ./marks
import ./pager_keys
import ./protocol { Request }
import ./requests { Marks, reply_to }

claim never uses Udp.reply except [answer]
claim never uses Marks.put except [requests.update_marks]
claim never uses requests.update_marks except [reply_to]

// Requests share one core, so several at once would use up each other's time for reading.
const max_requests_at_once = 1

// Files that haven't been read by then count as unreadable, so that the pager still gets a reply.
const max_reading_time = 5s

data Options is cli.Cli {
  listen: net.Address,  // where the pager sends its requests
  farm: cli.File,       // the folder that holds farm.json and loggers/
}

data Call { sender: net.Peer, request: Request }

// Only a request with a pager's key is answered. A sender's address can be forged, and a reply is
// much larger than a request, so a stranger could otherwise have the server flood someone else.
fn next_call(socket: net.Socket, keys: config.Tokens) -> tasks.Next<Call> {
  claim if result is :ok(call) {
    any auth.verify_token_text(text, known) returned pager {
      text == call.request.key and identical(known, keys) and pager is not none
    }
  }

  // The pool pauses after `:not_yet`. If strays caused that, they'd soon fill the socket's buffer.
  claim if result is :not_yet { last Udp.receive returned :refused | :timed_out }

  loop {
    var datagram = List<u8>()
    match Udp.receive(socket, edit datagram, protocol.max_request_bytes) {
      :ok(_, sender) => {
        request = protocol.parse_request(datagram) else continue
        if auth.verify_token_text(request.key, keys) is none { continue }
        return :ok(Call { sender, request })
      }
      :refused | :timed_out => return :not_yet
      :closed | :canceled | :malformed => return :done
    }
  }
}

fn answer(socket: net.Socket, call: Call, folder: Path) {
  claim before Udp.reply(_, _, sent) {
    any reply_to(request, _) returned text { request == call.request and text.bytes == sent }
  }

  reply = tasks.limit_waits(max_reading_time, () => reply_to(call.request, folder))
  if Udp.reply(socket, call.sender, reply) is not :sent { Log.line("a reply couldn't be sent") }
}

// Returns true if it was canceled, and false if the socket failed.
fn serve(socket: net.Socket, keys: config.Tokens, folder: Path) -> Bool {
  with Marks = marks.Book() {
    tasks.workers<Call>(
      max_tasks: max_requests_at_once,
      limits: tasks.request_limits,
      () => next_call(socket, keys),
      call => answer(socket, call, folder),
    )
  }

  tasks.is_canceled()
}

// The exit code is 2 for a bad option, key or farm file, and 1 for any other failure.
fn main() -> u8 {
  options = cli.read<Options>("frost") catch e { return cli.report(e) }
  keys = pager_keys.from_env() catch e { return io.report(2, "frost: {e}") }
  folder = options.farm.path()

  // The grower should hear of a mistake now, and not in the night.
  _ = farm.load(folder) catch e { return io.report(2, "frost: {e}") }

  _serving = serving.begin()
  socket = net.listen_udp(options.listen.host, options.listen.port) catch e {
    return io.report(1, "frost: {e}")
  }

  Console.line("listening on {options.listen}")
  was_stopped =
    tasks.cancel_when(() => serve(socket, keys, folder), () => { _ = Signal.wait_for_term() })
  if was_stopped { 0 } else { io.report(1, "frost: the socket failed") }
}
