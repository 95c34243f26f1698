// PAGER_KEYS=NAME:KEY frost --listen HOST:PORT --farm FOLDER
//
// A UDP server that tells a bedside pager which cranberry bed will reach its frost limit first, and
// how long the watcher can safely wait. It reads the files for each request, and only remembers
// which beds have their water on.

import cli
import cores
import io
import net
import serving
import tasks
import server/auth
import server/config
import ./farm { Farm, InvalidFarm }
import ./history { Findings }
import ./logger
import ./marks
import ./pager_keys
import ./protocol { Request }
import ./verdict

claim never uses Udp.reply except [answer]
claim never uses Marks.put except [update_marks]
claim never uses update_marks except [reply_to]

shared port Marks = marks.Book { put, end, prune_and_get_minutes }

// Requests share one core, so several at once would use up each other's time for reading.
const max_requests_at_once = 1

// Files that haven't been read by then count as unreadable, so that the pager still gets a reply.
const max_reading_time = 5s

data Options is cli.Cli {
  listen: net.Address,  // where the pager sends its requests
  farm: cli.File,       // the folder that holds farm.json and loggers/
}

data Call { sender: net.Peer, request: Request }

// The files may be on a network disk that has hung, so they're read by other threads.
fn load_farm(folder: Path) -> Farm {
  cores.without_blocking(() => farm.load(folder)) catch cores.Interrupted(_) {
    fail InvalidFarm { reason: "it wasn't read in time" }
  }
}

// Returns the place where she is. If the bed and the place are both wrong, the bed is reported.
fn check_names(request: Request, bog: Farm) -> Size {
  if request.action is :on(bed) | :off(bed) { bog.require_bed(bed) }
  bog.place(request.place)
}

// Makes an ON's mark, and returns the minutes left on each bed's once those that have ended are
// gone.
fn update_marks(request: Request, bog: Farm, findings: [Findings], now: Moment) -> List<Size?> {
  claim before Marks.put(sighting, made) {
    request.action == :on(sighting.bed)
      and sighting.tag == request.tag
      and sighting.key == request.key
      and made.date == now
      and Marks.prune_and_get_minutes never called
  }

  claim if request.action is :on(_) { Marks.put called }
  claim last Marks.prune_and_get_minutes(_, caution, at) returned minutes
    and caution == bog.caution
    and at.date == now
    and minutes == result

  clocks = marks.BothClocks { date: now, steady: Clock.monotonic() }
  if request.action is :on(bed) {
    Marks.put(marks.Sighting { tag: request.tag, bed, key: request.key }, clocks)
  }

  frosts = List.filled_by(bog.beds.size, at => marks.BedFrost {
    bed: bog.beds[at].name,
    latest: findings[at].last_frost(bog.caution, now),
  })

  Marks.prune_and_get_minutes(frosts, bog.caution, clocks)
}

fn reply_to(request: Request, folder: Path) -> Text {
  // The reply is the text of what `judge` decided, at the time that it was judged, or it's an
  // alarm.
  claim (any protocol.verdict_reply(_, _, _, _) returned text { text == result })
    or any protocol.error_reply(_, _, _) returned text { text == result }
  claim before protocol.verdict_reply(tag, at, told_of, told) {
    tag == request.tag and any verdict.judge(judged, _, _, _, judged_at) returned decided {
      judged == told_of and judged_at == at and decided == told
    }
  }

  // The verdict goes by the marks as they are at its own time.
  claim before verdict.judge(_, _, _, given, judged_at) {
    any update_marks(asked, _, _, at) returned minutes {
      asked == request and at == judged_at and minutes == given
    }
  }

  // After an ERROR, an ON has changed nothing, but an OFF has still ended its mark.
  claim if protocol.error_reply called { update_marks never called }
  claim if request.action is :off(bed) { Marks.end(bed) called }
  claim before Marks.end(ended) { request.action == :off(ended) }

  // The water is off, whatever else is wrong.
  if request.action is :off(bed) { Marks.end(bed) }

  bog = load_farm(folder) catch problem {
    Log.line("{problem}")
    return protocol.error_reply(request.tag, Clock.now(), "{problem}")
  }

  start = check_names(request, bog) catch problem {
    return protocol.error_reply(request.tag, Clock.now(), "{problem}")
  }

  // All the beds are read at once, since any that waited its turn could be held up by ones that
  // hang.
  findings = tasks.map(bog.beds, bed => logger.findings_for(folder, bed))

  // The clock is read last, so that a slow disk can't make readings look fresher than they are.
  now = Clock.now()
  minutes_on_marks = update_marks(request, bog, findings, now)
  decided = verdict.judge(bog, start, findings, minutes_on_marks, now)
  protocol.verdict_reply(request.tag, now, bog, decided)
}

// Only a request with a pager's key is answered. A sender's address can be forged, and a reply is
// much larger than a request, so a stranger could otherwise have the server flood someone else.
fn next_call(socket: net.Socket, keys: config.Tokens) -> tasks.Next<Call> {
  claim if result is :ok(call) {
    any auth.verify_token_text(text, known) returned pager {
      text == call.request.key and identical(known, keys) and pager is not none
    }
  }

  // The pool pauses after `:not_yet`. If strays caused that, they'd soon fill the socket's buffer.
  claim if result is :not_yet { last Udp.receive returned :refused | :timed_out }

  loop {
    var datagram = List<u8>()
    match Udp.receive(socket, edit datagram, protocol.max_request_bytes) {
      :ok(_, sender) => {
        request = protocol.parse_request(datagram) else continue
        if auth.verify_token_text(request.key, keys) is none { continue }
        return :ok(Call { sender, request })
      }
      :refused | :timed_out => return :not_yet
      :closed | :canceled | :malformed => return :done
    }
  }
}

fn answer(socket: net.Socket, call: Call, folder: Path) {
  claim before Udp.reply(_, _, sent) {
    any reply_to(request, _) returned text { request == call.request and text.bytes == sent }
  }

  reply = tasks.limit_waits(max_reading_time, () => reply_to(call.request, folder))
  if Udp.reply(socket, call.sender, reply) is not :sent { Log.line("a reply couldn't be sent") }
}

// Returns true if it was canceled, and false if the socket failed.
fn serve(socket: net.Socket, keys: config.Tokens, folder: Path) -> Bool {
  with Marks = marks.Book() {
    tasks.workers<Call>(
      max_tasks: max_requests_at_once,
      limits: tasks.request_limits,
      () => next_call(socket, keys),
      call => answer(socket, call, folder),
    )
  }

  tasks.is_canceled()
}

// The exit code is 2 for a bad option, key or farm file, and 1 for any other failure.
fn main() -> u8 {
  options = cli.read<Options>("frost") catch e { return cli.report(e) }
  keys = pager_keys.from_env() catch e { return io.report(2, "frost: {e}") }
  folder = options.farm.path()

  // The grower should hear of a mistake now, and not in the night.
  _ = farm.load(folder) catch e { return io.report(2, "frost: {e}") }

  _serving = serving.begin()
  socket = net.listen_udp(options.listen.host, options.listen.port) catch e {
    return io.report(1, "frost: {e}")
  }

  Console.line("listening on {options.listen}")
  was_stopped =
    tasks.cancel_when(() => serve(socket, keys, folder), () => { _ = Signal.wait_for_term() })
  if was_stopped { 0 } else { io.report(1, "frost: the socket failed") }
}
