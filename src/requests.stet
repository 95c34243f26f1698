// Carries out a request that came with a pager's key.
import cores
import tasks
import ./farm { Farm, InvalidFarm }
import ./history { Findings }
import ./logger
import ./marks
import ./protocol { Request }
import ./verdict

pub shared port Marks = marks.Book { put, end, prune_and_get_minutes }

// Reads the farm's files, brings the marks up to date, and returns the text for the pager.
pub fn reply_to(request: Request, folder: Path) -> Text {
  // The reply is the text of what `judge` decided, at the time that it was judged, or it's an
  // alarm.
  claim (any protocol.verdict_reply(_, _, _, _) returned text { text == result })
    or any protocol.error_reply(_, _, _) returned text { text == result }
  claim before protocol.verdict_reply(tag, at, told_of, told) {
    tag == request.tag and any verdict.judge(judged, _, _, _, judged_at) returned decided {
      judged == told_of and judged_at == at and decided == told
    }
  }

  // The verdict goes by the marks as they are at its own time.
  claim before verdict.judge(_, _, _, given, judged_at) {
    any update_marks(asked, _, _, at) returned minutes {
      asked == request and at == judged_at and minutes == given
    }
  }

  // After an ERROR, an ON has changed nothing, but an OFF has still ended its mark.
  claim if protocol.error_reply called { update_marks never called }
  claim if request.action is :off(bed) { Marks.end(bed) called }
  claim before Marks.end(ended) { request.action == :off(ended) }

  // The water is off, whatever else is wrong.
  if request.action is :off(bed) { Marks.end(bed) }

  bog = load_farm(folder) catch problem {
    Log.line("{problem}")
    return protocol.error_reply(request.tag, Clock.now(), "{problem}")
  }

  start = check_names(request, bog) catch problem {
    return protocol.error_reply(request.tag, Clock.now(), "{problem}")
  }

  // All the beds are read at once, since any that waited its turn could be held up by ones that
  // hang.
  findings = tasks.map(bog.beds, bed => logger.findings_for(folder, bed))

  // The clock is read last, so that a slow disk can't make readings look fresher than they are.
  now = Clock.now()
  mark_minutes = update_marks(request, bog, findings, now)
  decided = verdict.judge(bog, start, findings, mark_minutes, now)
  protocol.verdict_reply(request.tag, now, bog, decided)
}

// The files may be on a network disk that has hung, so they're read by other threads.
fn load_farm(folder: Path) -> Farm {
  cores.without_blocking(() => farm.load(folder)) catch cores.Interrupted(_) {
    fail InvalidFarm { reason: "it wasn't read in time" }
  }
}

// Returns the place where she is. If the bed and the place are both wrong, the bed is reported.
fn check_names(request: Request, bog: Farm) -> Size {
  if request.action is :on(bed) | :off(bed) { bog.require_bed(bed) }
  bog.place(request.place)
}

// Makes an ON's mark, and returns the minutes left on each bed's once those that have ended are
// gone.
fn update_marks(request: Request, bog: Farm, findings: [Findings], now: Moment) -> List<Size?> {
  claim before Marks.put(sighting, made) {
    request.action == :on(sighting.bed)
      and sighting.tag == request.tag
      and sighting.key == request.key
      and made.date == now
      and Marks.prune_and_get_minutes never called
  }

  claim if request.action is :on(_) { Marks.put called }
  claim last Marks.prune_and_get_minutes(_, caution, at) returned minutes
    and caution == bog.caution
    and at.date == now
    and minutes == result

  clocks = marks.BothClocks { date: now, steady: Clock.monotonic() }
  if request.action is :on(bed) {
    Marks.put(marks.Sighting { tag: request.tag, bed, key: request.key }, clocks)
  }

  frosts = List.filled_by(bog.beds.size, at => marks.BedFrost {
    bed: bog.beds[at].name,
    latest: findings[at].last_frost(bog.caution, now),
  })

  Marks.prune_and_get_minutes(frosts, bog.caution, clocks)
}
