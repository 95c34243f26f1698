# Notes

## Open questions about the spec
None.

## Rules that must always hold
1. A bed with stale readings is never reported as safe.
2. I'm never promised more time than a bed has, if it keeps cooling as it has been.
3. The leaving time allows for every earlier stop on the route: its drive, and starting its pump.
4. If the beds can't all be reached in time in that order, the reply says exactly how many are late.
5. Every bed is in the reply once: as a stop, watered or safe.
6. A farm.json that can't be used, a logger file that can't be read, a bad last line, or under half
   an hour of readings never lets me go back to sleep.
7. A bed with a fresh reading at or below its limit, among those that are read, is never called safe
   or in time.
8. A bed never gets more minutes than its newest reading would give it, at its steepest fall. That's
   its minutes to its limit, and not a watered bed's `look again`.
9. I'm never told to wait or sleep while any bed has under half an hour of readings.
10. A bed is watered only after an `ON` for it with a pager's key, and never once that mark has ended.
    A repeated datagram never lengthens or revives a mark. A repeat is known by the last 1,000 `ON`s
    that made a mark since the server started.
11. I'm never told to wait past the end of a bed's mark, unless its own readings allow that wait.
12. The stops that my round names always come in its order.
13. `FIRST` names the bed that reaches its limit first, wherever it comes in the route.
14. If I leave when I'm told, and drive the route, I can go on to every safe bed in time. `LATE`
    counts every bed that I'd miss, unless it's watered or unknown.
15. A round never makes a stop safe, or changes `FIRST` or a `WATERED` line. An empty one changes
    nothing.
16. Putting the server's clock back never lengthens a mark, or the time that its water has to settle.
17. Every key that the server starts with works in the longest request.

My word stands in for a watered bed's readings, so rules 2 and 9, and rule 6 for its logger files,
give way for that bed alone.

## Other rules
- Each route starts from the request's PLACE. Without a round, it takes the beds in the order that
  they reach their limits. So a far bed that's freezing already goes first, even if that makes near
  ones late.
- The stops that a round names come first, from its top wherever I am, even if that makes a bed late.
  Any others follow in the order that they'd have without it, even if they're freezing or unknown.
- A `round` that isn't a list of the farm's beds, or names one twice, makes farm.json unusable. So
  does `null`.
- Each bed is a stop of its own, with its own pump. One that's sprinkling is judged like any other,
  unless it has a mark.
- An edit to `trust_minutes` counts from the next verdict, for the marks that are still running
  then. It never brings back one that has run out.
- A mark belongs to a bed's name. It goes on running while farm.json is broken or lacks that bed.
- Putting the server's clock forward shortens a mark. Only the overall change since the mark counts,
  so putting it back again as far undoes that, unless a verdict has ended the mark meanwhile.
- A cold reading ends a mark even if the bed can't be projected, as when its readings are out of
  order, its last line is dated ahead, or its hour is cut short.
- An `OFF` is obeyed every time, so a delayed one can end a newer mark.
- No wait is longer than `look_ahead_minutes`, even if every bed is watered, or a round leaves every
  stop longer than that. Neither of those is a `SLEEP`.
- Without a round, a bed that can't be projected is visited first, unless a bed would be late behind
  it. Then it follows that bed. Such beds go in their listed order. They're never counted as late.
- Of beds with the same minutes left, the one whose low is coldest for its stage goes first, and
  then the first listed. A round overrides that for the stops, but not for `FIRST`.
- Water that comes on in the very minute of a bed's limit is in time. A bed whose low is at or
  below its limit has 0 minutes and is late, even with too few readings, an hour that's cut short,
  or two accounts of its hour. A bed that's "above its limit" here is one whose low is.
- A bed above its limit is unknown, with `too few readings`, unless it has a reading from 30 to 60
  minutes before its newest, both ends included. If it's unknown for another reason too, the reply
  gives that one.
- A bed is unknown if its last line isn't a reading from -60 to 140 °F, is older than one before it,
  or is dated over two minutes ahead, however cold its low. A bad line is skipped once a good one
  follows it.
- A line from the future is forgotten once a reading that followed it is an hour old. It counts
  again once the newest reading is within 62 minutes of its date, since it then looks real.
- A bed above its limit is unknown while a reading that isn't stale is followed by one of the last
  hour that's dated over two minutes before it, as when two probes log into one folder. An exact
  repeat of an earlier reading doesn't count.
- A bed's files are read from the newest back to the first whose readings are all over an hour
  older than the newest reading. If any of those can't be read, the bed is unknown. Nothing in an
  earlier file counts, even toward the low.
- A logger's line isn't read until it has its line ending. Until then it has to look like the start
  of a reading or of the header, in at most 200 bytes, or it's a bad line.
- Blank lines are skipped, and temperatures are rounded to hundredths. Of two readings with the
  same time, the one written later is the newer, and both count toward the low.
- Requests are answered one at a time, in the order that they arrive.
- Only a bed's last 256 KiB of lines are read. If reading stops there, a bed above its limit is
  unknown unless over 100 readings were found before the last hour's first.
- Files that aren't read within 5 seconds of starting on a request count as unreadable. One bed's
  files never hold up another's.
- A link that leads out of the farm's folder is unreadable.
- A stage's limit is from 5 to 50 °F, a road takes 0 to 600 minutes, and a pump 1 to 600.
  `stale_minutes` is 1 to 60, `min_fall_per_hour` 0.1 to 20, and `look_ahead_minutes` 1 to 1,440.
- No two beds' names differ only in case, and none is `home`. farm.json is at most 4 MiB, and an
  unknown field in it is an error.
- The server won't start, and exits with 2, without a usable farm.json, or if a key is listed twice.
- White space in a key is any that Unicode counts, such as a no-break space. `PAGER_KEYS` may also be
  a JSON object that maps each key to its name, and the same rule holds for those keys.
