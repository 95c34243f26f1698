# Notes

## Rules that must always hold
1. A bed with stale readings is never reported as safe.
2. The grower is never promised more time than a bed has, if it keeps cooling as it has been. Its
   minutes to its limit are never more than its newest reading would give it, at its steepest fall.
3. The leaving time allows for every earlier stop on the route: its drive, and starting its pump.
4. If she leaves when she's told, and drives the route, she can go on to every safe bed in time.
   `LATE` counts exactly the beds that she'd miss, leaving out watered and unknown ones.
5. Every bed is in the reply once: as a stop, watered or safe.
6. She's never told to wait or sleep while farm.json can't be used, or while a bed has a logger file
   that can't be read, a bad last line, or under half an hour of readings.
7. A bed with a fresh reading at or below its limit, among those that are read, is never called safe
   or in time.
8. A bed is watered only after an `ON` for it with a pager's key, and never once that mark has ended.
   A repeated datagram never lengthens or revives a mark. A repeat is known by the last 1,000 `ON`s
   that made a mark since the server started.
9. She's never told to wait past the end of a bed's mark, unless its own readings allow that wait.
10. Putting the server's clock back never lengthens a mark, or the time that its water has to settle.
11. The stops that her round names always come in its order. A round never makes a stop safe, or
    changes `FIRST` or a `WATERED` line, and an empty one changes nothing.
12. `FIRST` names the bed that reaches its limit first, wherever it comes in the route.
13. Every key that the server starts with works in the longest request.

Her word stands in for a watered bed's readings. So rule 2 doesn't bound that bed's `look again`, and
rule 6 gives way for its logger files.

## Other rules

### Reading the logger files
- A file whose name starts with a dot is skipped.
- If a file that's reached can't be read, the bed is unknown. Nothing in a file that isn't reached
  counts, even toward the low.
- A link that leads out of the farm's folder is unreadable. So are files that aren't read within 5
  seconds of starting on a request. One bed's files never hold up another's.
- If reading stops at a bed's 256 KiB, its hour is cut short, unless over 100 readings were found
  before the last hour's first.
- A line that lacks its line ending has to look like the start of a reading or of the header, in at
  most 200 bytes, or it's a bad line.
- Blank lines are skipped, and so is a bad line once a good one follows it.
- Temperatures are rounded to hundredths. Of two readings with the same time, the one written later
  is the newer, and both count toward the low.
- A line from the future is forgotten once a reading that followed it is an hour old. It counts
  again once the newest reading is within 62 minutes of its date, since it then looks real.

### Late and unknown beds
- Water that comes on in the very minute of a bed's limit is in time.
- A bed is unknown, however cold its low, if its last line isn't a reading from -60 to 140 °F, is
  older than one before it, or is dated over two minutes ahead.
- A bed whose low is at or below its limit has 0 minutes and is late, even with too few readings, an
  hour that's cut short, or two accounts of its hour.
- A bed has two accounts of its hour while a reading that isn't stale is followed by one of the last
  hour that's dated over two minutes before it, as when two probes log into one folder. An exact
  repeat doesn't count. If its low is above its limit, it's unknown, with `readings out of order`.
- A reading exactly 30 or 60 minutes before the newest is enough to project a bed. The reply only
  says `too few readings` if the bed is unknown for no other reason.

### The visiting order
- Each bed is a stop of its own, with its own pump. One that's sprinkling is judged like any other,
  unless it has a mark.
- Without a round, an unknown bed is visited first, unless a bed would be late behind it. Then it
  follows that bed. Unknown beds go in their listed order.
- Of beds with the same minutes left, the one whose low is coldest for its stage goes first, and
  then the first listed. A round overrides that for the stops, but not for `FIRST`.
- No wait is longer than `look_ahead_minutes`, even if every bed is watered, or a round leaves every
  stop longer than that.

### Marks
- An edit to `trust_minutes` counts from the next verdict, for the marks that are still running
  then. It never brings back one that has run out.
- A mark belongs to a bed's name. It goes on running while farm.json is broken or lacks that bed.
- Putting the server's clock forward shortens a mark. Only the overall change since the mark counts,
  so putting it back again as far undoes that, unless a verdict has ended the mark meanwhile.
- A frost ends a mark even if the bed can't be projected, as when its readings are out of order, its
  last line is dated ahead, or its hour is cut short.
- An `OFF` is obeyed every time, so a delayed one can end a newer mark.

### farm.json
- A stage's limit is from 5 to 50 °F, a road takes 0 to 600 minutes, and a pump 1 to 600.
  `stale_minutes` is 1 to 60, `min_fall_per_hour` 0.1 to 20, and `look_ahead_minutes` 1 to 1,440.
- No two beds' names differ only in case, and none is `home`.
- The file is at most 4 MiB. An unknown field in it is an error, and so is a `round` of `null`.

### Starting and serving
- The server won't start, and exits with 2, without a usable farm.json, or if a key is listed twice.
  It exits with 1 if it can't listen on its address.
- White space in a key is any that Unicode counts, such as a no-break space. `PAGER_KEYS` may also be
  a JSON object that maps each key to its name, and the same rule holds for those keys.
- A request is at most 512 bytes. Requests are answered one at a time, in the order that they arrive.
