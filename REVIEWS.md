# Reviews

## 2027-01-07, at 8682758

**No bug was found in the program.** README.md had one fault: a bad edit had cut the limit "Damage
that leaves half an hour of readings can hide an earlier fall" down to its last few words. The
commit after this one puts it back.

### What was tried
All of it was on the built server, over UDP.

- 20,000 random farms, with rounds, marks, places, ties, stale loggers and 0-minute roads. Every
  reply matched a separate model.
- Odd temperatures, dates, headers and line endings, a log written twice, and files cut short. Links,
  pipes and odd file names. The farm's folder replaced while in use. Bad rounds and other bad
  farm.json files.
- Strangers, malformed requests, 30 pagers at once, repeats on each side of the 1,000th mark, a
  restart, and marks ending by frost and by time on the real clock.
- 200 beds with every road and a full round. Three hours of readings a second apart took 0.13 s, and
  a season of hourly files 0.3 s. The slowest was a new file every 10 seconds, at 2 s.

A hung disk and a change of the server's clock weren't tried.

### Gaps for the owner to decide
Each follows a rule that's written down, but could cost buds. The worst is first. Limits are 29.5 °F.
Bed x is 5 minutes from home with a 5-minute pump, and the others are on the example farm, with pond
in bloom.

1. **One warm last line wipes out a steady fall.** x reads 47, 43, 41 and 39.13 at 60, 30, 15 and 1
   minutes ago, which gives `LEAVE in 61 min`. Add one line of 47 now, and it's `SLEEP 480 min` and
   `SAFE x`, with 577 minutes for a bed that has 71. The low is kept, but the fall is measured to the
   warm line. It lasts until the next true reading, or all night if a warmer probe always writes
   last. README.md only gave the case of two probes. Should the fall be measured to the low as well?
2. **A second probe stops being noticed after about a week.** x has a.csv at 27 °F and b.csv at 40.5,
   each with a reading a minute, up to now. With six days in b.csv, it's `LEAVE now` and `LATE 1`.
   With eight, it's `SLEEP 480 min`, since b.csv fills the 256 KiB that's read. You accepted that a
   probe whose files aren't reached goes unseen, but README.md didn't give this way for it to happen.
   Misnamed files do the same: 27 °F in log10.csv is missed behind log9.csv and an old log8.csv.
3. **A round can leave a `SAFE` bed out of reach,** which is the open question in NOTES.md. The
   look-ahead is 10, the round is `["north"]`, and pond, north and east are steady at 30.08, 30.09 and
   30.34. The reply has `LEAVE now`, `LATE 0` and `SAFE east`. East has 50 minutes, and after the
   round its water would be on in 58.
4. **A freezing bed that the round leaves out goes last.** The round is `["pond", "east"]`, both are
   steady at 36, and north is at 27. North gets water in 42 minutes, and not 15, behind two beds that
   have 390 minutes each. The reply does say `LATE 1`.
5. **A late `ON` waters a freezing bed.** With north at 27 after an `OFF`, it's `LEAVE in 60 min` on
   an `ON` whose first copy comes late, or one that's repeated after a restart or 1,000 other marks.
   A watered bed also keeps its mark to the end if its logger is dead, or if a line of -999 follows
   a reading of 27.
6. **Watered beds are each timed alone.** North and east are steady at 32, both have marks, and pond
   is at 50. It's `LEAVE in 128 min`, past the end of both marks. If both pumps had failed, she'd need
   to leave in 123. Asking again once the marks have ended puts it right.

The limits that you've already accepted behave as README.md says, and each gave `SLEEP 480 min`:
damage that leaves half an hour, an emptied newest file, a last line of 27 with no line ending, a
stuck sensor, and a jump once the colder readings are stale.

## 2027-01-07, a second look, at f3f99c7

**One bug was found.** The farm below is the example one, with pond in bloom. A bed that isn't
mentioned is steady at 50 °F.

### The bug: a stranger with no key can make the server lose most of the pager's requests
- **Input.** North read 30 half an hour ago and 27 now, and has a mark. From another socket, send the
  one-byte datagram `x` about 3,000 times a second, at random intervals, for 8 seconds. A request with
  a wrong key does as well. Three seconds in, send `OFF a KEY north`. Once it's quiet, send a `CHECK`.
- **The right answer** to both is `LEAVE now` and `LATE 1`. README.md says that anything but a
  pager's request "gets no reply and changes nothing". This is no overload either: at the same rate
  of *good* requests, each of which reads the files, a pager got 100 replies out of 100.
- **What it did.** In three runs of four, the `OFF` was lost, and the `CHECK` then got
  `LEAVE in 59 min` and `WATERED north, look again in 59 min, now 27F`. Of 100 `CHECK`s, 28 were
  answered at 3,000 stray datagrams a second, and 10 at 10,000. All were at 500. The server used
  about 3% of a core, logged nothing, and recovered when the stream stopped.
- **A quick way to see it.** A `CHECK` behind a burst of 2,000 `x`s waits 2.2 s. Behind 2,000 good
  requests it waits 0.4 s, and behind 2,000 datagrams of 600 bytes, 1 ms.

A pager that sounds when it gets no reply would wake her, so the likely cost is false alarms, and no
verdict when she needs one.

### What else was tried
All of it was on the built server, over UDP, and none of it showed a bug.

- A disk that hangs or gives one of six errors, at each step of reading farm.json, a bed's folder and
  a logger's file, by `strace`. Each gave an `ERROR` or an unknown bed in about 5 s at most. The other
  beds were still judged, and `ON` and `OFF` worked while one hung.
- The date that the server sees put back and forward, from 1970 to a century on, with marks running.
- 150,000 requests while a logger appended a byte at a time, or rotated, replaced or rewrote its file.
- 4,000 random logs, each as one plain file, and again split into many, with mixed time zones,
  headers, quotes and spellings of numbers. The replies were the same.
- 200 beds with 256 KiB each of blank lines or awkward numbers took under a second, and one bed with
  260,000 files 0.2 s. A hundred such beds ran out of time and were unknown, and took 1.6 GB.
- 80,000 requests in a row, which stayed under 5 MB and left no file open. Few file descriptors, odd
  keys, IPv6, relative folders, names that aren't UTF-8, and a second server on the same port.

### More gaps for the owner to decide
The worst is first.

1. **An undamaged file can give `SLEEP` while it's being copied over.** North's a.csv is at 50 up to
   5 minutes ago, and b.csv reads 27 now. With b.csv rewritten in place every 2 ms, 6% of the replies
   were `SLEEP 480 min`. This is the emptied file that you've accepted, but an ordinary copy empties
   it too, for a moment. It never happened when the new file was renamed into place.
2. **Putting the server's clock back hides a failed pump.** `settle_minutes` is 1. Send `ON` for north
   while the clock is an hour fast, and then correct it. A reading of 27, 65 seconds later, gives
   `LEAVE in 58 min`, where a true clock gives `LEAVE now`. The mark gains no time, but no frost
   is dated late enough to end it. A clock that's an hour slow also gives `SLEEP 480 min` on loggers
   that died an hour ago. Limits in README.md doesn't mention the server's clock.
3. **One hung bed delays every verdict, and retries make it worse.** North's file hangs and east is at
   27. Each request takes its own 5 s in turn, so after 12 tries a second apart, the next reply took
   53 s. README.md doesn't say that a pager has to wait over 5 s before it tries again.
4. **A short key is soon guessed.** With `PAGER_KEYS=a:4821`, trying every four digits took 12 s, and
   marked north at 27 as watered. The server warns of a short key when it starts, but logs no guesses.
   Mending the bug above may make guessing quicker. Should it refuse to start?
5. **The server starts with keys that can never work,** and then answers nobody. These all print
   `listening` and no warning: `a:cold night on the bog`, `a:KEY1 b:KEY2` with a space for the comma,
   a key of 512 bytes, and `{}`. Should it refuse them, as it does a missing `PAGER_KEYS`?
