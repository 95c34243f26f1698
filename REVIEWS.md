# Reviews

## 2027-01-07, at 8682758

**No bug was found in the program.** README.md had one fault: a bad edit had cut the limit "Damage
that leaves half an hour of readings can hide an earlier fall" down to its last few words. The
commit after this one puts it back.

### What was tried
All of it was on the built server, over UDP.

- 20,000 random farms, with rounds, marks, places, ties, stale loggers and 0-minute roads. Every
  reply matched a separate model.
- Odd temperatures, dates, headers and line endings, a log written twice, and files cut short. Links,
  pipes and odd file names. The farm's folder replaced while in use. Bad rounds and other bad
  farm.json files.
- Strangers, malformed requests, 30 pagers at once, repeats on each side of the 1,000th mark, a
  restart, and marks ending by frost and by time on the real clock.
- 200 beds with every road and a full round. Three hours of readings a second apart took 0.13 s, and
  a season of hourly files 0.3 s. The slowest was a new file every 10 seconds, at 2 s.

A hung disk and a change of the server's clock weren't tried.

### Gaps for the owner to decide
Each follows a rule that's written down, but could cost buds. The worst is first. Limits are 29.5 °F.
Bed x is 5 minutes from home with a 5-minute pump, and the others are on the example farm, with pond
in bloom.

1. **One warm last line wipes out a steady fall.** x reads 47, 43, 41 and 39.13 at 60, 30, 15 and 1
   minutes ago, which gives `LEAVE in 61 min`. Add one line of 47 now, and it's `SLEEP 480 min` and
   `SAFE x`, with 577 minutes for a bed that has 71. The low is kept, but the fall is measured to the
   warm line. It lasts until the next true reading, or all night if a warmer probe always writes
   last. README.md only gave the case of two probes. Should the fall be measured to the low as well?
2. **A second probe stops being noticed after about a week.** x has a.csv at 27 °F and b.csv at 40.5,
   each with a reading a minute, up to now. With six days in b.csv, it's `LEAVE now` and `LATE 1`.
   With eight, it's `SLEEP 480 min`, since b.csv fills the 256 KiB that's read. You accepted that a
   probe whose files aren't reached goes unseen, but README.md didn't give this way for it to happen.
   Misnamed files do the same: 27 °F in log10.csv is missed behind log9.csv and an old log8.csv.
3. **A round can leave a `SAFE` bed out of reach,** which is the open question in NOTES.md. The
   look-ahead is 10, the round is `["north"]`, and pond, north and east are steady at 30.08, 30.09 and
   30.34. The reply has `LEAVE now`, `LATE 0` and `SAFE east`. East has 50 minutes, and after the
   round its water would be on in 58.
4. **A freezing bed that the round leaves out goes last.** The round is `["pond", "east"]`, both are
   steady at 36, and north is at 27. North gets water in 42 minutes, and not 15, behind two beds that
   have 390 minutes each. The reply does say `LATE 1`.
5. **A late `ON` waters a freezing bed.** With north at 27 after an `OFF`, it's `LEAVE in 60 min` on
   an `ON` whose first copy comes late, or one that's repeated after a restart or 1,000 other marks.
   A watered bed also keeps its mark to the end if its logger is dead, or if a line of -999 follows
   a reading of 27.
6. **Watered beds are each timed alone.** North and east are steady at 32, both have marks, and pond
   is at 50. It's `LEAVE in 128 min`, past the end of both marks. If both pumps had failed, she'd need
   to leave in 123. Asking again once the marks have ended puts it right.

The limits that you've already accepted behave as README.md says, and each gave `SLEEP 480 min`:
damage that leaves half an hour, an emptied newest file, a last line of 27 with no line ending, a
stuck sensor, and a jump once the colder readings are stale.
