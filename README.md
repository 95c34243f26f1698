# Bog Frost Bedside Check

On a cold night, a cranberry grower has to start each bed's sprinklers before its buds freeze. This
server tells her how long she can safely stay in bed. Her pager asks it over UDP, and it reads the
files that the beds' temperature loggers write, projects each bed's cooling, and works backward
through the drives and the pumps' starting times. Its reply, the *verdict*, names the beds at risk,
the order to visit them in, and when she should leave.

Before you rely on it, read its [Limits](#limits).

## Words used here

- A bed's *limit* is the lowest temperature that its growth stage can bear.
- A reading is *stale* once it's over 20 minutes old. It's *fresh* if it's neither stale nor dated
  over two minutes ahead.
- A bed's *low* is the coldest of its fresh readings. A *frost* is a fresh reading at or below its
  limit.
- A *stop* is a bed at risk, which she has to visit, and the *route* is the stops in visiting order.
  A stop is *in time* if its water would be on by the time that it reaches its limit, and *late* if
  not. It's *unknown* if its cooling can't be projected, as when its readings are stale.
- A bed is *safe* if it can be left for the *look-ahead*, which is eight hours, and she can still
  reach it in time after the route. A slow [round](#a-round) can make it a stop all the same.
- A bed is *watered* while it has a *mark*, which is her word that she has seen its water running.
- A *round* is the order in which she likes to drive the beds, if she has one.

She can change the 20 minutes and the eight hours in [farm.json](#the-files).

## Try it

Run this in bash, from the top of the project. It builds the server, makes up two readings for each
of three beds with GNU `date`, and asks for a verdict.

```sh
stet build
mkdir -p tmp/bog/loggers/{north,east,pond} && cp example/farm.json tmp/bog/
now=$(date -u +%FT%TZ); before=$(date -u -d "$now 30 minutes ago" +%FT%TZ)
log() { printf '%s\n' "$before,$2" "$now,$3" > tmp/bog/loggers/$1/tonight.csv; }
log north 35.5 33.5; log east 36 33.9; log pond 36 36

key=$(od -An -N16 -tx1 /dev/urandom | tr -d ' ')
PAGER_KEYS=bedside:$key tmp/main --listen 127.0.0.1:7700 --farm tmp/bog &
sleep 1
(echo "CHECK 17 $key" >&3; timeout 1 cat <&3) 3<>/dev/udp/127.0.0.1/7700
kill $!; wait $!
```

After the server says that it's listening, you'll see this verdict, with your own date and times.

```
VERDICT 17 2027-05-12T07:00:01Z
LEAVE in 35 min at 2027-05-12T07:35:01Z
FIRST north in 59 min
LATE 0
UNKNOWN 0
STOP 1 north in time, water in 50 min, limit 29.5F in 59 min, now 33.5F
STOP 2 east in time, water in 62 min, limit 29.5F in 62 min, now 33.9F
SAFE pond
```

She should leave in 35 minutes. North alone could wait 44, but east has to wait for north's pump.

For a real farm, give `--farm` a folder with [your own files](#the-files), give `--listen` an address
that the pager can reach, and put the same key in the pager.

## The protocol

The pager sends one of these in a datagram, and gets a verdict back in another.

| Request | Meaning |
|-|-|
| `CHECK TAG KEY [PLACE]` | This just asks for a verdict. |
| `ON TAG KEY BED [PLACE]` | She has just seen BED's water running. This puts a [mark](#marks) on the bed, in place of any earlier one. |
| `OFF TAG KEY BED [PLACE]` | This ends the bed's mark, if it has one. |

TAG is the pager's own choice of up to 32 letters, digits, dashes or underscores, and should be new
each time. KEY is one of those in `PAGER_KEYS`, which holds `NAME:KEY` pairs separated by commas.
PLACE is where she is: a bed, or `home`, which is the default. That reply's drives start there, and
it's never remembered. Anything else gets no reply and changes nothing. Nothing is encrypted, so use
a network that you trust.

There has to be at least one key, and each has to be 16 to 400 bytes with no white space. Otherwise
the server gives that rule, without showing any key, and exits with 2.

**The pager should ask every few minutes, and sound if it gets no reply after a few tries.** A
verdict only knows how the beds have cooled so far.

| Line | Meaning |
|-|-|
| `VERDICT TAG TIME` | Every "in N min" counts from this time, which is in UTC. |
| `LEAVE now`, `LEAVE in N min at TIME` or `SLEEP N min until TIME` | This is the latest that she can leave. `SLEEP` means that every bed is safe. |
| `FIRST BED in N min` | This bed is the first to reach its limit, of the beds that can be projected and aren't watered, wherever it comes in the route. It's left out if there are none. |
| `LATE N` | This many of the stops will pass their limits before their water is on. |
| `UNKNOWN N` | This many of the stops are unknown. If there are any, she's told to `LEAVE now`. |
| `STOP N BED …` | Each stop has one of these lines, in visiting order. It's `in time`, `LATE`, or `UNKNOWN` with the reason. `now` is its newest reading, and a colder low follows that, as in `now 45F, low 27F`. |
| `WATERED BED, look again in N min, …` | Each watered bed has one of these lines, in the farm's order. `LATE` and `UNKNOWN` leave it out. It ends as its `STOP` line would, with `now` and any low, or with the reason. |
| `SAFE BED …` | These beds are safe. The line is left out if none is. |

If farm.json can't be used, the reply is `ERROR TAG TIME`, `LEAVE now` and `WHY …`. The reply is
also an `ERROR` if the farm lacks BED or PLACE. It then says `WHY no bed named NAME`, and names BED if
both are wrong. After an `ERROR`, an `ON` has changed nothing, but an `OFF` has still ended its
mark.

## Marks

A watered bed is neither a stop nor safe. All pagers share the marks, and a restart forgets them. A
mark is dated at its reply's time, and goes by two settings in [farm.json](#the-files). It ends for
good with an `OFF`, once `trust_minutes` have passed, or when a verdict finds a frost that's dated
`settle_minutes` or more after it. No frost is found while the bed has an unreadable file or a bad
last line.

If the server's clock has gone back overall since a mark was made, the mark's date goes back as far,
to the nearest second. So the mark lasts no longer, and nor does the time for its water to settle.

She's told to look again in the whole minutes left on the mark. If the bed's minutes to its limit,
less the drive from PLACE and its pump's time, come to more, she's told those. Her wait is the least
of these and what the other beds allow, and it's never `SLEEP`.

Datagrams get repeated. So an `ON` with the same key, tag and bed as one of the last 1,000 that made
a mark since the server started changes nothing, and just gets a verdict.

## A round

The stops come in the order that the beds reach their limits, unless farm.json lists the order that
she drives them:

```json
"round": ["pond", "north", "east"]
```

The stops that it names come first, in its order, whether they're in time, late or unknown. Any
others follow, in the order that they'd have without it. The drives still start at PLACE and take
the quickest roads, and the round starts from its top wherever she is.

The leaving time, each `water in` and `LATE` are worked out for that order, which is kept even if it
makes a bed late. The `FIRST` and `WATERED` lines are the same as without a round.

A slow round can make stops of beds that would be safe without it. Suppose that she waits as long as
the stops, the watered beds and the look-ahead allow, drives the route, and goes on through the safe
beds in the order of the `SAFE` line. The last one that would be late becomes a stop, and so does
every safe bed before it. The round then orders all of the stops, and this is repeated until no safe
bed would be late. A stop never goes back to being safe.

A round needn't name every bed, and an empty one is the same as none. If it isn't a list of the
farm's beds, or names one twice, farm.json can't be used. `home` isn't a bed.

## The files

FOLDER is the folder that `--farm` names.

**FOLDER/farm.json** is like [example/farm.json](example/farm.json), and an edit counts from the next
request. `stages` gives the temperature in °F that each growth stage can bear. The example's numbers
are only examples, and the server adds no margin to yours. There can be 200 `beds`, whose names are
spelled as tags are. `roads` run both ways, and have to join every bed to `home`. A
[`round`](#a-round) is optional. So is `caution`, and the example shows its defaults:

- A reading is stale once it's older than `stale_minutes`. A bed is unknown if its newest is.
- Every bed is taken to cool by at least `min_fall_per_hour`, even if it's steady or warming.
- A bed is safe if she could wait for `look_ahead_minutes`, drive the route, go on to it and still be
  in time. That's the route without a round, and a round can make more stops.
- A mark lasts for `trust_minutes`, which can be from 1 to 240.
- The water has `settle_minutes`, from 1 to 60, to lift a marked bed above its limit.

**FOLDER/loggers/BED/\*.csv** hold a bed's readings, oldest first, in lines such as
`2027-05-12T03:00:00-04:00,33.5`. That's an RFC 3339 time and a temperature in °F. A file's first
line may be a header of two names, whose first word is `time` or `timestamp`. The files' names have
to sort from oldest to newest, as dates do and `log9`, `log10` don't. **Keep just one probe's
readings in a bed's folder, and no other .csv files,** since a second probe isn't always noticed.

A bed is taken to have been at its low when its newest reading was taken, and to cool at the steepest
fall to that newest reading from any that's 10 to 60 minutes older. If its low is above its limit,
it's unknown unless one of those is at least 30 minutes older, so a logger that has just started
wakes her. Only a bed's last 256 KiB are read, and its hour is *cut short* if they don't cover it.

## Limits

The server only knows what the files show and what she tells it. Each of these can let her sleep
through a frost.

- A mistaken `ON` is believed until its mark ends. So is one whose first copy arrives late, even
  after an `OFF`, and a repeat that arrives after a restart or after 1,000 other marks.
- Water that fails is only noticed by a verdict that's asked for while the cold reading is fresh. If
  the bed's logger is dead, it isn't noticed at all.
- A wait from a PLACE only holds if she sets off from there.
- A slow server clock can make a dead logger look fresh.
- A file that's copied over in place is empty for a moment, so rename it into place.
- Damage that leaves half an hour of readings can hide an earlier fall.
- If the newest file is deleted, emptied or cut short, the readings before it count until they're
  stale. A last line that lacks its line ending isn't read either.
- A stuck sensor is believed. So is a jump, once the colder readings are stale.
- A second probe whose files aren't reached goes unseen. Reading stops at the first file, counting
  back, whose readings are all over an hour older than the newest. It also stops after 256 KiB, which
  is about a week of readings a minute apart.
- A last reading that's too warm hides the fall before it, whether it's one stray line or the warmer
  of two probes that take turns. The low still counts, but the fall is measured to the warm reading.
  So a bed with an hour left can be called safe.

These can delay a reply, or lose it.

- A hung file costs each request 5 seconds in turn, so a pager should wait 10 between tries.
- A heavy enough flood can still lose requests. It takes less while a file is hung, since datagrams
  pile up until each request has been answered.

## What's proved, and what's only tested

A rule that's *proved* has been checked by the compiler for every farm, every set of files and every
time of night. One that's *only tested* has been tried on many examples.

In short, these things are proved of the beds that she hasn't marked as watered:

- A bed that has a frost, or whose newest reading is stale, is never called safe, and she's told to
  leave now.
- If she's told to wait, she can still reach every bed in time, so long as each keeps cooling as it
  has been. That allows for every drive and every pump on the way.
- If she can't reach them all in time, the reply says exactly how many are late. Unknown beds are
  counted separately.

The proofs go by the readings that were found, and [Limits](#limits) says when those can mislead.
Finding each bed's readings, understanding most of farm.json, and getting a reply to the pager at all
are only tested.

The rest of this page gives the details for each step of a request. To check them yourself, run
`stet prove --thorough` and then `stet test --thorough --scripts`.

**From the files to the readings**

- Of the lines that are read, no reading is dropped that's from the hour up to the bed's last one,
  or that could be fresh at the same time as it.
- A file is read whole, or else as many whole lines from its end as fit in the bed's 256 KiB.
- A bed is never called safe if a file that's opened can't be read. Nor is it if its last whole line,
  skipping blank ones, is neither a reading nor a header at the top of its file.

It's only tested which files are read and in what order, when an hour is found to be cut short, what
counts as a reading or a header, and whether an unfinished line looks like the start of one.

**From the readings to the verdict**

"In time" and "lasts" assume that a bed keeps cooling as [The files](#the-files) describes: at its
steepest fall *to its newest reading*, over 10 to 60 minutes. So a fall that began under 10 minutes
ago is understated, and one that's followed by a warm reading can be missed altogether.

- Every bed is there once. One with a mark is watered, and any other is a stop or safe.
- A watered bed's minutes are as [Marks](#marks) says, and she never waits longer. She only waits
  past the end of its mark if she could then drive straight there and be in time. That allows for no
  other bed on the way.

The rest are about beds with no mark.

- A bed with a fresh reading at or below its limit is never called safe or in time, whatever its
  other readings say, and the wait is then zero.
- The same goes for a bed:
  - with no readings, or none from 30 to 60 minutes before its newest;
  - whose last reading isn't fresh;
  - whose hour is found to be cut short;
  - whose log goes back by over two minutes, from a fresh reading to another of the last hour that
    isn't a repeat.
- A projected bed gets exactly the whole minutes that it lasts from its low, and never more than any
  of its fresh readings would give it. Times count in whole seconds.
- Without a round, the projected beds come in order of those minutes, and no late bed comes after an
  unknown one.
- The stops that a round names come first, in its order, and the others keep theirs. A round never
  makes a stop safe or reorders the safe beds, and an empty one changes no stop's order or time.
- Whatever the round, a safe bed lasts for the whole look-ahead.
- Each stop's time includes every drive and pump from her place up to it.
- If she leaves when she's told to, even if that's now, she can drive the route and go on to every
  safe bed in time.
- If she's told to wait, she's still in time for every stop. It's the longest such wait that the
  look-ahead and the watered beds allow, so it's never cut for a safe bed.
- `LATE` counts exactly the beds that she'd miss, leaving out unknown ones.
- The drives are the quickest that the roads allow, provided that no road takes 0 minutes.
- Working out the verdict always ends.

It's only tested that a round makes no more stops than [A round](#a-round) says. So are the order of
beds with the same whole minutes, roads of 0 minutes, and handing the verdict her PLACE, the table of
drives and each bed's own readings.

**From the requests to the marks**

- A request is accepted only if its key passes the library's check.
- Only an `ON` makes a mark or changes its date, and only for its own bed. It changes nothing if it
  gets an `ERROR`, or repeats one of the last 1,000 that made a mark.
- An `OFF` ends its bed's mark and no other, whatever its reply.
- Otherwise a mark ends exactly when a verdict finds that its time has run out, or finds a frost
  that's dated `settle_minutes` or more after it. A frost is a fresh reading at or below the limit.
- Putting the clock back moves a mark's date as [Marks](#marks) says. No mark outlasts
  `trust_minutes`, or a frost that came `settle_minutes` after it, by a second clock that can't be
  set. That clock stops while the machine sleeps.
- A mark's minutes are the whole minutes left on it, and it has none once it has ended.

It's only tested that 10,000 stray datagrams a second lose no request. So are reading a request's
words, passing it on to be answered, and matching each mark with the right bed. That's both checking
it against that bed's own frosts, and handing it to the verdict as that bed's.

**From the verdict to the pager**

- Any reply is the text of the verdict, or else an `ERROR` that says `LEAVE now`.
- The lines come in the order that [The protocol](#the-protocol) gives, with the verdict's own beds,
  minutes and counts. The time in `LEAVE` or `SLEEP` is the reply's time plus the wait.
- `FIRST` names a bed with the fewest whole minutes left, of those that are projected and aren't
  watered.
- A `STOP` is `LATE` exactly when its own two times say so.
- A `STOP` or `WATERED` line ends with the low exactly when that's colder than the newest reading.
- She's never told to `SLEEP` while a bed is watered.

It's only tested that a good request gets a reply at all, and a verdict rather than an `ERROR`. So is
the spelling of times and temperatures.

**Everything else**

A round is proved to be accepted exactly when each name is a different one of the farm's beds, and to
keep its order. The rest of reading farm.json is only tested. So are reading and checking the keys,
that each works in the longest request, reading the clock, coping with a disk that hangs or fails,
and the largest farm, which takes under a second. The tests also compare the whole server with a
plain model, on generated nights, marks, places and rounds. Indexes and sums are checked at run time,
where a failure would lose that one reply.
