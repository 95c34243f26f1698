// How a bed is judged from its logger files, even if they're damaged or hold two probes' readings.
import file_details
import io
import server/scenarios { write_file }
import ../farm_files { beds_near_home, blooming_farm, two_beds }
import ./harness {
  expect_lines, line, log, log_at, log_steady, verdict_at, with_server, with_warm_beds,
}

with scenarios

test "one bed's missing or damaged files don't hide the others" {
  with_server(two_beds, () => {
    log("north", "50", "50")
    expect verdict_at(1m) == """
      LEAVE now
      FIRST north in 1229 min
      LATE 0
      UNKNOWN 1
      STOP 1 east UNKNOWN, water in 22 min, logger files unreadable
      SAFE north
      """

    log("east", "50", "-999")
    expect verdict_at(2m).contains("\nSTOP 1 east UNKNOWN, water in 22 min, last reading is bad\n")
  })
}

test "a bed with no readings, or with one from the future, is unknown with that reason" {
  with_warm_beds(() => {
    write_file("bog/loggers/north/a.csv", "time,temp_f\n")
    log_at(0m, "east", [(-121s, "50")])
    expect verdict_at(0m) == """
      LEAVE now
      FIRST pond in 1230 min
      LATE 0
      UNKNOWN 2
      STOP 1 north UNKNOWN, water in 15 min, no readings
      STOP 2 east UNKNOWN, water in 27 min, logger clock ahead
      SAFE pond
      """
  })
}

// North's folder is a link to `target`, and its warm readings are in `file`.
fn expect_lines_through_link(target: Path, file: Str, expected: [Str]) {
  with_server(blooming_farm, () => {
    log_steady([("east", "50"), ("pond", "50")])
    write_file(file, line(30m, "50") + line(0m, "50"))
    scenarios.main_host().run_function(() => file_details.make_symlink(target, "bog/loggers/north"))
    expect_lines(verdict_at(0m), expected)
  })
}

test "a bed's folder can be a link, unless that leads out of the farm's folder" {
  expect_lines_through_link("spare", "bog/loggers/spare/a.csv", ["SAFE north east pond"])
  expect_lines_through_link("../../spare", "spare/a.csv", [
    "LEAVE now",
    "STOP 1 north UNKNOWN, water in 15 min, logger files unreadable",
    "SAFE east pond",
  ])
}

test "a file whose name starts with a dot isn't read" {
  with_warm_beds(() => {
    write_file("bog/loggers/north/.a.csv", line(0m, "27"))
    expect_lines(verdict_at(0m), ["FIRST north in 1230 min", "SAFE north east pond"])

    scenarios.main_host().run_function(() => {
      io.rename("bog/loggers/north/.a.csv", "bog/loggers/north/0.csv")
    })

    expect_lines(verdict_at(0m), [
      "STOP 1 north LATE, water in 15 min, limit 29.5F in 0 min, now 50F, low 27F",
    ])
  })
}

test "a newest file that a power cut filled with zeros wakes the watcher" {
  with_server(two_beds, () => {
    log("north", "50", "50")
    log("east", "50", "50")
    write_file("bog/loggers/east/b.csv", "\u{0}".repeat(512))
    expect verdict_at(1m).starts_with("LEAVE now\n")
    expect verdict_at(2m).contains("\nSTOP 1 east UNKNOWN, water in 22 min, last reading is bad\n")
  })
}

test "a bed whose hour can't all be read is unknown, unless it's at its limit" {
  with_server(two_beds, () => {
    for (bed, degrees) in [("north", 29), ("east", 50)] {
      write_file("bog/loggers/{bed}/0.csv", line(50m, "70") + "#".repeat(300_000) + "\n")
      log(bed, "{degrees}", "{degrees}")
    }

    expect verdict_at(1m) == """
      LEAVE now
      FIRST north in 0 min
      LATE 1
      UNKNOWN 1
      STOP 1 north LATE, water in 15 min, limit 29.5F in 0 min, now 29F
      STOP 2 east UNKNOWN, water in 27 min, too much logged in the last hour
      """
  })
}

test "a second probe's file doesn't hide a freezing bed" {
  with_server(two_beds, () => {
    log("north", "50", "50")
    log("east", "19", "18")
    write_file("bog/loggers/east/mast.csv", line(30m, "45") + line(0m, "45"))
    expect verdict_at(1m).starts_with("LEAVE now\n")
    expect verdict_at(2m)
      .contains("\nSTOP 1 east LATE, water in 22 min, limit 20F in 0 min, now 45F, low 18F\n")
  })
}

test "a backlog that's written after a freezing reading doesn't hide it" {
  with_server(two_beds, () => {
    log("north", "50", "50")
    log_at(0m, "east", [(-1m, "18"), (90m, "45"), (30m, "45"), (10m, "45")])
    expect verdict_at(1m).starts_with("LEAVE now\n")
    expect verdict_at(2m)
      .contains("\nSTOP 1 east UNKNOWN, water in 22 min, readings out of order\n")
  })
}

// An hour of lines, in which the probes take turns every five minutes.
fn hour_of(probes: [Str]) -> Text {
  var text: Text = ""
  for step in reverse 0..=12 {
    for degrees in probes { text.add(line(5m * step, degrees)) }
  }

  text
}

// Gives the only bed, x, these files from oldest to newest, and checks the reply.
fn expect_verdict(files: [Text], expected: Str) {
  with_server(beds_near_home(["x"]), () => {
    for at, text in files { write_file("bog/loggers/x/{at}.csv", text) }
    expect verdict_at(0m) == expected
  })
}

test "a warm probe doesn't hide a freezing one, in one file or in two" {
  files: List<Text> = if each(true, false) {
    [hour_of(["27", "45"])]
  } else {
    [hour_of(["27"]), hour_of(["45"])]
  }

  expect_verdict(files, """
    LEAVE now
    FIRST x in 0 min
    LATE 1
    UNKNOWN 0
    STOP 1 x LATE, water in 10 min, limit 29.5F in 0 min, now 45F, low 27F
    """)
}

test "of two probes that take turns, the colder sets the time" {
  expect_verdict([hour_of(["31", "45"])], """
    LEAVE in 80 min at 2027-03-01T11:20:00Z
    FIRST x in 90 min
    LATE 0
    UNKNOWN 0
    STOP 1 x in time, water in 90 min, limit 29.5F in 90 min, now 45F, low 31F
    """)
}

test "two probes' files leave a bed unknown if both are above its limit" {
  expect_verdict([hour_of(["31"]), hour_of(["45"])], """
    LEAVE now
    LATE 0
    UNKNOWN 1
    STOP 1 x UNKNOWN, water in 10 min, readings out of order
    """)
}

test "a jump doesn't hide a freezing reading that's still fresh" {
  expect_verdict([line(40m, "31") + line(20m, "29") + line(0m, "60")], """
    LEAVE now
    FIRST x in 0 min
    LATE 1
    UNKNOWN 0
    STOP 1 x LATE, water in 10 min, limit 29.5F in 0 min, now 60F, low 29F
    """)
}

test "a jump is believed once the colder readings are stale" {
  expect_verdict([line(40m, "31") + line(20m + 1s, "29") + line(0m, "60")], """
    SLEEP 480 min until 2027-03-01T18:00:00Z
    FIRST x in 1830 min
    LATE 0
    UNKNOWN 0
    SAFE x
    """)
}

test "the degrees left count from the low, and the fall is measured to the newest reading" {
  expect_verdict([line(30m, "40") + line(5m, "35.5") + line(0m, "36")], """
    LEAVE in 35 min at 2027-03-01T10:35:00Z
    FIRST x in 45 min
    LATE 0
    UNKNOWN 0
    STOP 1 x in time, water in 45 min, limit 29.5F in 45 min, now 36F, low 35.5F
    """)
}

test "a fresh reading counts though a fast clock puts it over an hour before the newest" {
  with_server(two_beds.with_caution("stale_minutes", 60), () => {
    log("east", "50", "50")
    log_at(0m, "north", [(60m, "29"), (59m, "45"), (30m, "45"), (-2m, "45")])
    expect verdict_at(0m) == """
      LEAVE now
      FIRST north in 0 min
      LATE 1
      UNKNOWN 0
      STOP 1 north LATE, water in 15 min, limit 29.5F in 0 min, now 45F, low 29F
      SAFE east
      """
  })
}

test "of two freezing beds, the one with the colder low goes first" {
  with_server(beds_near_home(["x", "y"]), () => {
    log_at(0m, "x", [(0m, "29")])
    log_at(0m, "y", [(5m, "28"), (0m, "33")])
    expect verdict_at(0m) == """
      LEAVE now
      FIRST y in 0 min
      LATE 2
      UNKNOWN 0
      STOP 1 y LATE, water in 10 min, limit 29.5F in 0 min, now 33F, low 28F
      STOP 2 x LATE, water in 25 min, limit 29.5F in 0 min, now 29F
      """
  })
}

test "a fall at the start of the hour counts through a pause" {
  expect_verdict([line(50m, "50") + line(10m, "39") + line(0m, "39")], """
    LEAVE in 33 min at 2027-03-01T10:33:00Z
    FIRST x in 43 min
    LATE 0
    UNKNOWN 0
    STOP 1 x in time, water in 43 min, limit 29.5F in 43 min, now 39F
    """)
}

const too_few_verdict = """
  LEAVE now
  LATE 0
  UNKNOWN 1
  STOP 1 x UNKNOWN, water in 10 min, too few readings
  """

type Damage = garbled | no_line_ending | behind_old_dates

test "damage to the start of the hour wakes the watcher" {
  pause = line(10m, "39") + line(0m, "39")
  files: List<Text> = match each(Damage.all) {
    :garbled => [line(50m, "5#") + pause]
    :no_line_ending => [line(50m, "50").trim(), pause]
    :behind_old_dates => [line(50m, "50"), line(48h, "45"), pause]
  }

  expect_verdict(files, too_few_verdict)
}

test "half an hour of readings is enough to sleep on" {
  expect_verdict([line(30m, "40") + line(0m, "40")], """
    SLEEP 480 min until 2027-03-01T18:00:00Z
    FIRST x in 630 min
    LATE 0
    UNKNOWN 0
    SAFE x
    """)
}

test "a second less isn't enough, even after a reading from before the hour" {
  before = if each(true, false) { line(61m, "40") } else { "" }
  expect_verdict([before + line(30m - 1s, "40") + line(0m, "40")], too_few_verdict)
}

test "given half an hour of readings, a ten-minute fall counts" {
  expect_verdict([line(30m, "36") + line(10m, "37") + line(0m, "36")], """
    LEAVE in 55 min at 2027-03-01T10:55:00Z
    FIRST x in 65 min
    LATE 0
    UNKNOWN 0
    STOP 1 x in time, water in 65 min, limit 29.5F in 65 min, now 36F
    """)
}
