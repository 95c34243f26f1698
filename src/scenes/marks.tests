// How marks are made and how they end: by an OFF, by time, or by a frost.
import tasks
import server/scenarios { udp_connect_to, write_bytes, write_file }
import ../farm_files { blooming_farm, example_farm }
import ./harness {
  ask, expect_lines, key, log, log_at, log_usual, other_key, verdict_at, watered_at,
  with_example_farm, with_warm_beds, write_farm,
}

with scenarios

test "a bed is watered for every pager from its ON until its OFF" {
  with_example_farm(() => {
    expect ask(0m, "ON a KEY north north") == """
      VERDICT a 2027-03-01T10:00:00Z
      LEAVE in 50 min at 2027-03-01T10:50:00Z
      FIRST east in 62 min
      LATE 0
      UNKNOWN 0
      STOP 1 east in time, water in 62 min, limit 29.5F in 62 min, now 33.9F
      WATERED north, look again in 60 min, now 33.5F
      SAFE pond
      """
    expect_lines(ask(0m, "CHECK b {other_key}"), [
      "LEAVE in 40 min at 2027-03-01T10:40:00Z",
      "WATERED north, look again in 60 min, now 33.5F",
    ])

    // The second finds no mark to end.
    for _ in 0..2 {
      expect_lines(ask(0m, "OFF c KEY north"), [
        "LEAVE in 35 min at 2027-03-01T10:35:00Z",
        "STOP 1 north in time, water in 50 min, limit 29.5F in 60 min, now 33.5F",
      ])
    }
  })
}

// North's logger is dead, and the other beds are safe.
fn ask_with_north_stale(since: Duration, request: Str) -> Text {
  log_usual(since)
  log_at(since, "north", [(60m, "35.5"), (30m, "33.5")])
  log_at(since, "east", [(30m, "50"), (0m, "50")])
  ask(since, request)
}

test "a mark stands in for a dead logger, until the second that it runs out" {
  with_example_farm(() => {
    expect ask_with_north_stale(0m, "ON a KEY north") == """
      VERDICT a 2027-03-01T10:00:00Z
      LEAVE in 60 min at 2027-03-01T11:00:00Z
      FIRST pond in 960 min
      LATE 0
      UNKNOWN 0
      WATERED north, look again in 60 min, stale readings
      SAFE pond east
      """
    expect_lines(ask_with_north_stale(20m, "CHECK b KEY"), [
      "LEAVE in 40 min at 2027-03-01T11:00:00Z",
    ])
    expect_lines(ask_with_north_stale(60m - 1s, "CHECK c KEY"), [
      "LEAVE now",
      "WATERED north, look again in 0 min, stale readings",
    ])
    expect_lines(ask_with_north_stale(60m, "CHECK d KEY"), [
      "LEAVE now",
      "UNKNOWN 1",
      "STOP 1 north UNKNOWN, water in 15 min, stale readings",
    ])
  })
}

test "a watered bed's own readings can allow a wait past the end of its mark" {
  with_example_farm(() => {
    _ = ask(0m, "ON a KEY north")
    for since in [50m, 60m] {
      log_usual(since)
      log_at(since, "north", [(30m, "32"), (0m, "32")])
      log_at(since, "east", [(30m, "50"), (0m, "50")])
      expect_lines(
        ask(since, "CHECK b KEY"),
        if since == 50m {
          [
            "LEAVE in 135 min at 2027-03-01T13:05:00Z",
            "WATERED north, look again in 135 min, now 32F",
          ]
        } else {
          [
            "LEAVE in 135 min at 2027-03-01T13:15:00Z",
            "FIRST north in 150 min",
            "STOP 1 north in time, water in 150 min, limit 29.5F in 150 min, now 32F",
          ]
        },
      )
    }
  })
}

test "with every bed watered, they're listed in the farm's order, and none is first" {
  with_example_farm(() => {
    for bed in ["pond", "east"] { _ = ask(0m, "ON a KEY {bed}") }
    expect ask(0m, "ON a KEY north") == """
      VERDICT a 2027-03-01T10:00:00Z
      LEAVE in 60 min at 2027-03-01T11:00:00Z
      LATE 0
      UNKNOWN 0
      WATERED north, look again in 60 min, now 33.5F
      WATERED east, look again in 60 min, now 33.9F
      WATERED pond, look again in 952 min, now 36F
      """
  })
}

fn expect_error(request: Str, why: Str) {
  expect ask(0m, request).lines()[1..] == ["LEAVE now", "WHY {why}"]
}

test "an ON that's refused makes no mark, and an OFF ends one whatever else is wrong" {
  with_example_farm(() => {
    expect_error("ON a KEY North", "no bed named North")
    expect_error("ON b KEY home", "no bed named home")
    expect_error("ON c KEY north barn", "no bed named barn")
    expect_error("ON c KEY shed barn", "no bed named shed")
    expect_error("OFF c KEY shed barn", "no bed named shed")
    for request in ["ON d KEY", "ON e KEY north home x", "ON f WRONG north", "ON g KEY north a/b"] {
      expect ask(0m, request) == ""
    }

    expect watered_at(0m) == []
    _ = ask(0m, "ON c KEY north")
    for request in [
      "OFF d KEY",
      "OFF e KEY north home x",
      "OFF f WRONG north",
      "OFF g KEY north a/b",
    ] {
      expect ask(0m, request) == ""
    }

    expect watered_at(0m) == ["north"]
    write_file("bog/farm.json", "")
    expect ask(0m, "OFF g KEY north").starts_with("ERROR g ")
    expect ask(0m, "ON h KEY east").starts_with("ERROR h ")
    write_farm(example_farm)
    expect watered_at(0m) == []

    _ = ask(0m, "ON i KEY north")
    expect_error("OFF j KEY north barn", "no bed named barn")
    expect watered_at(0m) == []
  })
}

test "more trust lengthens a mark that's running, and brings back none that has run out" {
  with_example_farm(() => {
    _ = ask(0m, "ON a KEY north")
    _ = ask(30m, "ON a KEY east")
    write_farm(example_farm.with_caution("trust_minutes", 240))
    expect watered_at(60m) == ["east"]
    expect watered_at(200m) == ["east"]
    write_farm(example_farm.with_caution("trust_minutes", 170))
    expect watered_at(200m) == []
    write_farm(example_farm.with_caution("trust_minutes", 240))
    expect watered_at(200m) == []
  })
}

test "a mark stays with its bed when the farm's list changes" {
  with_example_farm(() => {
    _ = ask(0m, "ON a KEY north")
    write_farm(example_farm.edited("north", "x").edited("pond", "north"))
    expect watered_at(1m) == ["north"]
    write_farm(example_farm.edited("north", "x"))
    expect watered_at(2m) == []
    write_farm(example_farm)
    expect watered_at(3m) == ["north"]
  })
}

test "an OFF ends a mark even while the farm lacks its bed" {
  with_warm_beds(() => {
    log("north", "27", "27")
    expect_lines(ask(0m, "ON a KEY north"), ["WATERED north, look again in 60 min, now 27F"])

    write_farm(blooming_farm.edited("north", "x"))
    expect ask(0m, "OFF b KEY north")
      == "ERROR b 2027-03-01T10:00:00Z\nLEAVE now\nWHY no bed named north"

    write_farm(blooming_farm)
    expect_lines(verdict_at(0m), [
      "LEAVE now",
      "LATE 1",
      "STOP 1 north LATE, water in 15 min, limit 29.5F in 0 min, now 27F",
    ])
  })
}

test "a repeated ON neither lengthens nor revives a mark, until a restart forgets it" {
  with_example_farm(() => {
    _ = ask_with_north_stale(0m, "ON a KEY north")
    expect ask_with_north_stale(10m, "ON a KEY north").contains("\nLEAVE in 50 min ")
    expect ask(10m, "ON b KEY north").contains("\nLEAVE in 60 min ")
    for request in ["OFF c KEY north", "ON b KEY north", "ON b KEY north pond"] {
      expect_lines(ask(10m, request), ["LEAVE now", "UNKNOWN 1"])
    }

    scenarios.start([])
    expect ask(10m, "ON b KEY north").contains("\nLEAVE in 60 min ")
    scenarios.start([])
    expect_lines(ask(10m, "CHECK d KEY"), ["UNKNOWN 1"])
  })
}

test "another pager's ON isn't a repeat, though its tag is the same" {
  with_example_farm(() => {
    _ = ask_with_north_stale(0m, "ON a KEY north")
    expect ask_with_north_stale(10m, "ON a {other_key} north").contains("\nLEAVE in 60 min ")
  })
}

test "pagers that mark beds at once each see their own, and none is lost" {
  with_example_farm(() => {
    beds = ["north", "east", "pond"]
    _ = ask(0m, "ON a KEY pond")
    replies = simulate(only: [], () => tasks.map_index(6, pager => {
      udp_connect_to("pager{pager}", 8090)
      request = if pager % 3 == 2 { "OFF" } else { "ON" }
      write_bytes("pager{pager}", "{request} b {key} {beds[pager % 3]}", 10s).bytes().utf8_lossy()
    }))

    for pager, reply in replies {
      expect reply.starts_with("VERDICT b ")
      expect reply.contains("\nWATERED {beds[pager % 3]},") == (pager % 3 != 2)
    }

    expect watered_at(1m) == ["north", "east"]
  })
}

test "a frost ends a mark for good, once the water has had time to settle" {
  with_example_farm(() => {
    _ = ask(0m, "ON a KEY north")
    log_usual(20m)
    log_at(20m, "north", [(30m, "30"), (5m + 1s, "29.5"), (0m, "32")])
    expect_lines(ask(20m, "CHECK b KEY"), [
      "LEAVE in 40 min at 2027-03-01T11:00:00Z",
      "LATE 0",
      "WATERED north, look again in 40 min, now 32F, low 29.5F",
    ])

    log_at(20m, "north", [(30m, "30"), (5m, "29.5"), (0m, "32")])
    expect_lines(ask(20m, "CHECK c KEY"), [
      "LEAVE now",
      "LATE 1",
      "STOP 1 north LATE, water in 15 min, limit 29.5F in 0 min, now 32F, low 29.5F",
    ])

    for request in ["CHECK d KEY", "ON a KEY north"] {
      reply = ask(45m, request)
      expect reply.contains(" north UNKNOWN,") and not reply.contains("WATERED")
    }
  })
}

test "a new ON gives the water new time to settle, which the grower can set" {
  with_example_farm(() => {
    write_farm(example_farm.with_caution("settle_minutes", 5))
    _ = ask(0m, "ON a KEY north")
    log_at(10m, "north", [(0m, "28")])
    expect_lines(ask(10m, "ON b KEY north"), ["WATERED north, look again in 60 min, now 28F"])
    log_at(15m, "north", [(0m, "28")])
    expect watered_at(15m) == []
  })
}

// Marks north, gives it these readings 40 minutes later, and says whether it's still watered.
fn survives(readings: [(Duration, Str)]) -> Bool {
  _ = ask(0m, "ON a KEY north")
  log_at(40m, "north", readings)
  watered_at(40m) == ["north"]
}

test "a reading that's stale, ahead, above the limit or before a bad last line ends no mark" {
  readings: List<(Duration, Str)> = match each(0..4) {
    0 => [(20m + 1s, "28"), (0m, "33")]
    1 => [(-121s, "28")]
    2 => [(0m, "29.51")]
    else => [(5m, "28"), (0m, "-999")]
  }

  with_example_farm(() => { expect survives(readings) })
}

test "a fresh frost ends a mark, whatever the date of the last line" {
  // The warm line stands between them, so the frost isn't part of the last line's hour.
  last = each(0m, 10m, 30m, -3m, 48h, -48h)
  with_example_farm(() => {
    expect not survives([(each(20m, -2m), "28"), (1m, "33"), (last, "33")])
  })
}

test "a frost ends a mark if the hour is cut short, and not if a file can't be read" {
  with_example_farm(() => {
    write_file("bog/loggers/north/0.csv", "#".repeat(300_000) + "\n")
    expect not survives([(0m, "28")])
  })

  with_example_farm(() => {
    write_file("bog/loggers/north/0_folder.csv/x", "")
    expect survives([(0m, "28")])
    expect_lines(ask(40m, "CHECK b KEY"), [
      "WATERED north, look again in 20 min, logger files unreadable",
    ])
  })
}
