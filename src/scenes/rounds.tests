// How a round orders the stops, and how a slow one makes more of them.
import server/scenarios { run_command }
import ../farm_files { blooming_farm }
import ../main
import ./harness {
  ask, expect_lines, key, log, log_at, log_steady, log_usual, with_server, write_farm,
}

with scenarios

const usual_round = `["pond", "north", "east"]`

// With pond in bloom too, north has 60 minutes, pond 61 and east 62.
fn with_beds_due_together(round: Str, scene: fn()) {
  with_server(blooming_farm.with_round(round), () => {
    log_usual(0m)
    log("pond", "35.6", "33.6")
    scene()
  })
}

const usual_round_reply = """
  VERDICT a 2027-03-01T10:00:00Z
  LEAVE in 24 min at 2027-03-01T10:24:00Z
  FIRST north in 60 min
  LATE 0
  UNKNOWN 0
  STOP 1 pond in time, water in 32 min, limit 29.5F in 61 min, now 33.6F
  STOP 2 north in time, water in 50 min, limit 29.5F in 60 min, now 33.5F
  STOP 3 east in time, water in 62 min, limit 29.5F in 62 min, now 33.9F
  """

test "the stops follow the round, and go by their limits if it's empty or missing" {
  with_beds_due_together(usual_round, () => {
    expect ask(0m, "CHECK a KEY") == usual_round_reply
    for file in [blooming_farm.with_round("[]"), blooming_farm] {
      write_farm(file)
      expect_lines(ask(0m, "CHECK a KEY"), [
        "LEAVE in 4 min at 2027-03-01T10:04:00Z",
        "STOP 1 north in time, water in 19 min, limit 29.5F in 60 min, now 33.5F",
        "STOP 2 pond in time, water in 37 min, limit 29.5F in 61 min, now 33.6F",
        "STOP 3 east in time, water in 62 min, limit 29.5F in 62 min, now 33.9F",
      ])
    }
  })
}

test "the stops that a round leaves out come after those that it names" {
  with_beds_due_together(`["east"]`, () => {
    expect_lines(ask(0m, "CHECK a KEY"), [
      "LEAVE in 12 min at 2027-03-01T10:12:00Z",
      "STOP 1 east in time, water in 34 min, limit 29.5F in 62 min, now 33.9F",
      "STOP 2 north in time, water in 43 min, limit 29.5F in 60 min, now 33.5F",
      "STOP 3 pond in time, water in 61 min, limit 29.5F in 61 min, now 33.6F",
    ])
  })
}

test "a round that makes a bed late is kept, and the reply says so" {
  with_beds_due_together(usual_round, () => {
    log("north", "33", "31")
    expect_lines(ask(0m, "CHECK a KEY"), [
      "LEAVE now",
      "FIRST north in 22 min",
      "LATE 1",
      "STOP 1 pond in time, water in 8 min, limit 29.5F in 61 min, now 33.6F",
      "STOP 2 north LATE, water in 26 min, limit 29.5F in 22 min, now 31F",
      "STOP 3 east in time, water in 38 min, limit 29.5F in 62 min, now 33.9F",
    ])
  })
}

test "an unknown bed keeps its turn in the round" {
  with_beds_due_together(usual_round, () => {
    log_at(0m, "east", [(60m, "36"), (30m, "33.9")])
    expect_lines(ask(0m, "CHECK a KEY"), [
      "LEAVE now",
      "LATE 0",
      "UNKNOWN 1",
      "STOP 1 pond in time, water in 8 min, limit 29.5F in 61 min, now 33.6F",
      "STOP 2 north in time, water in 26 min, limit 29.5F in 60 min, now 33.5F",
      "STOP 3 east UNKNOWN, water in 38 min, stale readings",
    ])
  })
}

test "a round drives past safe beds, and doesn't reorder them" {
  with_beds_due_together(`["pond", "east", "north"]`, () => {
    log("pond", "50", "50")
    expect_lines(ask(0m, "CHECK a KEY"), [
      "LEAVE in 29 min at 2027-03-01T10:29:00Z",
      "STOP 1 east in time, water in 51 min, limit 29.5F in 62 min, now 33.9F",
      "STOP 2 north in time, water in 60 min, limit 29.5F in 60 min, now 33.5F",
      "SAFE pond",
    ])

    log("north", "45", "45")
    log("east", "48", "48")
    expect_lines(ask(0m, "CHECK a KEY"), [
      "SLEEP 480 min until 2027-03-01T18:00:00Z",
      "FIRST north in 930 min",
      "SAFE north east pond",
    ])
  })
}

test "a round starts from its top wherever she is, and drives past watered beds" {
  with_beds_due_together(usual_round, () => {
    expect_lines(ask(0m, "CHECK a KEY east"), [
      "LEAVE in 10 min at 2027-03-01T10:10:00Z",
      "STOP 1 pond in time, water in 32 min, limit 29.5F in 61 min, now 33.6F",
      "STOP 2 north in time, water in 50 min, limit 29.5F in 60 min, now 33.5F",
      "STOP 3 east in time, water in 62 min, limit 29.5F in 62 min, now 33.9F",
    ])
    expect_lines(ask(0m, "ON b KEY pond pond"), [
      "LEAVE in 32 min at 2027-03-01T10:32:00Z",
      "STOP 1 north in time, water in 50 min, limit 29.5F in 60 min, now 33.5F",
      "STOP 2 east in time, water in 62 min, limit 29.5F in 62 min, now 33.9F",
      "WATERED pond, look again in 60 min, now 33.6F",
    ])
  })
}

test "a round doesn't break a tie for FIRST" {
  with_beds_due_together(`["pond", "east", "north"]`, () => {
    log("pond", "35.5", "33.5")
    expect_lines(ask(0m, "CHECK a KEY"), [
      "LEAVE in 18 min at 2027-03-01T10:18:00Z",
      "FIRST north in 60 min",
      "STOP 1 pond in time, water in 26 min, limit 29.5F in 60 min, now 33.5F",
      "STOP 2 east in time, water in 51 min, limit 29.5F in 62 min, now 33.9F",
      "STOP 3 north in time, water in 60 min, limit 29.5F in 60 min, now 33.5F",
    ])
  })
}

const bad_rounds: List<Text> = [
  `["pond", "barn"]`,
  `["Pond"]`,
  `["home", "pond"]`,
  `["pond", "north", "pond"]`,
  `"pond"`,
]

test "a bad round wakes the watcher, until it's mended" {
  with_beds_due_together(usual_round, () => {
    for round in bad_rounds {
      write_farm(blooming_farm.with_round(round))
      lines = ask(0m, "CHECK a KEY").lines()
      expect lines is ["ERROR a 2027-03-01T10:00:00Z", "LEAVE now", _]
      expect lines[2].starts_with("WHY ") and lines[2].contains("round")

      write_farm(blooming_farm.with_round(usual_round))
      expect ask(0m, "CHECK a KEY") == usual_round_reply
    }
  })
}

test "the server doesn't start with a bad round" {
  scenarios.run(main.main, autostart: false, settings: ["PAGER_KEYS=bedside:{key}"], () => {
    for round in bad_rounds {
      write_farm(blooming_farm.with_round(round))
      result = run_command("--listen 127.0.0.1:8090 --farm bog")
      expect result.exit_code == 2 and result.stderr.contains("round")
    }
  })
}

test "a bed that she'd miss after her round is a late stop, and is safe without the round" {
  bog = blooming_farm.with_caution("look_ahead_minutes", 10)
  with_server(bog.with_round(`["north"]`), () => {
    log_steady([("pond", "30.08"), ("north", "30.09"), ("east", "30.34")])
    expect ask(0m, "CHECK a KEY") == """
      VERDICT a 2027-03-01T10:00:00Z
      LEAVE now
      FIRST pond in 34 min
      LATE 1
      UNKNOWN 0
      STOP 1 north in time, water in 15 min, limit 29.5F in 35 min, now 30.09F
      STOP 2 pond in time, water in 33 min, limit 29.5F in 34 min, now 30.08F
      STOP 3 east LATE, water in 58 min, limit 29.5F in 50 min, now 30.34F
      """

    write_farm(bog.with_round("[]"))
    expect_lines(ask(0m, "CHECK a KEY"), ["LEAVE in 9 min at 2027-03-01T10:09:00Z", "SAFE east"])
  })
}

test "a bed that cuts her wait is a stop" {
  bog = blooming_farm.with_caution("look_ahead_minutes", 60)
  with_server(bog.with_round(`["north", "pond"]`), () => {
    log_steady([("pond", "30.9"), ("north", "30.92"), ("east", "31.14")])
    expect ask(0m, "CHECK a KEY") == """
      VERDICT a 2027-03-01T10:00:00Z
      LEAVE in 40 min at 2027-03-01T10:40:00Z
      FIRST pond in 84 min
      LATE 0
      UNKNOWN 0
      STOP 1 north in time, water in 55 min, limit 29.5F in 85 min, now 30.92F
      STOP 2 pond in time, water in 73 min, limit 29.5F in 84 min, now 30.9F
      STOP 3 east in time, water in 98 min, limit 29.5F in 98 min, now 31.14F
      """
  })
}

test "a bed stays safe if its water would be on in the very minute of its limit" {
  bog = blooming_farm.with_caution("look_ahead_minutes", 10)
  with_server(bog.with_round(`["north"]`), () => {
    log_steady([("pond", "30.08"), ("north", "30.09"), ("east", "30.47")])
    expect_lines(ask(0m, "CHECK a KEY"), [
      "LEAVE now",
      "LATE 0",
      "STOP 3 east in time, water in 58 min, limit 29.5F in 58 min, now 30.47F",
    ])

    log_steady([("east", "30.49")])
    expect_lines(ask(0m, "CHECK a KEY"), ["LEAVE in 1 min at 2027-03-01T10:01:00Z", "SAFE east"])
  })
}

test "a new stop takes its turn in the round, which can make another bed a stop" {
  four_beds = blooming_farm.with_bed("west", "east").with_round(`["north", "east"]`)
  with_server(four_beds.with_caution("look_ahead_minutes", 10), () => {
    log_steady([("pond", "29.8"), ("north", "29.9"), ("east", "30.4"), ("west", "30.7")])
    expect ask(0m, "CHECK a KEY") == """
      VERDICT a 2027-03-01T10:00:00Z
      LEAVE now
      FIRST pond in 18 min
      LATE 2
      UNKNOWN 0
      STOP 1 north in time, water in 15 min, limit 29.5F in 24 min, now 29.9F
      STOP 2 east in time, water in 27 min, limit 29.5F in 54 min, now 30.4F
      STOP 3 pond LATE, water in 49 min, limit 29.5F in 18 min, now 29.8F
      STOP 4 west LATE, water in 76 min, limit 29.5F in 72 min, now 30.7F
      """
  })
}
