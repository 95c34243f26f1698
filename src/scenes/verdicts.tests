// The verdict on an ordinary night, and how her place and an edit to farm.json change it.
import server/scenarios
import ../farm_files { two_beds }
import ./harness {
  ask, check, expect_lines, log, log_at, verdict_at, with_example_farm, with_server, with_warm_beds,
  write_farm,
}

with scenarios

test "the reply names the beds at risk, their order and when to leave" {
  with_server(two_beds, () => {
    log("north", "35.5", "33.5")
    log("east", "28", "25.5")
    expect verdict_at(5m) == """
      LEAVE in 34 min at 2027-03-01T10:39:00Z
      FIRST north in 55 min
      LATE 0
      UNKNOWN 0
      STOP 1 north in time, water in 49 min, limit 29.5F in 55 min, now 33.5F
      STOP 2 east in time, water in 61 min, limit 20F in 61 min, now 25.5F
      """
  })
}

test "the reply says how many beds are late" {
  with_server(two_beds, () => {
    log("north", "33.5", "31")
    log("east", "24.5", "22")
    expect verdict_at(1m) == """
      LEAVE now
      FIRST north in 17 min
      LATE 1
      UNKNOWN 0
      STOP 1 north in time, water in 15 min, limit 29.5F in 17 min, now 31F
      STOP 2 east LATE, water in 27 min, limit 20F in 23 min, now 22F
      """
  })
}

test "temperatures around zero keep their sign, and lose their trailing zeros" {
  with_warm_beds(() => {
    log_at(0m, "north", [(5m, "-0.50"), (0m, "0.00")])
    expect_lines(verdict_at(0m), [
      "STOP 1 north LATE, water in 15 min, limit 29.5F in 0 min, now 0F, low -0.5F",
    ])
  })
}

test "warm beds are safe, until their loggers fall silent" {
  with_server(two_beds, () => {
    log("north", "50", "50")
    log("east", "50", "50")
    expect verdict_at(20m) == """
      SLEEP 480 min until 2027-03-01T18:20:00Z
      FIRST north in 1210 min
      LATE 0
      UNKNOWN 0
      SAFE north east
      """
    expect verdict_at(21m) == """
      LEAVE now
      LATE 0
      UNKNOWN 2
      STOP 1 north UNKNOWN, water in 15 min, stale readings
      STOP 2 east UNKNOWN, water in 27 min, stale readings
      """
  })
}

test "the drives start from the place that's given, which isn't remembered" {
  with_example_farm(() => {
    expect ask(0m, "CHECK a KEY north") == """
      VERDICT a 2027-03-01T10:00:00Z
      LEAVE in 45 min at 2027-03-01T10:45:00Z
      FIRST north in 60 min
      LATE 0
      UNKNOWN 0
      STOP 1 north in time, water in 50 min, limit 29.5F in 60 min, now 33.5F
      STOP 2 east in time, water in 62 min, limit 29.5F in 62 min, now 33.9F
      SAFE pond
      """
    for request in ["CHECK b KEY", "CHECK c KEY home"] {
      expect_lines(ask(0m, request), ["LEAVE in 35 min at 2027-03-01T10:35:00Z"])
    }
  })
}

test "a place that the farm lacks is an error, and one that isn't a name gets no reply" {
  with_example_farm(() => {
    for place in ["barn", "North", "HOME"] {
      expect ask(0m, "CHECK a KEY {place}")
        == "ERROR a 2027-03-01T10:00:00Z\nLEAVE now\nWHY no bed named {place}"
    }

    for place in ["a/b", "x".repeat(33)] { expect ask(0m, "CHECK a KEY {place}") == "" }
  })
}

test "a new growth stage counts from the next request" {
  with_server(two_beds, () => {
    log("north", "50", "50")
    log("east", "29", "29")
    expect verdict_at(1m).starts_with("SLEEP")
    write_farm(two_beds.all_in_bloom())
    expect verdict_at(2m).starts_with("LEAVE now\nFIRST east in 0 min\nLATE 1\n")
  })
}

test "a farm file that breaks in the night wakes the watcher, until it's mended" {
  with_server(two_beds, () => {
    write_farm(two_beds.edited(`"bloom": 29.5`, `"hook": 29.5`))
    reply = check()
    expect reply.starts_with("ERROR 17 ")
    expect reply.ends_with("\nLEAVE now\nWHY farm.json: north's stage isn't in stages\n")

    write_farm(two_beds)
    expect check().starts_with("VERDICT")
  })
}
