// What becomes of a mark when the server's clock is put back.
import server/scenarios
import ./harness {
  ask, expect_lines, log_at, set_clock, watered_at, with_example_farm, with_warm_beds,
}

with scenarios

test "putting the clock back doesn't lengthen a mark" {
  with_example_farm(() => {
    _ = ask(0m, "ON a KEY north")
    scenarios.wait(59m, jumps: 1)
    expect watered_at(-1h) == ["north"]
    scenarios.wait(1m, jumps: 1)
    expect watered_at(-1h) == []
  })
}

test "a frost ends a mark that was made while the clock was fast" {
  with_warm_beds(() => {
    _ = ask(1h, "ON a KEY north")
    set_clock(0m)
    scenarios.wait(15m, jumps: 1)
    log_at(15m, "north", [(30m, "30"), (1s, "27")])
    expect_lines(ask(15m, "CHECK b KEY"), [
      "LEAVE in 45 min at 2027-03-01T11:00:00Z",
      "WATERED north, look again in 45 min, now 27F",
    ])

    log_at(15m, "north", [(30m, "30"), (0m, "27")])
    expect_lines(ask(15m, "CHECK c KEY"), [
      "LEAVE now",
      "LATE 1",
      "STOP 1 north LATE, water in 15 min, limit 29.5F in 0 min, now 27F",
    ])
  })
}

test "a mark's date goes back with the clock, even if the clock stays past it" {
  with_warm_beds(() => {
    _ = ask(0m, "ON a KEY north")
    set_clock(0m)
    scenarios.wait(20m, jumps: 1)
    log_at(5m, "north", [(1s, "27")])
    expect_lines(ask(10m, "CHECK b KEY"), ["WATERED north, look again in 40 min, now 27F"])
    log_at(5m, "north", [(0m, "27")])
    expect_lines(ask(10m, "CHECK c KEY"), ["LEAVE now", "LATE 1"])
  })
}
