// What the pager is told when the disk hangs, or anything else fails.
import file_details
import server/scenarios { set_disk_fault, udp_connect_to, write_file }
import ../farm
import ../farm_files { two_beds }
import ./harness { check, log, with_server, write_farm }
import ../nights { freezing }

with scenarios

test "a disk that hangs wakes the watcher, and doesn't silence the server" {
  with_server(two_beds, () => {
    log("north", "50", "50")
    log("east", "50", "50")

    set_disk_fault(:stalled("bog/loggers/north"))
    expect check().ends_with("UNKNOWN, water in 15 min, logger files unreadable\nSAFE east\n")

    set_disk_fault(:stalled("bog"))
    expect check().ends_with("\nLEAVE now\nWHY farm.json: it wasn't read in time\n")

    set_disk_fault(:ok)
    expect check().ends_with("\nSAFE north east\n")
  })
}

// Every bed is freezing, but those that are marked log to a mount that has hung.
fn check_with_hung(is_hung: [Bool]) -> Text {
  write_farm(nights.farm_file(List.filled(is_hung.size, freezing)))
  write_file("bog/loggers/mount/tonight.csv", freezing.log_file())
  for at, hangs in is_hung {
    folder: Path = "bog/loggers/bed{at}"
    if hangs {
      scenarios.main_host().run_function(() => file_details.make_symlink("mount", folder))
    } else {
      write_file("{folder}/tonight.csv", freezing.log_file())
    }
  }

  set_disk_fault(:stalled("bog/loggers/mount"))
  check()
}

test "four beds on a disk that hangs don't hide a freezing one" {
  with_server(two_beds, () => {
    reply = check_with_hung([true, true, true, true, false])
    expect reply.contains("\nFIRST bed4 in 0 min\nLATE 1\nUNKNOWN 4\nSTOP 1 bed4 LATE,")
  })
}

fn expect_only_hung_beds_unknown(is_hung: [Bool]) {
  with_server(two_beds, () => {
    reply = check_with_hung(is_hung)
    for at, hangs in is_hung {
      expect reply.contains(if hangs { " bed{at} UNKNOWN," } else { " bed{at} LATE," })
    }
  })
}

test "whichever beds' files hang, the others are judged by their own" (is_hung: [Bool]) {
  expect_only_hung_beds_unknown([true] + is_hung.first_items(15))
}

test "the largest farm's last bed is judged, though all the others hang" {
  expect_only_hung_beds_unknown(List.filled(farm.max_beds - 1, true) + [false])
}

test "whatever fails, a freezing bed is never slept through" {
  with_server(two_beds, () => {
    log("north", "31", "29")
    log("east", "50", "50")
    simulate(() => {
      reply = check()
      expect reply.is_empty() or reply.lines()[1] == "LEAVE now"
      expect not reply.contains("SAFE north")
    })

    udp_connect_to("pager", 8090)
    expect check().contains("\nLEAVE now\n")
  })
}
