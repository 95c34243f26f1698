// These tests run the real main on a simulated network, disk and clock. Each begins just after
// 09:00 UTC on 2027-03-01.
import server/scenarios {
  checkpoint, run_command, send_sigterm, udp_connect_to, write_bytes, write_file,
}

with scenarios

const farm_json = """
  \{
    "stages": \{"white bud": 20, "bloom": 29.5},
    "beds": [
      \{"name": "north", "stage": "bloom", "pump_minutes": 5},
      \{"name": "east", "stage": "white bud", "pump_minutes": 8}
    ],
    "roads": [
      \{"from": "home", "to": "north", "minutes": 10},
      \{"from": "east", "to": "north", "minutes": 4}
    ]
  }
  """

fn with_server(scene: fn()) {
  scenarios.run(
    main,
    settings: ["--listen", "127.0.0.1:8090", "--farm", "bog"],
    files: [("bog/farm.json", farm_json)],
    () => {
      udp_connect_to("pager", 8090)
      scene()
    },
  )
}

fn send(datagram: [u8]) -> Text { write_bytes("pager", datagram, 1s).bytes().utf8_lossy() }

fn check() -> Text { send("CHECK 17\n") }

test "a reply repeats the tag, and names each bed with its limit" {
  with_server(() => {
    reply = check()
    expect reply.starts_with("VERDICT 17 2027-03-01T09:00:")
    expect reply.ends_with("LEAVE now\nSTOP north bears 29.50F\nSTOP east bears 20.00F\n")
  })
}

test "a datagram that isn't a request gets no reply" {
  with_server(() => {
    for text in ["CHECK", "CHECK 1 2", "CHECK a/b", "HELLO 17", check()] { expect send(text) == "" }
    expect send([0xff, 0]) == ""
    expect check().starts_with("VERDICT")
  })
}

test "a farm file that breaks in the night wakes the watcher, until it's mended" {
  with_server(() => {
    write_file("bog/farm.json", farm_json.replace(`"bloom": 29.5`, `"hook": 29.5`))
    reply = check()
    expect reply.starts_with("ERROR 17 ")
    expect reply.ends_with("\nLEAVE now\nWHY farm.json: north's stage isn't in stages\n")

    write_file("bog/farm.json", farm_json)
    expect check().starts_with("VERDICT")
  })
}

test "the server doesn't start without its farm file" {
  scenarios.run(main, autostart: false, () => {
    result = run_command("--listen 127.0.0.1:8090 --farm bog")
    expect result.exit_code == 2
    expect result.stderr.contains("farm.json: no such file")
  })
}

test "the server stops cleanly when it's told to" {
  with_server(() => {
    since = checkpoint()
    send_sigterm()
    expect since.exit_codes() == [0]
  })
}
