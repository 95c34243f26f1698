// Which datagrams are requests, and that each request gets its own reply.
import tasks
import server/scenarios { udp_connect_to, write_bytes }
import ../farm_files { two_beds }
import ./harness { ask, check, key, log, send, with_example_farm, with_server, with_warm_beds }

with scenarios

test "pagers that ask at once each get their own reply" {
  with_server(two_beds, () => {
    log("north", "50", "50")
    log("east", "50", "50")
    replies = simulate(only: [], () => tasks.map_index(10, tag => {
      udp_connect_to("pager{tag}", 8090)
      write_bytes("pager{tag}", "CHECK {tag} {key}", 10s).bytes().utf8_lossy()
    }))

    for tag, reply in replies {
      expect reply.starts_with("VERDICT {tag} ") and reply.ends_with("\nSAFE north east\n")
    }
  })
}

test "a datagram that isn't a request gets no reply" {
  with_server(two_beds, () => {
    for text in ["CHECK", "CHECK 1 {key} home 2", "CHECK a/b {key}", "HELLO 17 {key}", check()] {
      expect send(text) == ""
    }

    expect send([0xff, 0]) == ""
    expect check().starts_with("VERDICT")
  })
}

test "a request has at most 512 bytes and a verb in capitals, and tabs can part its words" {
  with_warm_beds(() => {
    expect send("CHECK a {key}".pad_end(512)).starts_with("VERDICT a ")
    expect send("CHECK\ta\t{key}").starts_with("VERDICT a ")
    expect send("CHECK a {key}".pad_end(513)) == ""
    expect send("check a {key}") == ""
  })
}

type Stray = bytes(List<u8>) | wrong_key(Text) | wrong_verb | bad_tag | extra_word | too_long

fn Stray.datagram(self) -> List<u8> {
  match self {
    :bytes(bytes) => bytes
    :wrong_key(ending) => concat(["OFF 1 0{key}{ending} north"])
    :wrong_verb => concat(["HELLO 1 {key}"])
    :bad_tag => concat(["OFF a/b {key} north"])
    :extra_word => concat(["OFF 1 {key} north home 2"])
    :too_long => concat(["OFF 1 {key} north".pad_end(600)])
  }
}

// Work takes no time in a scene, so any delay is time that the server spent idle.
test "no strays hold up the request behind them, get a reply or end a mark" (strays: [Stray]) {
  with_example_farm(() => {
    expected = ask(0m, "ON a KEY north")
    :ok(stranger) = Udp.connect("127.0.0.1", 8090) else panic("there's no socket")
    for stray in strays.first_items(10) {
      for _ in 0..10 { expect Udp.write(stranger, stray.datagram()) is :sent }
    }

    asked = Clock.monotonic()
    expect ask(0m, "CHECK a KEY") == expected
    behind_strays = Clock.monotonic() - asked

    asked_again = Clock.monotonic()
    expect ask(0m, "CHECK a KEY") == expected
    expect behind_strays == Clock.monotonic() - asked_again

    var reply = List<u8>()
    expect Udp.receive_now(stranger, edit reply, 65_507) is :empty
  })
}
