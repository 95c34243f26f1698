// Which keys the server starts with, and that only those are answered.
import json
import shlex
import server/scenarios { run_command }
import ../farm_files { beds_near_home, two_beds }
import ../main
import ./harness { check, key, other_key, send, with_server }

with scenarios

test "a request without a pager's key gets no reply" {
  with_server(two_beds, () => {
    for wrong in ["", "bedside", key[1..], "{key}0"] { expect send("CHECK 17 {wrong}") == "" }
    expect check().starts_with("VERDICT")
  })
}

test "the server doesn't start without a key" {
  scenarios.run(main.main, autostart: false, files: [("bog/farm.json", two_beds.json)], () => {
    result = run_command("--listen 127.0.0.1:8090 --farm bog")
    expect result.exit_code == 2
    expect result.stderr.contains("PAGER_KEYS")
  })
}

const key_rule = "16 to 400 bytes with no white space"

// `setting` is the value of PAGER_KEYS, and `keys` are what the message mustn't show.
fn expect_keys_refused(setting: Str, keys: [Text], reason: Str = key_rule) {
  scenarios.run(main.main, autostart: false, files: [("bog/farm.json", two_beds.json)], () => {
    command = scenarios.start_command(
      "PAGER_KEYS={shlex.quote(setting)} --listen 127.0.0.1:8090 --farm bog"
    )
    expect command.wait_for_exit(10s) == 2
    expect command.stdout() == ""
    expect command.stderr().contains("PAGER_KEYS") and command.stderr().contains(reason)
    for secret in keys { expect not command.stderr().contains(secret) }
  })
}

test "the server doesn't start with a key that can never work, or with none" {
  setting =
    each("a:cold night on the bog", "a:{key} b:{other_key}", "\{}", "a:{key.pad_end(401, '0')}", "")

  expect_keys_refused(setting, ["cold night", key, other_key])
}

test "the server doesn't start with a key that's soon guessed" {
  expect_keys_refused(each("a:4821", "a:{key},b:4821", "a:{key[..15]}"), ["4821", key[..15]])
}

// Each of the keys has to end a mark, in a request whose other words are as long as they can be.
fn expect_keys_work(setting: Str, keys: [Text]) {
  name = "n".repeat(32)
  with_server(beds_near_home([name]), () => {
    scenarios.start(["PAGER_KEYS={setting}"])
    for one in keys {
      expect send("ON {name} {one} {name} {name}\r\n").contains("\nWATERED {name},")
      expect send("OFF {name} {one} {name} {name}\r\n").contains("\nSTOP 1 {name} ")
    }
  })
}

test "the shortest key and the longest both work in the longest request" {
  one = each(key[..16], key.pad_end(400, '0'))
  expect_keys_work("a:{one}", [one])
}

test "a key can't be listed twice, but a name can" {
  expect_keys_refused("a:{key},b:{key}", [key], reason: "PAGER_KEYS")
  expect_keys_work("a:{key},a:{other_key}", [key, other_key])
}

table Filling    | text: Str | is_space: Bool {
  plain          | "k"       | false
  colon          | ":"       | false
  brace          | "}"       | false
  accent         | "é"       | false
  space          | " "       | true
  tab            | "\t"      | true
  no_break_space | "\u{a0}"  | true
}

// A key's size is at one of its limits or a little past it, and one character may be odd.
type Excess = Int where 0 <= it <= 2
data DrawnKey { is_long: Bool, excess: Excess, filling: Filling }

fn DrawnKey.text(self, number: Int) -> Text {
  size = if @is_long { 400 + @excess } else { 16 - @excess }
  start = "key{number}{@filling.text}"
  start + "z".repeat(size - start.size)
}

fn DrawnKey.is_good(self) -> Bool { @excess == 0 and not @filling.is_space }

test "the server starts only if all of its keys keep the rule, and then each of them works" (
  drawn: [DrawnKey],
) {
  only_good = each(false, true)
  kept = drawn.filter(one => one.is_good() or not only_good)
  chosen = kept.first_items(3)
  keys = List.filled_by(chosen.size, at => chosen[at].text(at))
  setting = if each(false, true) {
    json.encode(Map.of(keys, one => (one, Text("a pager"))))
  } else {
    keys.map(one => "a pager:{one}").join(",")
  }

  if not chosen.is_empty() and chosen.all(one => one.is_good()) {
    expect_keys_work(setting, keys)
  } else {
    expect_keys_refused(setting, keys)
  }
}
