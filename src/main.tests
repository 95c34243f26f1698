// How the server starts and stops. The other tests of the whole server are in scenes/, by subject.
import server/scenarios { checkpoint, run_command, send_sigterm }
import ./farm_files { two_beds }
import ./scenes/harness { expect_lines, key, verdict_at, with_server, with_warm_beds }

with scenarios

test "the server doesn't start without its farm file" {
  scenarios.run(main, autostart: false, settings: ["PAGER_KEYS=bedside:{key}"], () => {
    result = run_command("--listen 127.0.0.1:8090 --farm bog")
    expect result.exit_code == 2
    expect result.stderr.contains("farm.json: no such file")
  })
}

test "a second server on the same address exits, and the first still answers" {
  with_warm_beds(() => {
    second = run_command("--listen 127.0.0.1:8090 --farm bog")
    expect second.exit_code == 1
    expect not second.stdout.contains("listening") and not second.stderr.contains("listening")
    expect_lines(verdict_at(0m), ["SAFE north east pond"])
  })
}

test "the server stops cleanly when it's told to" {
  with_server(two_beds, () => {
    since = checkpoint()
    send_sigterm()
    expect since.exit_codes() == [0]
  })
}
