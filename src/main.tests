// Starting and stopping. The requests are tested in scenes/ and model.tests.
import server/scenarios { checkpoint, run_command, send_sigterm }
import ./scenes/client { add, with_server }

with scenarios

test "a server that's told it has wells won't start without them, and call everything clear" {
  scenarios.run(main, autostart: false, settings: ["DATA_THERE=1"], () => {
    run = run_command("--listen 127.0.0.1:8090")
    expect run.exit_code == 2 and run.stdout == ""
    expect run.stderr.contains("DATA_THERE")
  })
}

test "a shutdown doesn't wait for an idle client" {
  with_server(() => {
    _ = add("a drilled 0 0 0 0 0", "100 0 0")
    since = checkpoint()
    send_sigterm()
    expect since.exit_codes() == [0]
    expect checkpoint().at - since.at < 1000
  })
}
