// Starting and stopping the server. The other tests that run it are in scenes/, by subject.
import server/scenarios { checkpoint, send_sigterm }
import ./scenes/helpers { token_of, with_ship }

with scenarios

test "the server won't start with an unknown console, or with nobody to take control" {
  tokens = each("center:{token_of("a")},galley:{token_of("b")}", "port_wing:{token_of("a")}")
  scenarios.run(main, autostart: false, settings: ["CONSOLES={tokens}"], () => {
    ended = scenarios.run_command("--listen 127.0.0.1:8090")
    expect ended.exit_code == 2 and ended.stderr.contains("CONSOLES: ")
  })
}

test "a shutdown is prompt and clean" {
  with_ship(() => {
    since = checkpoint()
    send_sigterm()
    expect since.exit_codes() == [0] and checkpoint().at - since.at < 1000
  })
}
