// The clerk puts another vault in the place of one that's in use, on a simulated machine.
import io
import server/scenarios { main_host, read_file, run_command, start_command }
import ./main
import ./tender { command, deadline, outcome, stamps_in, upload, wait_until }

fn with_tool(scene: fn()) { scenarios.run(main.main, autostart: false, scene) }

fn expect_released(vault: Str, price: Str) {
  expect run_command("release {vault} {vault}.out").exit_code == 0
  expect read_file("{vault}.out/acme/bid/price") == price
}

test "a run whose vault is renamed leaves the new one alone" with scenarios {
  with_tool(() => {
    upload("acme/price", "100")
    wait_until(-10s)
    first = start_command(command)
    wait_until(-8s)
    main_host().run_function(() => io.rename("vault", "vault.old"))
    expect run_command("inbox vault --deadline {deadline - 5s}").exit_code == 0
    expect outcome("acme/price") == ("timely", "100")

    before = stamps_in("vault")
    expect first.wait_for_exit(1m) == 0
    expect stamps_in("vault") == before
    expect_released("vault", "100")
    expect run_command(command.replace("vault", "vault.old")).exit_code == 0
    expect_released("vault.old", "100")
  })
}
