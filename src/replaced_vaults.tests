// The clerk puts another vault in the place of one that's in use, on a simulated machine.
import file_details
import io
import sim
import server/scenarios { main_host, read_file, run_command, start_command, wait }
import ./tender { command, deadline, outcome, ruling, stamps_in, upload, wait_until, with_tool }

fn expect_released(vault: Str, price: Str) {
  expect run_command("release {vault} {vault}.out").exit_code == 0
  expect read_file("{vault}.out/acme/bid/price") == price
}

test "a run whose vault is renamed leaves the new one alone" with scenarios {
  with_tool(() => {
    upload("acme/price", "100")
    wait_until(-10s)
    first = start_command(command)
    wait_until(-8s)
    main_host().run_function(() => io.rename("vault", "vault.old"))
    expect run_command("inbox vault --deadline {deadline - 5s}").exit_code == 0
    expect outcome("acme/price") == ("timely", "100")

    before = stamps_in("vault")
    expect first.wait_for_exit(1m) == 0
    expect stamps_in("vault") == before
    expect_released("vault", "100")
    expect run_command(command.replace("vault", "vault.old")).exit_code == 0
    expect_released("vault.old", "100")
  })
}

type Replacement = renamed | relinked | removed | emptied

// Seals another tender in `other`. VAULT is a link if it's going to be pointed elsewhere.
fn prepare(how: Replacement) {
  upload("acme/price", "95")
  expect run_command("inbox other --deadline {deadline - 28s}").exit_code == 0
  upload("acme/price", "100")
  if how == :relinked {
    main_host().run_function(() => {
      io.make_private_folders("vault.old")
      file_details.make_symlink("vault.old", "vault")
    })
  }
}

// Puts the other tender in the vault's place. The first vault is then `vault.old`, if it's kept.
fn replace_vault(how: Replacement) {
  main_host().edit_disk(disk => disk.ignores_modes = true)  // Sealed trees are read-only.
  main_host().run_function(() => match how {
    :renamed => {
      io.rename("vault", "vault.old")
      io.rename("other", "vault")
    }
    :relinked => {
      io.remove("vault")
      file_details.make_symlink("other", "vault")
    }
    :removed => {
      io.remove_tree("vault")
      io.rename("other", "vault")
    }
    :emptied => {
      for name in io.list_names("vault") { io.remove_tree("vault/{name}") }
      for name in io.list_names("other") { io.rename("other/{name}", "vault/{name}") }
    }
  })
}

// No pass saw them finished, so they're a doubt.
fn settle_the_terms() {
  expect run_command(ruling("1", "set-aside").replace("vault", "vault.old")).exit_code == 0
}

test "however its vault is replaced, a run seals its own, or says by its next pass that it's lost"
    with scenarios {
  with_tool(() => {
    how = each(Replacement.all)
    prepare(how)
    process = start_command(command)
    offset = each(-19500ms, -1400ms, -30ms)
    wait_until(offset)
    main_host().pause(20ms)
    replace_vault(how)
    before = stamps_in("vault")
    has_news = each(false, true)
    if has_news { upload("acme/terms", "net 30") }

    if how is :renamed | :relinked {
      expect process.wait_for_exit(1m) == 0
      if has_news and offset == -30ms { settle_the_terms() }
      expect_released("vault.old", "100")
    } else {
      expect process.wait_for_exit(1s) == 1
      expect process.stderr().contains("this run has lost its vault")
    }

    expect stamps_in("vault") == before
    expect_released("vault", "95")
  })
}

// Replaces the vault at one of the file operations of a command. The last comes after it has ended.
fn replace_during(line: Str, how: Replacement, last_operation: Int) -> Int? {
  operation = each(1..=last_operation)
  process = start_command(line)
  (exit_code, before) = sim.pause_at_file_operation(
    operation,
    1m,
    () => process.wait_for_exit(1m),
    _ => {
      replace_vault(how)
      stamps_in("vault")
    },
  )
  if operation == last_operation { expect before is none }
  if before is some(stamps) { expect stamps_in("vault") == stamps } else { replace_vault(how) }
  exit_code
}

test "nor does it touch the other vault, at whichever step of the close that comes" with scenarios {
  set_time_limit(120s)
  with_tool(() => {
    how = each(Replacement.renamed, :relinked, :removed)
    prepare(how)
    earlier = start_command(command)
    wait(2s)
    earlier.signal(:kill)
    upload("acme/terms", "net 30")
    wait_until(1s)
    if replace_during(command, how, 300) == 0 and how != :removed {
      settle_the_terms()
      expect_released("vault.old", "100")
    }
  })
}

test "and nor does a ruling" with scenarios {
  set_time_limit(120s)
  with_tool(() => {
    how = each(Replacement.renamed, :relinked, :removed)
    prepare(how)
    wait_until(1s)
    expect run_command(command).exit_code == 0
    if replace_during(ruling("1", "set-aside"), how, 60) == 0 and how != :removed {
      expect_released("vault.old", "100")
    }
  })
}
