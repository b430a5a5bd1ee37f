// These tests run the `release` command on a simulated machine.
import file_details
import sim
import server/scenarios {
  CommandResult, main_host, power_loss, read_file, run_command, start_command, write_file,
}
import ./tender { command, remove_inbox, ruling, seal_after_an_outage, tree, upload, with_tool }
import ./subpaths

fn rule_on_the_outage() {
  seal_after_an_outage()
  remove_inbox()
  for (which, choice) in [
    ("not-seen-finished", "earlier"),
    ("not-seen-finished", "set-aside"),
    ("1", "set-aside"),
    ("2", "none"),
  ] {
    expect run_command(ruling(which, choice)).exit_code == 0
  }
}

fn names_in(folder: Path) -> List<Text> { main_host().run_function(() => io.list_names(folder)) }

fn bid(folder: Path) -> List<Text> {
  tree("{folder}/bid").map(((name, contents)) => "{name}={contents.utf8_lossy()}")
}

// The release fails with this in its message, and leaves nothing behind.
fn expect_refusal(out: Str, trouble: Str) {
  before = (names_in("."), names_in("vault"))
  run = run_command("release vault {out}")
  expect (run.exit_code, run.stdout) == (1, "")
  expect run.stderr.contains(trouble)
  expect (names_in("."), names_in("vault")) == before
}

test "each bid is released as ruled, and again after another ruling" with scenarios {
  with_tool(() => {
    rule_on_the_outage()
    before = tree("vault")
    expect run_command("release vault out") == CommandResult {
      stdout: """
        "acme": 1 timely, 1 by ruling
        "bolt": 0 timely, 1 by ruling
        "crane": 0 timely, 0 by ruling
        Released 3 bids.

        """,
    }

    expect tree("vault") == before
    expect bid("out/acme") == ["plan=bridge", "price=90"]
    expect bid("out/bolt") == ["price=95"] and bid("out/crane").is_empty()
    for (bidder, choices) in [
      ("acme", `"price" earlier, "price" set-aside`),
      ("bolt", `"price" set-aside, "old" none`),
      ("crane", ""),
    ] {
      expect names_in("out/{bidder}") == ["SHA256SUMS", "bid", "receipt.txt", "rulings.txt"]
      expect read_file("out/{bidder}/receipt.txt") == read_file("vault/sealed/{bidder}/receipt.txt")
      lines = (read_file("out/{bidder}/rulings.txt") else panic("it was listed")).lines()
      expect lines.map(line => copy line.cut_text(" at ").0).join(", ") == choices

      sums = tree("out/{bidder}")
        .filter(((name, _)) => name != "SHA256SUMS")
        .map(((name, data)) => { "{codec.hex(sha256.sha256(data))}  {name}\n" })

      expect read_file("out/{bidder}/SHA256SUMS") == sums.join("")
    }

    for (name, _) in tree("out") {
      found = main_host().run_function(() => {
        file_details.metadata_in(io.Folder.open_to_read("out"), name) else panic("it was listed")
      })

      expect (found.kind, found.mode, found.links) == (:file, 0o400, 1)
    }

    expect run_command(ruling("1", "earlier")).exit_code == 0
    expect run_command("release vault again/").exit_code == 0
    expect bid("again/acme") == ["plan=bridge", "price=100"]
    expect bid("out/acme") == ["plan=bridge", "price=90"]
  })
}

test "nothing is released until the vault is sealed and no doubt is open" with scenarios {
  with_tool(() => {
    expect run_command("release vault out").exit_code == 1
    seal_after_an_outage()
    expect_refusal("out", "3 of the doubts still open")
    expect run_command(ruling("not-seen-finished", "none")).exit_code == 0
    expect_refusal("out", "1 of the doubts still open")
    for wrong in ["release vault", "release vault out more", "release vault out --take none"] {
      expect run_command(wrong).exit_code == 2
    }
  })
}

test "late files are never released, and OUT has to be new and outside the vault" with scenarios {
  with_tool(() => {
    for path in ["acme/price.txt", "acme/forms/bond.txt", "bolt/price.txt"] {
      write_file("rule/{path}", "100\n")
    }

    expect run_command("./rule vault --deadline 2020-01-01T12:00:00Z").exit_code == 0
    expect run_command("doubts vault").stdout == "Doubts: 0. Open: 0.\n"
    expect run_command(ruling("1", "set-aside")).exit_code == 1
    main_host().run_function(() => {
      io.make_folders("empty")
      file_details.make_symlink("vault", "shortcut")
      file_details.make_symlink("nowhere", "dangling")
    })

    for out in ["vault/out", "vault/sealed/acme/out", "shortcut/out", "empty/../vault/out"] {
      expect_refusal(out, "inside the vault")
    }

    expect run_command("release vault out").stdout
      == "\"acme\": 0 timely, 0 by ruling\n\"bolt\": 0 timely, 0 by ruling\nReleased 2 bids.\n"
    expect bid("out/acme").is_empty()
    for out in ["out", "empty", "dangling", "."] { expect_refusal(out, "already exists") }
    expect_refusal("absent/../vault/out", "absent")
    expect run_command("release vault absent/out").exit_code == 0
  })
}

type Damage = changed | added_to | removed | made_a_link

test "a receipt or a file that's amiss is named, until it's put back" with scenarios {
  with_tool(() => {
    rule_on_the_outage()
    name = each("bolt/set-aside/price", "acme/bid/plan", "crane/receipt.txt")
    path = "vault/sealed/{name}"
    intact = main_host().run_function(() => io.Folder.open_to_read("vault/sealed").read_text(name))
    damage = each(Damage.all)
    main_host().run_function(() => {
      top = io.Folder.open_to_edit(".")
      file_details.set_metadata(top, subpaths.parent(path), mode: 0o700)
      top.rename(path, "spare")
      match damage {
        :changed => top.save(path, "?{intact[1..]}")
        :added_to => top.save(path, "{intact}\n")
        :removed => {}
        :made_a_link => {
          file_details.make_symlink("spare", "link")
          top.rename("link", path)
        }
      }
    })

    expect_refusal("out", name)
    main_host().run_function(() => io.Folder.open_to_edit(".").rename("spare", path))
    expect run_command("release vault out").exit_code == 0
  })
}

test "a damaged record stops a release, and a version that's left out doesn't" with scenarios {
  with_tool(() => {
    rule_on_the_outage()
    main_host().edit_disk(disk => disk.write_file("vault/sealed/acme/bid/price", "999"))
    expect run_command("release vault first").exit_code == 0
    main_host().edit_disk(disk => disk.write_file("vault/rulings", ""))
    expect_refusal("out", "record of rulings is damaged")
  })
}

test "no name that a bidder gives a file stops the release" with scenarios {
  with_tool(() => {
    for name in [".partial-tree-of-out/x", "receipt.txt", "a\\\n"] { upload("acme/{name}", "1") }
    expect run_command(command).exit_code == 0
    expect run_command("release vault out").stdout
      == "\"acme\": 3 timely, 0 by ruling\nReleased 1 bid.\n"
  })
}

const last_operation = 400

type Fault = kill | power_cut | disk_error | another_release

test "OUT appears whole or not at all, whatever happens at each step" with scenarios {
  set_time_limit(120s)
  with_tool(() => {
    rule_on_the_outage()
    expect run_command("release vault whole").exit_code == 0
    before = names_in(".")
    operation = each(1..=last_operation)
    fault = each(Fault.all)
    process = start_command("release vault out")
    (exit_code, struck) = sim.pause_at_file_operation(
      operation,
      1m,
      () => process.wait_for_exit(1m),
      _ => match fault {
        :kill => process.signal(:kill)
        :power_cut => power_loss()
        :disk_error => main_host().edit_disk(disk => disk.failing_calls = [0])
        :another_release => _ = run_command("release vault out")
      },
    )
    if operation == last_operation { expect struck is none }
    main_host().edit_disk(disk => disk.failing_calls = [])
    if exit_code != 0 and not names_in(".").has("out") {
      expect run_command("release vault out").exit_code == 0
      expect names_in(".") == (before + ["out"]).sorted()
    }

    if exit_code == 0 { power_loss() }
    expect tree("out") == tree("whole") and names_in("out/crane/bid").is_empty()
  })
}
