#!/usr/bin/env python3
# Rules on sealed vaults and releases them, with the built program and the real sha256sum.
import os, resource, shutil, subprocess, time
from tenders import cleanup, freeze, read, run, tree, wait_until, write


def ruling(vault, which, choice):
    return ["rule", vault, which, "--take", choice, "--by", "Clerk", "--why", "Fair."]


def rule(vault, which, choice):
    return run(*ruling(vault, which, choice))


def start(*arguments):
    return subprocess.Popen([os.environ["PROGRAM"], *arguments], stdout=subprocess.DEVNULL)


def set_aside(inbox, vault):
    """Seals a vault after the deadline, so that every file is set aside."""
    time.sleep(0.1)
    assert freeze(inbox, vault, time.time(), stdout=subprocess.DEVNULL).wait() == 0


def check_release(out):
    for bidder in os.listdir(os.fsencode(out)):
        home = os.path.join(os.fsencode(out), bidder)
        subprocess.check_call(["sha256sum", "--strict", "--quiet", "-c", "SHA256SUMS"], cwd=home)
        names = tree(home)
        assert read(home + b"/SHA256SUMS").count(b"\n") == len(names) - 1
        for name in names:
            found = os.lstat(os.path.join(home, name))
            assert (found.st_mode, found.st_nlink) == (0o100400, 1), name


def after_an_outage():
    for path, contents in [("acme/plan", b"bridge"), ("acme/price", b"100"), ("bolt/old", b"old")]:
        write(f"outage/{path}", contents)
    time.sleep(0.2)
    deadline = time.time() + 5
    process = freeze("outage", "vault1", deadline)
    wait_until(deadline - 2.2)
    process.kill()
    process.wait()
    write("outage/acme/price", b"90")
    write("outage/bolt/price", b"95")
    os.mkdir("outage/crane")
    os.symlink("../acme/price", "outage/crane/price")
    wait_until(deadline + 0.1)
    write("outage/bolt/old", b"new")
    write("outage/bolt/note", b"late")
    assert freeze("outage", "vault1", deadline).wait() == 0
    shutil.rmtree("outage")
    sealed = tree("vault1/sealed")

    assert run("doubts", "vault1").stdout.endswith("Doubts: 4. Open: 3.\n")
    assert run("release", "vault1", "out1").returncode == 1 and not os.path.exists("out1")
    for which, choice in [("not-seen-finished", "set-aside"), ("2", "none")]:
        assert rule("vault1", which, choice).returncode == 0
    for inside in ["vault1/out", "absent/../vault1/out", os.path.abspath("vault1/sealed/out")]:
        assert run("release", "vault1", inside).returncode == 1
    assert sorted(os.listdir("vault1")) == ["ledger", "rulings", "sealed"]

    def overwrite(contents):
        os.chmod("vault1/sealed/bolt/set-aside/price", 0o600)
        write("vault1/sealed/bolt/set-aside/price", contents)

    overwrite(b"94")
    refused = run("release", "vault1", "out1")
    assert refused.returncode == 1 and "bolt/set-aside/price" in refused.stderr
    assert not [name for name in os.listdir(".") if "out1" in name]
    overwrite(b"95")

    # The limits have to allow the draft wherever OUT is.
    os.makedirs("far/away")
    os.symlink("far/away", "shortcut")
    for out in ["out1", "far/out/", "shortcut/out", "far/../new/out", os.path.abspath("a b")]:
        released = run("release", "vault1", out)
        assert (released.returncode, released.stderr) == (0, ""), released
        check_release(out)
        assert tree(f"{out}/acme/bid") == {b"plan": b"bridge", b"price": b"90"}
        assert tree(f"{out}/bolt/bid") == {b"price": b"95"}
        assert os.listdir(f"{out}/crane/bid") == []
    assert tree("vault1/sealed") == sealed


def odd_names():
    names = [b"a\\n", b"a\n", b"a\r", b" a ", b"*", b"-", b"\xff", b"\x1b[2J", b"SHA256SUMS"]
    names += [b".partial-tree-of-out2/a", b".git/config", "\U0010fe80".encode()]
    names += [b"x" * 255, b"d/" * 100 + b"a"]
    bidders = [b"acme", b"\xfe\n", b".partial-tree-of-out2", b"y" * 255]
    for bidder in bidders:
        for name in names:
            write(b"odd/" + bidder + b"/" + name, bidder + name)
    set_aside("odd", "vault2")
    assert rule("vault2", "not-seen-finished", "set-aside").returncode == 0

    def few_open_files():
        resource.setrlimit(resource.RLIMIT_NOFILE, (64, 64))

    assert run("release", "vault2", "out2", preexec_fn=few_open_files).returncode == 0
    check_release("out2")
    for bidder in bidders:
        assert tree(b"out2/" + bidder + b"/bid") == {name: bidder + name for name in names}


def twenty_at_once_and_then_kills():
    for number in range(20):
        for part in range(1 if number else 500):
            write(f"many/bidder{number:02}/{part}", os.urandom(20_000))
    set_aside("many", "vault3")
    rulings = [start(*ruling("vault3", str(500 + number), "set-aside")) for number in range(20)]
    assert [process.wait() for process in rulings] == [0] * 20
    assert run("doubts", "vault3").stdout.endswith("Doubts: 519. Open: 499.\n")
    assert rule("vault3", "not-seen-finished", "set-aside").stdout.count("\n") == 499

    # Each try lives longer, and finds what the last one left.
    wait = 0.002
    while not os.path.exists("out3"):
        process = start("release", "vault3", "out3")
        time.sleep(wait)
        process.kill()
        assert process.wait() in (0, -9)
        wait *= 1.5
    check_release("out3")
    for bidder in os.listdir("many"):
        assert tree(f"out3/{bidder}/bid") == tree(f"many/{bidder}")
    assert not os.path.exists(".partial-tree-of-out3")


with cleanup("odd", "vault2", "out2"):
    after_an_outage()
    odd_names()
    twenty_at_once_and_then_kills()
