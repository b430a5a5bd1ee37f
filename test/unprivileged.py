#!/usr/bin/env python3
# Runs the built program without root's powers, so that the kernel treats it as it does any user:
# file modes bind it, and it isn't told who is writing to other people's files.
import ctypes, os, subprocess, time
from tenders import freeze, outcome, read, run, wait_until, write

PR_CAPBSET_DROP = 24
SOMEBODY_ELSE = 60_001


def give_up_powers():
    """From here on, the programs that root starts have no capabilities. They're still its own."""
    libc = ctypes.CDLL(None, use_errno=True)
    for capability in range(int(read("/proc/sys/kernel/cap_last_cap")) + 1):
        assert libc.prctl(PR_CAPBSET_DROP, capability, 0, 0, 0) == 0, ctypes.get_errno()


def succeeds(command):
    return subprocess.run(command, shell=True, stderr=subprocess.DEVNULL).returncode == 0


def its_own_files():
    for path in ["acme/price", "acme/open", "acme/secret", "bolt/plans/price"]:
        write(f"own/{path}", b"100")
    os.chmod("own/acme/secret", 0)
    time.sleep(0.2)
    deadline = time.time() + 3
    with open("own/acme/open", "r+b"):
        process = freeze("own", "vault1", deadline)
        wait_until(deadline - 0.3)
        os.chmod("own/bolt/plans", 0)
        assert process.wait() == 0

    assert outcome("vault1", "acme", "price") == ("timely", b"100")
    assert outcome("vault1", "acme", "open") == ("unproven", None)
    assert outcome("vault1", "acme", "secret") == ("unproven", None)
    assert outcome("vault1", "bolt", "plans/price") == ("unproven", b"100")

    bid = "vault1/sealed/acme/bid"
    assert succeeds(f"cat {bid}/price > /dev/null")
    for command in [f"echo >> {bid}/price", f"touch {bid}/new", f"unlink {bid}/price"]:
        assert not succeeds(command), command

    for number in ["1", "2", "3", "4"]:
        ruled = run("rule", "vault1", number, "--take", "none", "--by", "Clerk", "--why", "Fair.")
        assert ruled.returncode == 0
    assert run("release", "vault1", "out").returncode == 0
    assert read("out/acme/bid/price") == b"100" and not succeeds("echo >> out/acme/bid/price")


def a_read_only_draft_is_cleared_away():
    """A run that's killed just before its last rename leaves one."""
    write("draft/acme/price", b"100")
    time.sleep(0.2)
    process = freeze("draft", "vault2", time.time() + 3)
    while not os.path.exists("vault2/copies"):
        assert process.poll() is None
        time.sleep(0.01)
    write("vault2/sealing/acme/bid/stale", b"1")
    subprocess.run(["chmod", "-R", "a-w", "vault2/sealing"], check=True)
    assert process.wait() == 0
    assert os.listdir("vault2/sealed/acme/bid") == ["price"]


def other_peoples_files():
    for path in ["acme/price", "bolt/price"]:
        write(f"others/{path}", b"100")
    write("others/acme/large", b"")
    os.truncate("others/acme/large", 200_000_000)
    for path in ["acme/price", "acme/large", "acme", "bolt/price", "bolt"]:
        os.chown(f"others/{path}", SOMEBODY_ELSE, SOMEBODY_ELSE)
    os.chmod("others/bolt", 0o700)
    time.sleep(0.2)
    assert freeze("others", "vault3", time.time() + 2).wait() == 0

    assert outcome("vault3", "acme", "price") == ("timely", b"100")
    assert b"Open writers couldn't be checked." in read("vault3/sealed/acme/receipt.txt")
    assert b'\nunproven "./"\n' in read("vault3/sealed/bolt/receipt.txt")
    assert os.listdir("vault3/sealed/bolt/bid") == []

    # For all that the program can tell, one long write to this file is still going.
    assert outcome("vault3", "acme", "large") == ("unproven", None)


try:
    if os.geteuid() == 0:
        give_up_powers()
        other_peoples_files()
    else:
        print("only root can make other people's files, so those weren't tried")
    its_own_files()
    a_read_only_draft_is_cleared_away()
finally:
    # `cleanup` won't do here, since the chmod that it starts has no power over other people's files.
    for folder, names, _ in os.walk("."):
        for name in names:
            os.chmod(f"{folder}/{name}", 0o700)
