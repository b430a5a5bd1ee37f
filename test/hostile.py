#!/usr/bin/env python3
# Tries the tricks that only a real kernel can show, on the built program, $PROGRAM.
import fcntl, mmap, os, signal, time
from tenders import cleanup, fill_chain, freeze, outcome, read, tree, wait_until, write


def tricks_after_the_deadline():
    write("tricks/acme/honest", b"100")
    write("tricks/acme/mapped", b"100")
    write("tricks/bolt/annex/old", b"100")
    write(b"tricks/bolt/\xff\ntimely", b"100")
    os.symlink("../acme/honest", "tricks/bolt/link")
    os.mkfifo("tricks/bolt/pipe")
    write("elsewhere/spare/old", b"100")

    # Once a page is dirty, writes through the mapping leave the change time alone.
    with open("tricks/acme/mapped", "r+b") as file:
        mapping = mmap.mmap(file.fileno(), 3)
    mapping[:] = b"101"

    deadline = time.time() + 3
    process = freeze("tricks", "vault1", deadline)
    wait_until(deadline - 0.5)
    process.kill()
    process.wait()
    write("tricks/acme/touched", b"100")
    wait_until(deadline + 0.1)
    mapping[:] = b"099"
    # If another program synced the disk meanwhile, the page was clean again, and that was stamped.
    was_stamped = os.path.getctime("tricks/acme/mapped") >= deadline
    write("tricks/acme/touched", b"099")
    os.utime("tricks/acme/touched", (1e9, 1e9))
    os.rename("elsewhere/spare", "tricks/bolt/spare")
    assert freeze("tricks", "vault1", deadline).wait() == 0

    assert outcome("vault1", "acme", "honest") == ("timely", b"100")
    assert outcome("vault1", "acme", "mapped") == ("late" if was_stamped else "unproven", None)
    assert outcome("vault1", "acme", "touched") == ("late", None)
    assert outcome("vault1", "bolt", "annex/old") == ("timely", b"100")
    assert outcome("vault1", "bolt", "spare/old") == ("unproven", None)
    assert outcome("vault1", "bolt", "link") == ("unproven", None)
    assert outcome("vault1", "bolt", "pipe") == ("unproven", None)
    assert read(b"vault1/sealed/bolt/bid/\xff\ntimely") == b"100"


def writers_race_the_deadline():
    """Each bidder keeps writing the time into its file, and stops at a different moment."""
    bidders = [f"bidder{number:02}" for number in range(40)]
    for bidder in bidders:
        write(f"race/{bidder}/price", b"0")
    time.sleep(0.2)
    deadline = round(time.time() + 4, 3)
    stops = {bidder: deadline - 0.8 + 0.025 * number for number, bidder in enumerate(bidders)}
    process = freeze("race", "vault2", deadline, "--interval", "1h")
    wait_until(deadline - 1.1)
    writes = {bidder: [(0.0, 0.0)] for bidder in bidders}
    while time.time() < max(stops.values()):
        for bidder in bidders:
            if (began := time.time()) < stops[bidder]:
                write(f"race/{bidder}/price", repr(began).encode())
                writes[bidder].append((began, time.time()))
    assert process.wait() == 0

    for bidder in bidders:
        mark, sealed = outcome("vault2", bidder, "price")
        assert sealed is None or float(sealed) < deadline, bidder
        last_in_time = max(began for began, ended in writes[bidder] if ended < deadline)
        if mark == "timely":
            assert float(sealed) >= last_in_time, bidder
        elif writes[bidder][-1][1] < deadline:
            assert float(read(f"vault2/sealed/{bidder}/set-aside/price")) == last_in_time, bidder
        if writes[bidder][-1][1] <= deadline - 0.5:
            assert mark == "timely", bidder


def a_lease_holds_up_nobody_else():
    write("lease/acme/price", b"100")
    write("lease/bolt/price", b"2000")
    signal.signal(signal.SIGIO, signal.SIG_IGN)
    with open("lease/acme/price", "r+b") as leased:
        fcntl.fcntl(leased, fcntl.F_SETLEASE, fcntl.F_WRLCK)
        deadline = time.time() + 2
        process = freeze("lease", "vault4", deadline)
        wait_until(deadline + 5)
        write("lease/bolt/price", b"1999")
    assert process.wait() == 0
    assert outcome("vault4", "acme", "price") == ("unproven", None)
    assert read("vault4/sealed/acme/set-aside/price") == b"100"
    assert outcome("vault4", "bolt", "price") == ("timely", b"2000")


def a_vast_file_spoils_only_itself():
    for path in ["acme/price", "bolt/price", "bolt/vast"]:
        write(f"sparse/{path}", b"100")
    os.truncate("sparse/bolt/vast", 10**12)
    assert freeze("sparse", "vault5", time.time() + 2).wait() == 0
    assert outcome("vault5", "acme", "price") == ("timely", b"100")
    assert outcome("vault5", "bolt", "price") == ("timely", b"100")
    assert outcome("vault5", "bolt", "vast") == ("unproven", None)
    assert b" 10000000000 bytes" in read("vault5/sealed/bolt/receipt.txt")


def copied_files_that_grow_dont_fill_the_vault():
    """Each file is copied while it's within the limit, and then grown, or emptied and held open."""
    write("grow/bolt/price", b"200")
    deadline = time.time() + 5
    process = freeze("grow", "vault6", deadline, "--max-bid", "1000000", "--interval", "20ms")
    held = []
    for number in range(12):
        write(f"grow/acme/{number}", b"x" * 900_000)
        time.sleep(0.25)
        if number % 2:
            held.append(open(f"grow/acme/{number}", "wb"))
        else:
            os.truncate(f"grow/acme/{number}", 1_000_001)
    assert process.wait() == 0
    assert outcome("vault6", "bolt", "price") == ("timely", b"200")
    assert sum(map(len, tree("vault6/sealed/acme/bid").values())) == 1_800_000


def endless_nesting_spoils_only_itself():
    fill_chain("deep/acme", ["d"] * 2200, 0)
    write("deep/acme/price", b"100")
    write("deep/bolt/price", b"200")
    for depth in [100, 900]:
        write("deep/acme/" + "d/" * depth + "price", b"101")
    time.sleep(0.2)
    assert freeze("deep", "vault3", time.time() + 3).wait() == 0
    assert outcome("vault3", "acme", "d/" * 100 + "price") == ("timely", b"101")
    assert outcome("vault3", "acme", "d/" * 101) == ("unproven", None)
    assert len(tree("vault3/sealed/acme/bid")) == 2
    assert outcome("vault3", "bolt", "price") == ("timely", b"200")


with cleanup("deep", "vault3"):
    tricks_after_the_deadline()
    writers_race_the_deadline()
    a_lease_holds_up_nobody_else()
    a_vast_file_spoils_only_itself()
    copied_files_that_grow_dont_fill_the_vault()
    endless_nesting_spoils_only_itself()
