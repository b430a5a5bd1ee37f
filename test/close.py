#!/usr/bin/env python3
# Has bidders act in the middle of the closing pass, on a real kernel. The program is suspended
# meanwhile, so the outcome doesn't depend on who's quicker.
import concurrent.futures, glob, mmap, os, signal, subprocess, tempfile, time
from tenders import cleanup, Mistimed, freeze, outcome, read, stage, wait_until, write


def add_slow_bidder(inbox):
    """Its name is between "first" and "last", and its links take a while to list."""
    os.makedirs(f"{inbox}/hold")
    for number in range(30_000):
        os.symlink("nowhere", f"{inbox}/hold/{number}")


def suspend_in_closing_pass(process, deadline):
    """Returns once the pass is done with the names before "hold", and has yet to see those after."""
    wait_until(deadline)
    while True:
        os.kill(process.pid, signal.SIGSTOP)
        if os.waitid(os.P_PID, process.pid, os.WSTOPPED | os.WEXITED).si_code != os.CLD_STOPPED:
            raise Mistimed("the closing pass was missed")
        held = [os.readlink(handle) for handle in glob.glob(f"/proc/{process.pid}/fd/*")]
        if any(path.endswith("/inbox/hold") for path in held):
            return
        os.kill(process.pid, signal.SIGCONT)
        time.sleep(0.001)


def finish(process):
    os.kill(process.pid, signal.SIGCONT)
    assert process.wait() == 0


def a_late_change_costs_everyone_the_same(home):
    inbox, vault = f"{home}/inbox", f"{home}/vault"
    add_slow_bidder(inbox)
    for bidder in ["first", "last"]:
        for name in ["kept", "rewritten", "removed"]:
            write(f"{inbox}/{bidder}/{name}", b"100")
    time.sleep(0.2)
    deadline = time.time() + 3
    process = freeze(inbox, vault, deadline)
    suspend_in_closing_pass(process, deadline)
    wait_until(deadline + 0.05)
    for bidder in ["first", "last"]:
        write(f"{inbox}/{bidder}/rewritten", b"099")
        write(f"{inbox}/{bidder}/new", b"099")
        os.remove(f"{inbox}/{bidder}/removed")
    finish(process)

    for bidder in ["first", "last"]:
        assert outcome(vault, bidder, "kept") == ("timely", b"100"), bidder
        assert outcome(vault, bidder, "rewritten") == ("unproven", b"100"), bidder
        assert outcome(vault, bidder, "removed") == ("unproven", b"100"), bidder
        assert outcome(vault, bidder, "new") == ("late", None), bidder


def a_writer_is_caught_though_it_has_gone_by_its_turn(home):
    """Once a page is dirty, writes through a mapping leave the change time alone."""
    inbox, vault = f"{home}/inbox", f"{home}/vault"
    add_slow_bidder(inbox)
    for bidder in ["first", "last"]:
        write(f"{inbox}/{bidder}/price", b"100")
    time.sleep(0.2)
    deadline = time.time() + 3
    process = freeze(inbox, vault, deadline, "--interval", "1h")
    wait_until(deadline - 0.5)
    mappings = []
    for bidder in ["first", "last"]:
        with open(f"{inbox}/{bidder}/price", "r+b") as file:
            mappings.append(mmap.mmap(file.fileno(), 3))
        mappings[-1][:] = b"101"
    suspend_in_closing_pass(process, deadline)
    for mapping in mappings:
        mapping[:] = b"099"
        mapping.close()
    finish(process)

    for bidder in ["first", "last"]:
        assert outcome(vault, bidder, "price") == ("unproven", b"100"), bidder


def a_writer_that_was_found_is_not_forgotten(home):
    """The mapping is made through a name that's then removed, so its close isn't reported. Touching
    the folder brings on a second look, which finds no writer."""
    inbox, vault = f"{home}/inbox", f"{home}/vault"
    add_slow_bidder(inbox)
    write(f"{inbox}/first/price", b"100")
    time.sleep(0.2)
    deadline = time.time() + 3
    process = freeze(inbox, vault, deadline, "--interval", "1h")
    wait_until(deadline - 0.5)
    os.link(f"{inbox}/first/price", f"{inbox}/first/other")
    with open(f"{inbox}/first/other", "r+b") as file:
        mapping = mmap.mmap(file.fileno(), 3)
    os.remove(f"{inbox}/first/other")
    mapping[:] = b"101"
    suspend_in_closing_pass(process, deadline)
    os.utime(f"{inbox}/first")
    mapping[:] = b"099"
    mapping.close()
    finish(process)

    assert outcome(vault, "first", "price") == ("unproven", b"100")


def a_mapping_that_nobody_saw_is_not_timely(home):
    """It's made through a name that's then removed, written in time and again late, and closed.
    One run is suspended meanwhile, and the other has been killed."""
    inbox, vaults = f"{home}/inbox", [f"{home}/suspended", f"{home}/killed"]
    write(f"{inbox}/acme/price", b"100")
    time.sleep(0.2)
    deadline = time.time() + 3
    suspended, killed = [freeze(inbox, vault, deadline) for vault in vaults]
    wait_until(deadline - 0.5)
    os.kill(suspended.pid, signal.SIGSTOP)
    killed.kill()
    killed.wait()
    os.link(f"{inbox}/acme/price", f"{inbox}/acme/other")
    with open(f"{inbox}/acme/other", "r+b") as file:
        mapping = mmap.mmap(file.fileno(), 3)
    os.remove(f"{inbox}/acme/other")
    wait_until(deadline - 0.12)
    mapping[:] = b"099"
    wait_until(deadline + 0.02)
    mapping[:] = b"LAT"
    mapping.close()
    finish(suspended)
    assert freeze(inbox, vaults[1], deadline).wait() == 0

    for vault in vaults:
        assert outcome(vault, "acme", "price") == ("unproven", b"100"), vault


def write_slowly(path, size, start):
    """Makes a single write, from a mapping that's read a page at a time. Returns when it ended."""
    with tempfile.TemporaryFile(dir=".") as source:
        source.truncate(size)
        with mmap.mmap(source.fileno(), size) as zeros, open(path, "wb", buffering=0) as file:
            zeros.madvise(mmap.MADV_RANDOM)
            wait_until(start)
            assert file.write(zeros) == size
            return time.time()


def one_long_write_spans_the_deadline(home):
    """It's stamped in time, and has ended when the pass comes to it. One run is awake at the
    deadline, and the other is only taken up again afterwards."""
    inbox = f"{home}/inbox"
    add_slow_bidder(inbox)
    for bidder in ["first", "last"]:
        write(f"{inbox}/{bidder}/price", b"100")
    began = time.time()
    bytes_per_second = 20_000_000 / (write_slowly(f"{home}/trial", 20_000_000, began) - began)
    size = int(bytes_per_second * 0.2)

    deadline = time.time() + 3
    awake = freeze(inbox, f"{home}/awake", deadline, "--interval", "1h")
    asleep = freeze(inbox, f"{home}/asleep", deadline)
    paths = [f"{inbox}/{bidder}/large" for bidder in ["first", "last"]]
    wait_until(deadline - 0.5)
    asleep.kill()
    asleep.wait()
    with concurrent.futures.ThreadPoolExecutor() as pool:
        uploads = pool.map(lambda path: write_slowly(path, size, deadline - 0.07), paths)
        suspend_in_closing_pass(awake, deadline)
        ends = list(uploads)
    finish(awake)
    if max(map(os.path.getctime, paths)) >= deadline - 0.05 or min(ends) < deadline + 0.01:
        raise Mistimed("the writes didn't span the deadline")
    assert freeze(inbox, f"{home}/asleep", deadline).wait() == 0

    for vault in [f"{home}/awake", f"{home}/asleep"]:
        for bidder in ["first", "last"]:
            assert outcome(vault, bidder, "large") == ("unproven", None), (vault, bidder)
            assert outcome(vault, bidder, "price") == ("timely", b"100"), (vault, bidder)


def a_flood_of_changes_spoils_only_the_watch(home):
    inbox, vault = f"{home}/inbox", f"{home}/vault"
    add_slow_bidder(inbox)
    for bidder in ["first", "last"]:
        write(f"{inbox}/{bidder}/price", b"100")
    deadline = time.time() + 3
    process = freeze(inbox, vault, deadline, stderr=subprocess.PIPE)
    suspend_in_closing_pass(process, deadline)
    for number in range(int(read("/proc/sys/fs/inotify/max_queued_events"))):
        os.rename(f"{inbox}/hold/{number % 30_000}", f"{inbox}/hold/moved")
        os.rename(f"{inbox}/hold/moved", f"{inbox}/hold/{number % 30_000}")
    finish(process)

    assert b"wasn't fully watched" in process.stderr.read()
    for bidder in ["first", "last"]:
        assert outcome(vault, bidder, "price") == ("timely", b"100"), bidder


def a_restless_folder_holds_up_nobody_else(home):
    """The watch has to read a folder again each time that it's moved."""
    inbox, vault = f"{home}/inbox", f"{home}/vault"
    add_slow_bidder(f"{inbox}/restless")
    write(f"{inbox}/steady/price", b"100")
    deadline = time.time() + 3
    process = freeze(inbox, vault, deadline)
    while process.poll() is None and time.time() < deadline + 20:
        os.rename(f"{inbox}/restless/hold", f"{inbox}/restless/moved")
        time.sleep(0.001)
        os.rename(f"{inbox}/restless/moved", f"{inbox}/restless/hold")
        time.sleep(0.001)
    process.kill()
    assert process.wait() == 0
    assert outcome(vault, "steady", "price") == ("timely", b"100")


with cleanup():
    stage(a_late_change_costs_everyone_the_same)
    stage(a_writer_is_caught_though_it_has_gone_by_its_turn)
    stage(a_writer_that_was_found_is_not_forgotten)
    stage(a_mapping_that_nobody_saw_is_not_timely)
    stage(one_long_write_spans_the_deadline)
    stage(a_flood_of_changes_spoils_only_the_watch)
    stage(a_restless_folder_holds_up_nobody_else)
