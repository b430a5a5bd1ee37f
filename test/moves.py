#!/usr/bin/env python3
# Moves the deadline, with the built program and a running clock.
import datetime, os, re, subprocess, time
from concurrent.futures import ThreadPoolExecutor
from tenders import cleanup, Mistimed, freeze, outcome, read, run, stage, tree, wait_until, write


def utc(seconds):
    when = datetime.datetime.fromtimestamp(seconds, datetime.timezone.utc)
    return when.strftime("%Y-%m-%dT%H:%M:%S.000Z")


def start(home, deadline, was=None):
    options = ["--interval", "100ms"] + ([] if was is None else ["--was", utc(was)])
    pipes = dict(stdout=subprocess.PIPE, stderr=subprocess.PIPE, text=True)
    return freeze(f"{home}/inbox", f"{home}/vault", deadline, *options, **pipes)


def under_way(process):
    for line in process.stderr:
        if "making provisional copies" in line:
            return process
    raise Mistimed("the deadline went by before it started")


def finish(process):
    output, errors = process.communicate()
    assert process.returncode == 0, errors
    return output


def stop(process, before):
    process.kill()
    process.communicate()
    if time.time() >= before:
        raise Mistimed("it wasn't stopped in time")


def wait_for_copies(home, count, before):
    """A copy is on the disk before the ledger names it, so this waits for a later save."""
    while time.time() < before:
        try:
            copies = [copy.stat().st_mtime_ns for copy in os.scandir(f"{home}/vault/copies")]
            if len(copies) == count and os.stat(f"{home}/vault/ledger").st_mtime_ns >= max(copies):
                return time.sleep(0.5)
        except FileNotFoundError:
            pass
        time.sleep(0.02)


def check_refused(home, deadline, was, words):
    before = tree(f"{home}/vault")
    process = start(home, deadline, was)
    output, errors = process.communicate()
    assert (process.returncode, output) == (1, "") and words in errors, errors
    assert tree(f"{home}/vault") == before


def check_moves(home, bidder, *deadlines):
    pairs = zip(deadlines, deadlines[1:])
    moves = "".join(f"Moved from {utc(a)} to {utc(b)} at \\S+Z\n" for a, b in pairs)
    head = f'Receipt for "{bidder}"\nDeadline: {utc(deadlines[-1])}\n{moves}Files: '
    assert re.match(head, read(f"{home}/vault/sealed/{bidder}/receipt.txt").decode())


def extend(home, is_prompt):
    write(f"{home}/inbox/acme/price", b"100")
    write(f"{home}/inbox/bolt/old", b"old")
    old = int(time.time()) + 5
    new = old + 5
    process = start(home, old)
    wait_for_copies(home, 2, old)
    os.remove(f"{home}/inbox/bolt/old")
    wait_for_copies(home, 1, old)
    stop(process, old)

    if is_prompt:
        process = start(home, new, old)
    wait_until(old + 1)
    write(f"{home}/inbox/acme/price", b"90")
    write(f"{home}/inbox/crane/price", b"80")
    if not is_prompt:
        wait_until(old + 2)
        process = start(home, new, old)
    output = finish(process)
    assert output == (
        '"acme": 1 timely, 0 late, 0 unproven, 0 withdrawn\n'
        '"bolt": 0 timely, 0 late, 0 unproven, 1 withdrawn\n'
        '"crane": 1 timely, 0 late, 0 unproven, 0 withdrawn\n'
        f"Sealed 3 bids as of {utc(new)}.\n"
    ), output
    assert outcome(f"{home}/vault", "acme", "price") == ("timely", b"90")
    assert finish(start(home, new, old)) == output
    assert run("release", f"{home}/vault", f"{home}/out").returncode == 0
    for bidder in ["acme", "bolt", "crane"]:
        check_moves(home, bidder, old, new)
        receipt = f"{bidder}/receipt.txt"
        assert read(f"{home}/out/{receipt}") == read(f"{home}/vault/sealed/{receipt}")


def extended_at_once(home):
    extend(home, is_prompt=True)


def extended_afterwards(home):
    extend(home, is_prompt=False)


def brought_forward(home):
    write(f"{home}/inbox/acme/price", b"100")
    old = int(time.time()) + 3600
    process = start(home, old)
    wait_for_copies(home, 1, time.time() + 30)
    stop(process, old)
    check_refused(home, old - 7200, old, "can only move to after that")
    new = int(time.time()) + 4
    finish(start(home, new, old))
    assert outcome(f"{home}/vault", "acme", "price") == ("timely", b"100")
    check_moves(home, "acme", old, new)


def moved_twice(home):
    write(f"{home}/inbox/acme/price", b"100")
    a, b, c = [int(time.time()) + wait for wait in (60, 120, 6)]
    for deadline, was in [(a, None), (b, a), (b, a)]:
        stop(under_way(start(home, deadline, was)), c)
    check_refused(home, a, None, utc(b))
    check_refused(home, c, a, utc(b))
    finish(start(home, c, b))
    check_moves(home, "acme", a, b, c)


def in_use(home):
    write(f"{home}/inbox/acme/price", b"100")
    old = int(time.time()) + 4
    first = under_way(start(home, old))
    second = start(home, old + 5, old)
    _, errors = second.communicate()
    output = finish(first)
    if "is sealed" in errors:
        raise Mistimed("the first run had ended")
    assert second.returncode == 1 and "another run" in errors, errors
    assert output.endswith(f"as of {utc(old)}.\n")
    check_moves(home, "acme", old)


def long_past(home):
    for path, contents in [("acme/price.txt", b"100\n"), ("bolt/a", b"1\n"), ("bolt/b", b"22\n")]:
        write(f"{home}/inbox/{path}", contents)
    old, day = 1_577_880_000, 86_400
    process = start(home, old + day, old)
    assert process.communicate()[0] == "" and process.returncode == 1
    assert not os.path.lexists(f"{home}/vault")

    printed = (
        '"acme": 0 timely, 1 late, 0 unproven, 0 withdrawn\n'
        '"bolt": 0 timely, 2 late, 0 unproven, 0 withdrawn\n'
        "Sealed 2 bids as of 2020-01-01T12:00:00.000Z.\n"
    )
    assert finish(start(home, old)) == printed
    check_refused(home, 4_070_952_000, old, "sealed")
    check_refused(home, old + day, None, "2020-01-01T12:00:00")
    assert finish(start(home, old)) == printed


scenes = [extended_at_once, extended_afterwards, brought_forward, moved_twice, in_use, long_past]
with cleanup():
    with ThreadPoolExecutor(len(scenes)) as pool:
        list(pool.map(stage, scenes))
