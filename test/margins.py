#!/usr/bin/env python3
# Bidders close their files at the margins that README.md promises, while a rival makes trouble.
import contextlib, itertools, multiprocessing, os, subprocess, time
from tenders import cleanup, Mistimed, freeze, outcome, read, stage, wait_until, write


def fill(inbox, bidders, files):
    for bidder in range(bidders):
        os.makedirs(f"{inbox}/more{bidder}/part")
        for number in range(files):
            os.mknod(f"{inbox}/more{bidder}/part/{number}")


def rewrite_and_move(home):
    """Floods the watch, and has it read a folder again and again."""
    for turn in itertools.count():
        for name in os.listdir(f"{home}/part"):
            with open(f"{home}/part/{name}", "r+b") as file:
                file.write(b"%d" % turn)
        os.rename(f"{home}/part", f"{home}/moved")
        os.rename(f"{home}/moved", f"{home}/part")


@contextlib.contextmanager
def restless_rival(inbox):
    rival = multiprocessing.get_context("fork").Process(
        target=rewrite_and_move, args=[f"{inbox}/more0"]
    )
    rival.start()
    try:
        yield
    finally:
        rival.kill()
        rival.join()


def begin_upload(path, contents=b"100"):
    os.makedirs(os.path.dirname(path), exist_ok=True)
    file = open(path, "wb", buffering=0)
    file.write(contents)
    return file


def close_by(files, moment):
    wait_until(moment - 0.05)
    for file in files:
        file.close()
    return time.time() <= moment


def upload_in_the_last_second(home, *options):
    inbox, vault = f"{home}/inbox", f"{home}/vault"
    bidders = ["acme", "bolt", "cork", "dart", "vale", "wren", "yarn", "zinc"]
    deadline = time.time() + 5
    process = freeze(inbox, vault, deadline, *options, stdout=subprocess.DEVNULL)
    wait_until(deadline - 1.2)
    files = [begin_upload(f"{inbox}/{bidder}/price") for bidder in bidders]
    wait_until(deadline - 0.6)
    files += [begin_upload(f"{inbox}/{bidder}/terms") for bidder in bidders]
    was_in_time = close_by(files, deadline - 0.5)
    assert process.wait() == 0
    if not was_in_time:
        raise Mistimed("the files were closed too late")
    for bidder in bidders:
        for name in ["price", "terms"]:
            assert outcome(vault, bidder, name) == ("timely", b"100"), (home, bidder, name)


def a_thousand_files(home):
    fill(f"{home}/inbox", 2, 492)
    with restless_rival(f"{home}/inbox"):
        upload_in_the_last_second(home, "--interval", "1h")


def a_rival_too_large_to_look_through(home):
    """A pass can't get through its links in the last half second."""
    os.makedirs(f"{home}/inbox/more")
    for number in range(200_000):
        os.symlink("nowhere", f"{home}/inbox/more/{number:0100}")
    upload_in_the_last_second(home)


def a_hundred_thousand_files(home):
    """The first bidder and the last also close a file each every 50 ms, up to the deadline."""
    inbox, vault = f"{home}/inbox", f"{home}/vault"
    twins, steps = ["acme", "zinc"], range(40)
    fill(inbox, 499, 200)
    with restless_rival(inbox):
        large = [begin_upload(f"{inbox}/{bidder}/large", bytes(60_000_000)) for bidder in twins]
        pairs = [[begin_upload(f"{inbox}/{bidder}/{step}") for bidder in twins] for step in steps]
        deadline = time.time() + 5
        process = freeze(inbox, vault, deadline, "--interval", "10s", stdout=subprocess.PIPE)
        was_in_time = close_by(large, deadline - 2)
        for step, pair in enumerate(pairs):
            close_by(pair, deadline - 1.95 + 0.05 * step)
        wait_until(deadline + 1)
    output = process.communicate()[0]
    assert process.returncode == 0
    if not was_in_time:
        raise Mistimed("the files were closed too late")

    assert output.count(b": 200 timely,") >= 498
    for bidder in twins:
        assert outcome(vault, bidder, "large") == ("timely", bytes(60_000_000)), bidder
        for step in steps:
            if outcome(vault, bidder, f"{step}") != ("timely", b"100"):
                assert read(f"{vault}/sealed/{bidder}/set-aside/{step}") == b"100"

    # The last moment that counts may fall between the two closes of one pair.
    marks = [{outcome(vault, bidder, f"{step}")[0] for bidder in twins} for step in steps]
    assert sum(len(pair) > 1 for pair in marks) <= 1, marks


with cleanup():
    stage(a_thousand_files)
    stage(a_rival_too_large_to_look_through)
    stage(a_hundred_thousand_files)
