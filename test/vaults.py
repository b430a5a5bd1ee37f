#!/usr/bin/env python3
# Puts a new vault in the place of one that's in use, on a real kernel and under the real limits.
import concurrent.futures, hashlib, os, shutil, subprocess, time
from tenders import cleanup, freeze, outcome, read, run, write


def stamps(top):
    return subprocess.check_output(["find", f"{top}/", "-printf", "%P %i %s %C@\n"])


def has_saved_its_copy(vault):
    digest = hashlib.sha256(b"100").hexdigest().encode()
    return os.path.exists(f"{vault}/ledger") and digest in read(f"{vault}/ledger")


def check_released(vault):
    assert run("release", vault, f"{vault}.out").returncode == 0, vault
    assert read(f"{vault}.out/acme/bid/price") == b"100", vault


def replace(how):
    inbox, vault, old = f"{how}/inbox", f"{how}/vault", f"{how}/vault.old"
    write(f"{inbox}/acme/price", b"100")
    if how == "relinked":
        os.mkdir(old, 0o700)
        os.symlink("vault.old", vault)
    deadline = time.time() + 10
    first = freeze(inbox, vault, deadline, stderr=subprocess.PIPE)
    time.sleep(2)
    while first.poll() is None and not has_saved_its_copy(vault):
        time.sleep(0.1)
    if how == "renamed":
        os.rename(vault, old)
    elif how == "removed":
        shutil.rmtree(vault)
    else:
        os.mkdir(f"{how}/other", 0o700)
        os.remove(vault)
        os.symlink("other", vault)

    assert freeze(inbox, vault, time.time() + 3).wait() == 0, how
    assert outcome(vault, "acme", "price") == ("timely", b"100"), how
    before = stamps(vault)
    if how == "removed":
        assert first.poll() == 1 and b"has lost its vault" in first.stderr.read()
    else:
        assert first.wait() == 0, how
        assert freeze(inbox, old, deadline).wait() == 0, how
        check_released(old)
    assert stamps(vault) == before, how
    check_released(vault)


with cleanup():
    with concurrent.futures.ThreadPoolExecutor() as pool:
        list(pool.map(replace, ["renamed", "removed", "relinked"]))
