# Helpers for the scripts that run the built program, $PROGRAM.
import contextlib, datetime, hashlib, os, re, subprocess, time


class Mistimed(Exception):
    """A busy machine kept the scene from being set. It says nothing about the outcome."""


def stage(scene):
    for attempt in range(5):
        try:
            return scene(f"{scene.__name__}{attempt}")
        except Mistimed as reason:
            print(f"{scene.__name__}: {reason}")
    raise AssertionError(f"{scene.__name__} couldn't be staged")


@contextlib.contextmanager
def cleanup(*deep_trees):
    """Leaves the working folder fit to be removed, by making the sealed trees writable. It removes
    those that match `deep_trees`, which are shell patterns, since not every tool can go that deep."""
    try:
        yield
    finally:
        subprocess.run(f"chmod -R u+rwx . && rm -rf {' '.join(deep_trees)}", shell=True, check=True)


def write(path, contents):
    os.makedirs(os.path.dirname(path), exist_ok=True)
    with open(path, "wb") as file:
        file.write(contents)


def read(path):
    with open(path, "rb") as file:
        return file.read()


def freeze(inbox, vault, deadline, *options, **settings):
    when = datetime.datetime.fromtimestamp(deadline, datetime.timezone.utc).isoformat()
    command = [os.environ["PROGRAM"], inbox, vault, "--deadline", when, *options]
    return subprocess.Popen(command, **settings)


def run(*arguments, **settings):
    command = [os.environ["PROGRAM"], *arguments]
    return subprocess.run(command, capture_output=True, text=True, **settings)


def tree(top):
    """Returns the bytes of each file below a folder, by its path."""
    found = subprocess.check_output(["find", top, "!", "-type", "d", "-printf", "%P\\0"])
    return {name: read(os.path.join(os.fsencode(top), name)) for name in found.split(b"\0")[:-1]}


def outcome(vault, bidder, name):
    """Returns a file's mark on the receipt, and what's sealed, which has to match the receipt."""
    home = f"{vault}/sealed/{bidder}"
    receipt = read(f"{home}/receipt.txt").decode()
    [(mark, details)] = re.findall(rf'^(\w+) "{re.escape(name)}"\n((?:  .*\n)*)', receipt, re.M)
    sealed = read(f"{home}/bid/{name}") if os.path.lexists(f"{home}/bid/{name}") else None
    digests = re.findall(r"Sealed.*SHA-256 (\w+)", details)
    assert digests == ([] if sealed is None else [hashlib.sha256(sealed).hexdigest()])
    return mark, sealed


def wait_until(moment):
    time.sleep(max(0, moment - time.time()))


def fill_chain(top, folders, count):
    """Puts empty files at the end of a chain of folders, whose path may be too long to use."""
    os.makedirs(top)
    handle = os.open(top, os.O_RDONLY)
    for name in folders:
        os.mkdir(name, dir_fd=handle)
        handle, above = os.open(name, os.O_RDONLY, dir_fd=handle), handle
        os.close(above)
    for number in range(count):
        os.mknod(f"{number}", dir_fd=handle)
    os.close(handle)
