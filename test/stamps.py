#!/usr/bin/env python3
# Every verdict rests on change times. So where the program accepts an inbox, a file whose bytes are
# changed after the deadline mustn't come out as timely.
import mmap, os, subprocess, tempfile, time
from tenders import cleanup, freeze, outcome, write


def overwrite(file):
    os.pwrite(file, b"099", 0)


def overwrite_and_backdate(file):
    before = os.stat(file)
    overwrite(file)
    os.utime(file, ns=(before.st_atime_ns, before.st_mtime_ns))


def cut_and_grow(file):
    os.ftruncate(file, 2)
    os.ftruncate(file, 3)


def copy_in_the_kernel(file):
    os.copy_file_range(file, file, 1, 1, 0)


def splice_from_a_pipe(file):
    reader, writer = os.pipe()
    os.write(writer, b"099")
    os.splice(reader, file, 3)


def map_and_write(file):
    with mmap.mmap(file, 3) as mapping:
        mapping[:] = b"099"


def map_read_then_write(file):
    """Reading first maps the page in, so the write may need no help from the kernel."""
    with mmap.mmap(file, 3) as mapping:
        mapping[:] = mapping[:].replace(b"100", b"099")


changes = [
    overwrite,
    overwrite_and_backdate,
    cut_and_grow,
    copy_in_the_kernel,
    splice_from_a_pipe,
    map_and_write,
    map_read_then_write,
]


def try_changes(inbox, vault):
    """Returns false if the inbox is refused."""
    for change in changes:
        write(f"{inbox}/acme/{change.__name__}", b"100")
    time.sleep(0.2)
    deadline = time.time()
    time.sleep(0.1)
    for change in changes:
        with open(f"{inbox}/acme/{change.__name__}", "r+b", buffering=0) as file:
            change(file.fileno())
            assert os.pread(file.fileno(), 3, 0) != b"100", change.__name__

    process = freeze(inbox, vault, deadline, stderr=subprocess.PIPE)
    if b"can't be relied on" in process.communicate()[1]:
        assert process.returncode == 1 and not os.path.exists(vault)
        return False
    assert process.returncode == 0
    for change in changes:
        assert outcome(vault, "acme", change.__name__) == ("late", None), (inbox, change.__name__)
    return True


with cleanup():
    assert try_changes("inbox", "vault")

    # The usual places for temporary files are often on other kinds of file system.
    for number, place in enumerate(["/dev/shm", "/tmp", "/var/tmp"]):
        if os.access(place, os.W_OK):
            with tempfile.TemporaryDirectory(dir=place) as inbox:
                try_changes(inbox, f"vault{number}")
