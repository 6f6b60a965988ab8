#!/usr/bin/env python3
"""Searches a shelf with the built program, when its parent has left many descriptors open."""
import os
import resource
import subprocess

PROGRAM = os.environ["PROGRAM"]


def search(cores, limit, free):
    def use_up_descriptors():
        for number in range(3, limit - free):
            os.dup2(0, number)
        resource.setrlimit(resource.RLIMIT_NOFILE, (limit, limit))

    run = subprocess.run(
        [PROGRAM, "listen", *["book", "folder/link"] * 100],
        stdin=subprocess.DEVNULL,
        capture_output=True,
        env={**os.environ, "STET_CORES": str(cores)},
        preexec_fn=use_up_descriptors,
        close_fds=False,
        timeout=40,
    )
    return run.returncode, run.stderr, run.stdout


with open("book", "wb") as book:
    subprocess.run([PROGRAM, "--invent", "30k"], stdout=book, check=True)
os.mkdir("folder")
os.symlink("../book", "folder/link")  # It takes one more descriptor to follow this.

expected = search(cores=1, limit=256, free=253)
assert expected[0] == 0

# Four free descriptors are enough for one core, and so have to be enough for any number.
wrong = [
    (cores, limit, free)
    for cores in [1, 4, 128]
    for limit in [32, 256]
    for free in [4, 5, 7, 9, 13, 16, 24, 53, 128]
    if free <= limit - 3 and search(cores, limit, free) != expected
]
assert not wrong, f"the search differs with these (cores, limit, free): {wrong}"
