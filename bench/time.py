"""Times builds on a shelf that's named ten times over: python3 bench/time.py FOLDER PROGRAM...

Memory is best measured apart from this, since a child starts out as large as Python is.
"""
import pathlib
import statistics
import subprocess
import sys
import time
from subprocess import DEVNULL

# On the shelf that shelf.py writes, the last two have about 200 finds a book.
ANSWERS = ["dormitory", "senator", "the disorientals", "there was", "one of the"]

books = sorted(pathlib.Path(sys.argv[1]).iterdir()) * 10
for answer in ANSWERS:
    times = {program: [] for program in sys.argv[2:]}
    for _ in range(5):
        for program in times:
            start = time.perf_counter()
            subprocess.run([program, answer, *books], stdout=DEVNULL, stderr=DEVNULL)
            times[program].append(time.perf_counter() - start)
    print(f"{answer:20}", *(f"{statistics.median(each):7.3f} s" for each in times.values()))
