"""What the scripts here share: ways to run the built program, and to follow its finds into a book.

Each script works out the right answer by itself.
"""
import os
import pathlib
import re
import subprocess
import sys
import threading

PROGRAM = os.environ["PROGRAM"]
MB = 1 << 20
MOST_SECONDS = 40


def on_cores(cores):
    return {**os.environ, "STET_CORES": str(cores)}


class Shelf:
    """Saves each text as the book of that name. The one that's named - is standard input."""

    def __init__(self, texts, encoding="utf-8"):
        self.texts = texts
        self.input = texts["-"].encode(encoding)
        self.line_starts = {}
        for name, text in texts.items():
            pathlib.Path(name).write_bytes(text.encode(encoding))
            self.line_starts[name] = [0] + [match.end() for match in re.finditer("\n", text)]

    def ferret(self, arguments, cores=4):
        """Returns the exit code, the output and the messages."""
        run = subprocess.run(
            [PROGRAM, *arguments],
            input=self.input,
            capture_output=True,
            env=on_cores(cores),
            timeout=MOST_SECONDS,
        )
        return run.returncode, run.stdout.decode(), run.stderr.decode()

    def locate(self, line):
        """Returns the text of the book that a find's line names, and the index of its place."""
        name, row, column, _ = line.split(":", 3)
        return self.texts[name], self.line_starts[name][int(row) - 1] + int(column) - 1


def skip_unless_memory_can_be_read():
    if not os.path.exists("/proc/self/status"):
        pathlib.Path(os.environ["SKIP_FILE"]).write_text("there's no /proc to read the memory from")
        sys.exit()


def measure(arguments, pieces=(), meanwhile=lambda: None, cores=4, keep_output=False):
    """Returns a run's peak memory, its output if that's kept, and its messages.

    Standard input is added as the last book, and gets the pieces. It's held open until the peak has
    been read from /proc. Output isn't read until then, so only a digest's can be kept.
    """
    child = subprocess.Popen(
        [PROGRAM, *arguments, "-"],
        stdin=subprocess.PIPE,
        stdout=subprocess.PIPE if keep_output else subprocess.DEVNULL,
        stderr=subprocess.PIPE,
        env=on_cores(cores),
    )
    timer = threading.Timer(MOST_SECONDS, child.kill)
    timer.daemon = True
    timer.start()
    meanwhile()

    # The last piece is more than a pipe holds, so it can't be written until its turn has come.
    for piece in [*pieces, b" " * MB]:
        child.stdin.write(piece)
    child.stdin.flush()
    status = pathlib.Path(f"/proc/{child.pid}/status").read_text()
    output, messages = child.communicate()
    timer.cancel()
    peak = int(re.search(r"VmHWM:\s*(\d+) kB", status)[1]) << 10
    return peak, output.decode() if keep_output else None, messages.decode()
