#!/usr/bin/env python3
"""Measures the memory that the built program, $PROGRAM, takes when one paste ends many errors."""
import json
import os
import subprocess
import sys


def pasted_twice(words, gap, outcome):
    """Bare words are pasted into an array, get an error each, and are pasted again in quotes."""
    comment = "  // next\n" * gap
    bare = "".join(f"  word{n},\n{comment}" for n in range(words))
    mended = "".join(f'  "word{n}",\n{comment}' for n in range(words))
    message = "'word{}' undeclared here (not in a function)"
    errors = [
        dict(line=n * (gap + 1) + 2, kind="error", message=message.format(n)) for n in range(words)
    ]
    yield dict(type="snapshot", text="char *w[] = {\n};\nint main() { return 0; }\n")
    yield dict(type="edit", offset=14, inserted=bare)
    yield dict(type="run", outcome=outcome, checked_all=True, errors=errors)
    yield dict(type="edit", offset=14, deleted=len(bare), inserted=mended)


def quoted(words):
    """The change is one long hunk."""
    yield from pasted_twice(words, 0, "compile_error")
    yield dict(type="run", outcome="passed")


def scattered(words):
    """The change has a hunk for each error, so each lists them in an order of its own."""
    yield from pasted_twice(words, 1, "compile_error")
    yield dict(type="run", outcome="passed")


def bypassed(words):
    """Each error has two long changes, one for its bypass and one for its fix."""
    yield from pasted_twice(words, 0, "runtime_error")
    yield dict(type="run", outcome="passed", skipped=list(range(2, words + 2)))
    yield dict(type="run", outcome="passed")


def peak_megabytes(session, size, options):
    with open("log", "w") as log:
        for n, action in enumerate(session(size)):
            event = dict(time=f"2027-01-05T09:{n:02}:00Z", student="ivy", exercise="words")
            log.write(json.dumps({**event, **action}) + "\n")

    child = subprocess.Popen([os.environ["PROGRAM"], *options, "log"], stdout=subprocess.PIPE)
    report = child.stdout.read()
    _, status, usage = os.wait4(child.pid, 0)
    assert status == 0 and b"more lines" in report, report
    assert options or f"of {size:,} errors".encode() in report, report

    peak = usage.ru_maxrss * (1 if sys.platform == "darwin" else 1024) / 1e6
    print(session.__name__, size, *options, f"{peak:.0f} MB")
    return peak


for session in quoted, scattered, bypassed:
    for options in [], ["--time"]:
        small, large = (peak_megabytes(session, size, options) for size in (1000, 4000))
        assert large < 6 * small, "memory should grow about as the list does"
        assert large < 200
