#!/usr/bin/env python3
"""Measures the memory that the built program, $PROGRAM, takes when one paste ends many errors."""
import json
import os
import subprocess
import sys


def quoted(words):
    """Bare words are pasted into an array, and then pasted again in quotes."""
    bare = "".join(f"  word{n},\n" for n in range(words))
    mended = "".join(f'  "word{n}",\n' for n in range(words))
    errors = [
        dict(line=n + 2, kind="error", message=f"'word{n}' undeclared here (not in a function)")
        for n in range(words)
    ]
    yield dict(type="snapshot", text="char *w[] = {\n};\nint main() { return 0; }\n")
    yield dict(type="edit", offset=14, inserted=bare)
    yield dict(type="run", outcome="compile_error", checked_all=True, errors=errors)
    yield dict(type="edit", offset=14, deleted=len(bare), inserted=mended)
    yield dict(type="run", outcome="passed")


def peak_megabytes(session, size, options):
    with open("log", "w") as log:
        for n, action in enumerate(session(size)):
            event = dict(time=f"2027-01-05T09:{n:02}:00Z", student="ivy", exercise="words")
            log.write(json.dumps({**event, **action}) + "\n")

    child = subprocess.Popen([os.environ["PROGRAM"], *options, "log"], stdout=subprocess.PIPE)
    report = child.stdout.read()
    _, status, usage = os.wait4(child.pid, 0)
    assert status == 0 and b"more lines" in report, report
    assert options or f"of {size:,} errors".encode() in report, report

    peak = usage.ru_maxrss * (1 if sys.platform == "darwin" else 1024) / 1e6
    print(session.__name__, size, *options, f"{peak:.0f} MB")
    return peak


for options in [], ["--time"]:
    assert peak_megabytes(quoted, 4000, options) < 200
