#!/usr/bin/env python3
"""Runs the built program, $PROGRAM, on a whole school's log and on some outsized attempts."""
import datetime
import json
import os
import subprocess
import time

START = datetime.datetime(2027, 1, 5)


def event(second, student, exercise, **fields):
    at = (START + datetime.timedelta(seconds=second)).isoformat() + "Z"
    return json.dumps({"time": at, "student": student, "exercise": exercise, **fields}) + "\n"


def crash(line):
    return dict(type="run", outcome="runtime_error", errors=[{"line": line, "kind": "NameError"}])


def numbered(word, count):
    return "".join(f"{word}_{n} = {n}\n" for n in range(count))


def pushed_down(lines, keys):
    """One error, which is pushed down by lines that are typed above it key by key."""
    text = numbered("x", lines) + "bad\n"
    yield dict(type="snapshot", text=text)
    for n in range(keys // 10):
        yield crash(lines + 1 + n)
        for offset, key in enumerate("y = 12345\n"):
            yield dict(type="edit", offset=offset, inserted=key)
        text = "y = 12345\n" + text
    yield dict(type="snapshot", text=text)
    yield dict(type="run", outcome="passed")


def staircase(lines):
    """Every line has an error, which hides all those below it."""
    yield dict(type="snapshot", text=numbered("x", lines))
    for line in range(1, lines + 1):
        yield crash(line)
    yield dict(type="run", outcome="passed")


def pasted_over(lines):
    """A long file is replaced by another that has no line in common with it."""
    text = numbered("x", lines)
    yield dict(type="snapshot", text=text)
    yield crash(lines // 2)
    yield dict(type="edit", offset=0, deleted=len(text), inserted=numbered("y", lines * 2))
    yield dict(type="run", outcome="passed")


def stalling(rounds):
    """One wrong answer outlasts a great many endless loops."""
    yield dict(type="snapshot", text="loop\n")
    for _ in range(rounds):
        yield dict(type="run", outcome="stopped")
        yield dict(type="run", outcome="finished")
    yield dict(type="run", outcome="passed")


def study(name, *options):
    began = time.monotonic()
    output = subprocess.check_output([os.environ["PROGRAM"], "--json", *options, "log"])
    title = " ".join([name, *options])
    print(f"{title}: {os.path.getsize('log') >> 20} MB in {time.monotonic() - began:.1f} s")
    return [json.loads(line) for line in output.splitlines()]


def check_time(name, findings):
    """--time adds parts that make up the working time, and changes nothing else."""
    timed = study(name, "--time")
    times = [found.pop("time") for found in timed]
    assert timed == findings, name
    for found, spent in zip(findings, times):
        stalls = sum(stall["spent"] for stall in spent["stalls"])
        parts = spent["before_first_run"] + spent["after_passing"] + sum(spent["errors"]) + stalls
        assert parts == spent["worked"], name
        assert all(own <= e["lasted"] for own, e in zip(spent["errors"], found["errors"])), name

    report = subprocess.check_output([os.environ["PROGRAM"], "--time", "log"])
    assert b"Where the time went" in report and b"Longest obstacles" in report, name
    return times


def check(name, attempts, errors_each):
    with open("log", "w") as log:
        for student, exercise, actions in attempts:
            log.writelines(event(n, student, exercise, **action) for n, action in enumerate(actions))

    findings = study(name)
    assert len(findings) == len(attempts), name
    for found in findings:
        assert found["standing"] == "passed" and not found["unreliable"], name
        assert len(found["errors"]) == errors_each, name
        assert all("fix" in error for error in found["errors"]), name

    assert b"Longest struggles" in subprocess.check_output([os.environ["PROGRAM"], "log"]), name
    check_time(name, findings)


def check_picking():
    """Half the students and one exercise of the school, whose log was the last to be written."""
    students = sorted(f"s{s}" for s in range(100))
    options = ["--json", "--exercise=e1", *(f"--student={student}" for student in students)]
    output = subprocess.check_output([os.environ["PROGRAM"], *options, "log"])
    findings = [json.loads(line) for line in output.splitlines()]
    owners = [(found["exercise"], found["student"]) for found in findings]
    assert owners == [("e1", student) for student in students]


def check_stalls(rounds):
    with open("log", "w") as log:
        log.writelines(event(n, "ann", "sum", **action) for n, action in enumerate(stalling(rounds)))

    [spent] = check_time("many stalls", study("many stalls"))
    assert [stall["spent"] for stall in spent["stalls"]] == [1, rounds] + [1] * (rounds - 1)


def check_juggler(exercises, rounds):
    """One student takes many exercises in turn, and passes each without reaching its error."""
    actions = [dict(type="snapshot", text="bad\n"), crash(1)]
    actions += [dict(type="edit", offset=0)] * rounds
    actions += [dict(type="run", outcome="passed", skipped=[1])] * rounds
    with open("log", "w") as log:
        for e in range(exercises):
            for n, action in enumerate(actions):
                log.write(event((n * exercises + e) / 100, "ann", f"e{e}", **action))

    errors = [error for found in study("a juggler") for error in found["errors"]]
    assert len(errors) == exercises
    for error in errors:
        assert error["lasted"] == 0 and error["breaks"] == rounds + 1, error
        assert error["bypass"]["run"] == 2 and "fix" not in error and "hidden" not in error, error


school = [(f"s{s}", f"e{e}", pushed_down(50, 500)) for s in range(200) for e in range(10)]
check("a school", school, 1)
check_picking()
check("a long struggle", [("ann", "sum", pushed_down(1000, 20_000))], 1)
check("a staircase", [("ann", "sum", staircase(2000))], 2000)
check("a long paste", [("ann", "sum", pasted_over(50_000))], 1)
check_juggler(2000, 100)
check_stalls(100_000)
