#!/usr/bin/env python3
"""Runs the built program, $PROGRAM, on a whole school's log and on some outsized attempts."""
import datetime
import json
import os
import subprocess
import time

START = datetime.datetime(2027, 1, 5)


def event(second, student, exercise, **fields):
    at = (START + datetime.timedelta(seconds=second)).isoformat() + "Z"
    return json.dumps({"time": at, "student": student, "exercise": exercise, **fields}) + "\n"


def crash(line):
    return dict(type="run", outcome="runtime_error", errors=[{"line": line, "kind": "NameError"}])


def numbered(word, count):
    return "".join(f"{word}_{n} = {n}\n" for n in range(count))


def pushed_down(lines, keys):
    """One error, which is pushed down by lines that are typed above it key by key."""
    text = numbered("x", lines) + "bad\n"
    yield dict(type="snapshot", text=text)
    for n in range(keys // 10):
        yield crash(lines + 1 + n)
        for offset, key in enumerate("y = 12345\n"):
            yield dict(type="edit", offset=offset, inserted=key)
        text = "y = 12345\n" + text
    yield dict(type="snapshot", text=text)
    yield dict(type="run", outcome="passed")


def staircase(lines):
    """Every line has an error, which hides all those below it."""
    yield dict(type="snapshot", text=numbered("x", lines))
    for line in range(1, lines + 1):
        yield crash(line)
    yield dict(type="run", outcome="passed")


def pasted_over(lines):
    """A long file is replaced by another that has no line in common with it."""
    text = numbered("x", lines)
    yield dict(type="snapshot", text=text)
    yield crash(lines // 2)
    yield dict(type="edit", offset=0, deleted=len(text), inserted=numbered("y", lines * 2))
    yield dict(type="run", outcome="passed")


def stalling(rounds):
    """One wrong answer outlasts a great many endless loops."""
    yield dict(type="snapshot", text="loop\n")
    for _ in range(rounds):
        yield dict(type="run", outcome="stopped")
        yield dict(type="run", outcome="finished")
    yield dict(type="run", outcome="passed")


def write_log(name, attempts, second_of=lambda attempt, action: action):
    """Takes (student, exercise, actions), a second apart by default, and returns the path."""
    path = name.replace(" ", "_") + ".jsonl"
    with open(path, "w") as log:
        for attempt, (student, exercise, actions) in enumerate(attempts):
            for n, action in enumerate(actions):
                log.write(event(second_of(attempt, n), student, exercise, **action))
    return path


def run(log, *options):
    return subprocess.check_output([os.environ["PROGRAM"], *options, log])


def study(log, *options):
    began = time.monotonic()
    output = run(log, "--json", *options)
    title = " ".join([log, *options[:1]])
    print(f"{title}: {os.path.getsize(log) >> 20} MB in {time.monotonic() - began:.1f} s")
    return [json.loads(line) for line in output.splitlines()]


def check_time(log, findings):
    """--time adds parts that make up the working time, and changes nothing else."""
    timed = study(log, "--time")
    times = [found.pop("time") for found in timed]
    assert timed == findings, log
    for found, spent in zip(findings, times):
        stalls = sum(stall["spent"] for stall in spent["stalls"])
        parts = spent["before_first_run"] + spent["after_passing"] + sum(spent["errors"]) + stalls
        assert parts == spent["worked"], log
        assert all(own <= e["lasted"] for own, e in zip(spent["errors"], found["errors"])), log

    report = run(log, "--time")
    assert b"Where the time went" in report and b"Longest obstacles" in report, log
    return times


def check_fixed(log, attempts, errors_each):
    """Every attempt passes, with all its errors fixed."""
    findings = study(log)
    assert len(findings) == attempts, log
    for found in findings:
        assert found["standing"] == "passed" and not found["unreliable"], log
        assert len(found["errors"]) == errors_each, log
        assert all("fix" in error for error in found["errors"]), log

    assert b"Longest struggles" in run(log), log
    check_time(log, findings)


def check_school():
    """The whole school, and then half its students on one exercise."""
    school = [(f"s{s}", f"e{e}", pushed_down(50, 500)) for s in range(200) for e in range(10)]
    log = write_log("a school", school)
    check_fixed(log, attempts=len(school), errors_each=1)

    students = sorted(f"s{s}" for s in range(100))
    findings = study(log, "--exercise=e1", *(f"--student={student}" for student in students))
    owners = [(found["exercise"], found["student"]) for found in findings]
    assert owners == [("e1", student) for student in students]


def check_attempt(name, actions, errors):
    check_fixed(write_log(name, [("ann", "sum", actions)]), attempts=1, errors_each=errors)


def check_stalls(rounds):
    log = write_log("many stalls", [("ann", "sum", stalling(rounds))])
    [spent] = check_time(log, study(log))
    assert [stall["spent"] for stall in spent["stalls"]] == [1, rounds] + [1] * (rounds - 1)


def check_juggler(exercises, rounds):
    """One student takes many exercises in turn, and passes each without reaching its error."""
    actions = [dict(type="snapshot", text="bad\n"), crash(1)]
    actions += [dict(type="edit", offset=0)] * rounds
    actions += [dict(type="run", outcome="passed", skipped=[1])] * rounds
    attempts = [("ann", f"e{e}", actions) for e in range(exercises)]
    log = write_log("a juggler", attempts, lambda e, n: (n * exercises + e) / 100)

    errors = [error for found in study(log) for error in found["errors"]]
    assert len(errors) == exercises
    for error in errors:
        assert error["lasted"] == 0 and error["breaks"] == rounds + 1, error
        assert error["bypass"]["run"] == 2 and "fix" not in error and "hidden" not in error, error


check_school()
check_attempt("a long struggle", pushed_down(1000, 20_000), errors=1)
check_attempt("a staircase", staircase(2000), errors=2000)
check_attempt("a long paste", pasted_over(50_000), errors=1)
check_juggler(2000, 100)
check_stalls(100_000)
