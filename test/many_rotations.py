#!/usr/bin/env python3
"""Runs the built program on logs that are rotated many times."""
import contextlib
import os
import resource
import signal

from watching import read, wait_for_verdict, wait_until, watch

WIDE = "".join(f" ch{channel:03}=OK" for channel in range(500))


def append(path, text):
    with open(path, "a") as log:
        log.write(text)


def record(cycle, is_wrong, more=""):
    return f"@{cycle} boot=1 v={cycle + is_wrong}{more}\n"


def has_open(watcher, path):
    assert watcher.poll() is None, "the watcher has stopped"
    for entry in os.scandir(f"/proc/{watcher.pid}/fd"):
        with contextlib.suppress(FileNotFoundError):
            if os.path.samefile(entry.path, path):
                return True
    return False


def rotate(watcher, path):
    wait_until(lambda: has_open(watcher, path))  # A file that comes and goes unseen is lost.
    os.rename(path, path + ".1")
    append(path, "")


@contextlib.contextmanager
def watch_empty_logs(folder, patience):
    """Watches three empty logs in a new folder, and expects the run to end as a disagreement."""
    os.mkdir(folder)
    os.chdir(folder)
    for path in "abc":
        append(path, "")
    with watch(f"a b c --patience {patience}", signal.SIGTERM, exit_code=1) as watcher:
        yield watcher
    os.chdir("..")


def wide_logs_wait_for_a_slow_one():
    cycles = range(1000, 5000)
    with watch_empty_logs("slow", patience="10m") as watcher:
        for cycle in cycles:
            for path in "ac":
                append(path, record(cycle, (path, cycle) == ("c", 4500), WIDE))
                if cycle % 100 == 99:
                    rotate(watcher, path)
        append("b", "".join(record(cycle, False, WIDE) for cycle in cycles))
    assert read("slow/out/verdicts.txt").splitlines() == [
        "4500 odd=C fields=v" if cycle == 4500 else f"{cycle} agreed" for cycle in cycles
    ]


def dead_computer_is_rotated():
    with watch_empty_logs("dead", patience="200ms") as watcher:
        append("c", record(0, False))
        for cycle in range(1101):
            for path in "ab":
                append(path, record(cycle, (path, cycle) == ("b", 1050)))
            rotate(watcher, "c")
        wait_for_verdict(1100)
        for path in "cab":
            append(path, record(1101, False) + record(1102, False))
    verdicts = read("dead/out/verdicts.txt").splitlines()
    assert verdicts[1050] == "1050 disputed fields=v absent=C", verdicts[1050]
    events = read("dead/out/events.txt")
    assert "C rejoined at cycle 1101" in events and "cycles: 1103 (agreed 1102," in events, events
    assert events.count("C's log was rotated") == 1101


resource.setrlimit(resource.RLIMIT_NOFILE, (1024, 1024))
wide_logs_wait_for_a_slow_one()
dead_computer_is_rotated()
