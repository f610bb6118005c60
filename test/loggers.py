#!/usr/bin/env python3
"""Runs the built program on a long, healthy bench, whose third log is copied and rotated."""
import os
import signal
import subprocess
import time

LONG = 200_000


def records(first, end):
    return "".join(f"@{cycle} x={cycle}\n" for cycle in range(first, end)).encode()


def wait_for(name, text):
    deadline = time.monotonic() + 30
    while not (os.path.exists(name) and text in open(name).read()):
        assert time.monotonic() < deadline, f"no {text!r}: {open('out/events.txt').read()}"
        time.sleep(0.01)


def wait_for_verdict(cycle):
    wait_for("out/verdicts.txt", f"\n{cycle} ")


def write_c():
    log = open("c.log", "ab", buffering=0)
    log.write(records(0, LONG) + b"@20")
    wait_for_verdict(LONG - 1)

    # It's copied over in place, in pieces that end partway through lines.
    log.truncate(0)
    wait_for("out/events.txt", "C's log was cut back")
    copy = records(0, LONG + 100)
    for at in range(0, len(copy), 100_001):
        log.write(copy[at:at + 100_001])
        time.sleep(0.005)
    wait_for_verdict(LONG + 99)

    # It's rotated, and flushed to after the new file has its header.
    os.rename("c.log", "c.log.1")
    newer = open("c.log", "ab", buffering=0)
    newer.write("\ufeff# log opened\n".encode())
    time.sleep(0.3)
    log.write(records(LONG + 100, LONG + 200))
    newer.write(records(LONG + 200, LONG + 300))
    wait_for_verdict(LONG + 299)


def main():
    for name in ["a.log", "b.log"]:
        with open(name, "wb") as log:
            log.write(records(0, LONG + 300))
    options = "a.log b.log c.log --out out --patience 1m".split()
    watcher = subprocess.Popen([os.environ["PROGRAM"], *options], stdout=subprocess.DEVNULL)
    try:
        write_c()
        watcher.send_signal(signal.SIGINT)
        assert watcher.wait(30) == 0, open("out/events.txt").read()
    finally:
        watcher.kill()


main()
