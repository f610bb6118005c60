#!/usr/bin/env python3
"""Runs the built program on a long, healthy bench, whose third log is copied and rotated."""
import os
import signal
import time

from watching import wait_for_event, wait_for_verdict, watch

LONG = 200_000


def records(first, end):
    return "".join(f"@{cycle} x={cycle}\n" for cycle in range(first, end)).encode()


def write_c():
    log = open("c.log", "ab", buffering=0)
    log.write(records(0, LONG) + b"@20")
    wait_for_verdict(LONG - 1)

    # It's copied over in place, in pieces that end partway through lines.
    log.truncate(0)
    wait_for_event("C's log was cut back")
    copy = records(0, LONG + 100)
    for at in range(0, len(copy), 100_001):
        log.write(copy[at:at + 100_001])
        time.sleep(0.005)
    wait_for_verdict(LONG + 99)

    # It's rotated, and flushed to after the new file has its header.
    os.rename("c.log", "c.log.1")
    newer = open("c.log", "ab", buffering=0)
    newer.write("\ufeff# log opened\n".encode())
    time.sleep(0.3)
    log.write(records(LONG + 100, LONG + 200))
    newer.write(records(LONG + 200, LONG + 300))
    wait_for_verdict(LONG + 299)


def main():
    for name in ["a.log", "b.log"]:
        with open(name, "wb") as log:
            log.write(records(0, LONG + 300))
    with watch("a.log b.log c.log --patience 1m", signal.SIGINT, exit_code=0):
        write_c()


main()
