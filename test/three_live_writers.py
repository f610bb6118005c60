#!/usr/bin/env python3
"""Runs the built program beside three writers, each with its own buffering and rotation."""
import os
import signal
import threading
import time

from watching import read, wait_for_event, wait_for_verdict, watch

CYCLES = 3000
WRONG = {700: "A", 1500: "B", 1501: "B", 2600: "C"}
C_IS_DOWN = range(1700, 1900)  # It reboots, and counts from 0 for the second half of this.


def line(name, cycle):
    if name == "C" and cycle in C_IS_DOWN:
        return f"@{cycle - 1800} boot=2 pitch=0 mode=INIT\n" if cycle >= 1800 else ""
    boot = 2 if name == "C" and cycle > C_IS_DOWN[-1] else 1
    pitch = cycle / 100 + "ABC".index(name) / 1000 + (WRONG.get(cycle) == name)
    return f"@{cycle} boot={boot} pitch={pitch:.3f} mode=ASCENT\n"


def write_log(name, block_size, rotate):
    """Flushes in blocks that end partway through lines, and rotates every 500 cycles."""
    path, pending = f"{name}.log", b""
    log = open(path, "ab", buffering=0)
    for cycle in range(1, CYCLES + 1):
        pending += line(name, cycle).encode()
        while len(pending) >= block_size:
            log.write(pending[:block_size])
            pending = pending[block_size:]
        if cycle % 500 == 0:
            log.write(pending)
            pending = b""
            wait_for_verdict(cycle)  # Emptying a log destroys what hasn't been read.
            log = rotate(path, log)
        time.sleep(0.0005)


def rename(path, log):
    os.rename(path, path + ".1")
    log.close()
    return open(path, "ab", buffering=0)


def truncate(path, log):
    os.truncate(path, 0)
    return log


def remove(path, log):
    os.remove(path)
    log.close()
    return open(path, "ab", buffering=0)


def true_verdict(cycle):
    if cycle in WRONG:
        return f"{cycle} odd={WRONG[cycle]} fields=pitch"
    return f"{cycle} agreed" + (" absent=C" if cycle in C_IS_DOWN else "")


def main():
    arguments = "A.log B.log C.log --tolerance pitch=0.002 --patience 1m"
    with watch(arguments, signal.SIGINT, exit_code=1):
        wait_for_event("C's log can't be opened yet")
        styles = [("A", 7, rename), ("B", 4096, truncate), ("C", 1000, remove)]
        writers = [threading.Thread(target=write_log, args=style) for style in styles]
        for writer in writers:
            writer.start()
        for writer in writers:
            writer.join()

    verdicts = read("out/verdicts.txt").splitlines()
    assert verdicts == [true_verdict(cycle) for cycle in range(1, CYCLES + 1)]
    events = read("out/events.txt")
    for expected in ["rebooted (boot 2)", "dropped out at cycle 1700", "rejoined at cycle 1900"]:
        assert f"C {expected}" in events, events
    for cycle, first in [(700, 700), (1500, 1500), (1501, 1500), (2600, 2600)]:
        evidence = read(f"out/incident-{first:08}.txt")
        for near in range(cycle - 5, cycle + 6):
            assert all(line(name, near) in evidence for name in "ABC"), evidence


main()
