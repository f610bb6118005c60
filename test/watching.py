"""What the scripts share to run a live watch of the built program, $PROGRAM."""
import contextlib
import os
import subprocess
import time


def read(path):
    """A file that isn't there yet reads as empty."""
    return open(path).read() if os.path.exists(path) else ""


def wait_until(condition):
    deadline = time.monotonic() + 30
    while not condition():
        assert time.monotonic() < deadline, f"timed out: {read('out/events.txt')}"
        time.sleep(0.001)


def wait_for_event(text):
    wait_until(lambda: text in read("out/events.txt"))


def wait_for_verdict(cycle):
    wait_until(lambda: f"\n{cycle} " in read("out/verdicts.txt"))


@contextlib.contextmanager
def watch(arguments, stop_signal, exit_code):
    """Runs the watcher during a block, with its results in out/, then stops it by the signal."""
    command = [os.environ["PROGRAM"], *arguments.split(), "--out", "out"]
    watcher = subprocess.Popen(command, stdout=subprocess.DEVNULL)
    try:
        wait_until(lambda: os.path.exists("out/verdicts.txt"))
        yield watcher
        watcher.send_signal(stop_signal)
        assert watcher.wait(60) == exit_code, read("out/events.txt")
    finally:
        watcher.kill()
