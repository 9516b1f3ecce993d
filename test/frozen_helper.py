#!/usr/bin/env python3
"""Holds up a helper's replies. Past the deadline, a run only waits for one for a second."""
import os
import signal
import subprocess
import threading
import time

from verdicts import PORT, PROGRAM, open_socket, take_over, written

HOST = "127.0.0.1"
HELPER = f"{HOST}:{PORT}"
SLACK = 3  # How many seconds a busy machine may add to a run.


def check(helper, options):
    """Returns the finished run, and how many seconds it took."""
    take_over(HOST, PORT + 1).close()
    command = [PROGRAM, "check", "lab", "--controlling", "local", "--helper", helper, *options.split()]
    began = time.monotonic()
    done = subprocess.run(command, capture_output=True, text=True, timeout=60)
    return done, time.monotonic() - began


def expect_lost(done, seconds, earliest, latest):
    assert done.returncode == 3 and "the helper" in done.stderr and "Result" not in done.stdout, done
    assert earliest <= seconds < latest + SLACK, (seconds, done)


def test_a_helper_that_froze_before_the_run_is_lost():
    os.killpg(helper.pid, signal.SIGSTOP)
    thaw = threading.Timer(8, os.killpg, [helper.pid, signal.SIGCONT])
    thaw.start()
    try:
        expect_lost(*check(HELPER, "--deadline 500ms"), earliest=1, latest=1)
    finally:
        thaw.cancel()
        os.killpg(helper.pid, signal.SIGCONT)


# Nothing answers the pair's checks, so a run makes every kind of call to its helper.
silent = [open_socket(HOST) for _ in range(2)]
with open("lab", "w") as file:
    for side, sink, port in zip(["local", "remote"], silent, [PORT + 1, PORT + 2]):
        file.write(f"{side} 1 srflx {written(sink.getsockname())} 100 {HOST}:{port}\n")

serve = [PROGRAM, "serve", "lab", "--listen", HELPER]
with subprocess.Popen(serve, stdout=subprocess.PIPE, start_new_session=True) as helper:
    try:
        assert helper.stdout.readline().startswith(b"Helping")
        test_a_helper_that_froze_before_the_run_is_lost()
    finally:
        helper.terminate()
