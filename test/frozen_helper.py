#!/usr/bin/env python3
"""Holds up a helper's replies. Past the deadline, a run only waits for one for a second."""
import contextlib
import itertools
import os
import signal
import socket
import subprocess
import threading
import time

from verdicts import PORT, PROGRAM, open_socket, take_over, written

HOST = "127.0.0.1"
HELPER = f"{HOST}:{PORT}"
SLACK = 3  # How many seconds a busy machine may add to a run.


def check_command(helper, options):
    take_over(HOST, PORT + 1).close()
    return [PROGRAM, "check", "lab", "--controlling", "local", "--helper", helper, *options.split()]


def check(helper, options):
    """Returns the finished run, and how many seconds it took."""
    command = check_command(helper, options)
    began = time.monotonic()
    done = subprocess.run(command, capture_output=True, text=True, timeout=60)
    return done, time.monotonic() - began


def expect_lost(done, seconds, earliest, latest):
    assert done.returncode == 3 and "the helper" in done.stderr and "Result" not in done.stdout, done
    assert earliest <= seconds < latest + SLACK, (seconds, done)


def test_a_helper_that_froze_before_the_run_is_lost():
    os.killpg(helper.pid, signal.SIGSTOP)
    thaw = threading.Timer(8, os.killpg, [helper.pid, signal.SIGCONT])
    thaw.start()
    try:
        expect_lost(*check(HELPER, "--deadline 500ms"), earliest=1, latest=1)
    finally:
        thaw.cancel()
        os.killpg(helper.pid, signal.SIGCONT)


class Proxy:
    """Relays one run's connection to the helper, and pauses before the replies that `pauses` numbers."""

    def __init__(self, pauses):
        self.pauses, self.replies = pauses, 0
        self.listener = socket.create_server((HOST, 0))
        self.address = written(self.listener.getsockname())
        threading.Thread(target=self.relay_replies, daemon=True).start()

    def relay_replies(self):
        with contextlib.suppress(OSError), self.listener.accept()[0] as run, socket.create_connection((HOST, PORT)) as served:
            threading.Thread(target=self.relay_requests, args=[run, served], daemon=True).start()
            for reply in served.makefile("rb"):
                self.replies += 1
                time.sleep(self.pauses.get(self.replies, 0))
                run.sendall(reply)

    def relay_requests(self, run, served):
        with contextlib.suppress(OSError):
            while requests := run.recv(4096):
                served.sendall(requests)
            served.shutdown(socket.SHUT_WR)


def test_no_reply_is_waited_for_past_the_deadline():
    for number in itertools.count(1):
        proxy = Proxy({number: 8})
        done, seconds = check(proxy.address, "--attempts 1 --timeout 200ms --deadline 500ms")
        if proxy.replies < number:
            assert done.returncode == 1, done
            return
        expect_lost(done, seconds, earliest=1, latest=1.5)


def test_nor_is_a_connection():
    # Once a listener's queue is full, Linux ignores any more attempts to connect.
    with socket.create_server((HOST, 0), backlog=0) as listener, socket.create_connection(listener.getsockname()):
        expect_lost(*check(written(listener.getsockname()), "--deadline 500ms"), earliest=1, latest=1)


def test_an_overdue_reply_is_waited_for_until_the_deadline():
    expect_lost(*check(Proxy({1: 8}).address, "--deadline 2s"), earliest=2, latest=2)

    # The timeline's clock only starts with the first reply.
    expect_lost(*check(Proxy({1: 1.5, 2: 9}).address, "--deadline 3s"), earliest=4.5, latest=4.5)


def test_a_helper_that_is_not_late_enough_is_kept():
    for pauses, options in [
        ({1: 1.5, 2: 1.5}, "--timeout 200ms"),
        ({1: 1.5, 2: 1.5}, "--timeout 200ms --deadline 1h"),
        ({}, "--timeout 2500ms --deadline 1s"),  # No reply is due until its check's timeout.
    ]:
        done, _ = check(Proxy(pauses).address, f"--attempts 1 {options}")
        assert done.returncode == 1 and done.stdout.endswith("no pair succeeded in both directions\n"), done


def test_a_pause_of_the_command_is_not_blamed_on_the_helper():
    command = check_command(HELPER, "--attempts 1 --timeout 1s --deadline 1s")
    with subprocess.Popen(command, stdout=subprocess.PIPE, text=True, start_new_session=True) as run:
        next(line for line in run.stdout if "<--" in line)
        time.sleep(0.1)
        os.killpg(run.pid, signal.SIGSTOP)
        time.sleep(3)
        os.killpg(run.pid, signal.SIGCONT)
        assert run.wait(timeout=60) == 1


# Nothing answers the pair's checks, so a run makes every kind of call to its helper.
silent = [open_socket(HOST) for _ in range(2)]
with open("lab", "w") as file:
    for side, sink, port in zip(["local", "remote"], silent, [PORT + 1, PORT + 2]):
        file.write(f"{side} 1 srflx {written(sink.getsockname())} 100 {HOST}:{port}\n")

serve = [PROGRAM, "serve", "lab", "--listen", HELPER]
with subprocess.Popen(serve, stdout=subprocess.PIPE, start_new_session=True) as helper:
    try:
        assert helper.stdout.readline().startswith(b"Helping")
        test_no_reply_is_waited_for_past_the_deadline()
        test_nor_is_a_connection()
        test_an_overdue_reply_is_waited_for_until_the_deadline()
        test_a_helper_that_is_not_late_enough_is_kept()
        test_a_pause_of_the_command_is_not_blamed_on_the_helper()
        test_a_helper_that_froze_before_the_run_is_lost()
    finally:
        helper.terminate()
