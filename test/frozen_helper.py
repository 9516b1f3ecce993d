#!/usr/bin/env python3
"""Holds up a helper's replies. Past the deadline, a run only waits for one for a second."""
import contextlib
import itertools
import os
import signal
import socket
import threading
import time

from lab import BASES, HELPER, HOST, PORT, address_of, check, open_socket, running_helper, start_check, write_lab, written

SLACK = 3  # How many seconds a busy machine may add to a run.


def expect_lost(done, earliest, latest):
    assert done.returncode == 3 and "the helper" in done.stderr and "Result" not in done.stdout, done
    assert earliest <= done.seconds < latest + SLACK, done


def test_a_helper_that_froze_before_the_run_is_lost():
    os.killpg(helper.pid, signal.SIGSTOP)
    thaw = threading.Timer(8, os.killpg, [helper.pid, signal.SIGCONT])
    thaw.start()
    try:
        expect_lost(check("--deadline 500ms", HELPER), earliest=1, latest=1)
    finally:
        thaw.cancel()
        os.killpg(helper.pid, signal.SIGCONT)


class Proxy:
    """Relays one run's connection to the helper, and pauses before the replies that `pauses` numbers."""

    def __init__(self, pauses):
        self.pauses, self.replies = pauses, 0
        self.listener = socket.create_server((HOST, 0))
        self.address = address_of(self.listener)
        threading.Thread(target=self.relay_replies, daemon=True).start()

    def relay_replies(self):
        with contextlib.suppress(OSError), self.listener.accept()[0] as run, socket.create_connection((HOST, PORT)) as served:
            threading.Thread(target=self.relay_requests, args=[run, served], daemon=True).start()
            for reply in served.makefile("rb"):
                self.replies += 1
                time.sleep(self.pauses.get(self.replies, 0))
                run.sendall(reply)

    def relay_requests(self, run, served):
        with contextlib.suppress(OSError):
            while requests := run.recv(4096):
                served.sendall(requests)
            served.shutdown(socket.SHUT_WR)


def test_no_reply_is_waited_for_past_the_deadline():
    for number in itertools.count(1):
        proxy = Proxy({number: 8})
        done = check("--attempts 1 --timeout 200ms --deadline 500ms", proxy.address)
        if proxy.replies < number:
            assert done.returncode == 1, done
            return
        expect_lost(done, earliest=1, latest=1.5)


def test_nor_is_a_connection():
    # Once a listener's queue is full, Linux ignores any more attempts to connect.
    with socket.create_server((HOST, 0), backlog=0) as listener, socket.create_connection(listener.getsockname()):
        expect_lost(check("--deadline 500ms", address_of(listener)), earliest=1, latest=1)


def test_an_overdue_reply_is_waited_for_until_the_deadline():
    expect_lost(check("--deadline 2s", Proxy({1: 8}).address), earliest=2, latest=2)

    # The timeline's clock only starts with the first reply.
    expect_lost(check("--deadline 3s", Proxy({1: 1.5, 2: 9}).address), earliest=4.5, latest=4.5)


def test_a_helper_that_is_not_late_enough_is_kept():
    for pauses, options in [
        ({1: 1.5, 2: 1.5}, "--timeout 200ms"),
        ({1: 1.5, 2: 1.5}, "--timeout 200ms --deadline 1h"),
        ({}, "--timeout 2500ms --deadline 1s"),  # No reply is due until its check's timeout.
    ]:
        done = check(f"--attempts 1 {options}", Proxy(pauses).address)
        assert done.returncode == 1 and done.stdout.endswith("no pair succeeded in both directions\n"), done


def test_a_pause_of_the_command_is_not_blamed_on_the_helper():
    with start_check("--attempts 1 --timeout 1s --deadline 1s", HELPER, pausable=True) as run:
        next(line for line in run.stdout if "<--" in line)
        time.sleep(0.1)
        os.killpg(run.pid, signal.SIGSTOP)
        time.sleep(3)
        os.killpg(run.pid, signal.SIGCONT)
        assert run.wait(timeout=60) == 1


# Nothing answers the pair's checks, so a run makes every kind of call to its helper.
silent = {side: open_socket() for side in BASES}
write_lab(f"{side} 1 srflx {address_of(silent[side])} 100 {written(BASES[side])}" for side in BASES)

with running_helper(pausable=True) as helper:
    test_no_reply_is_waited_for_past_the_deadline()
    test_nor_is_a_connection()
    test_an_overdue_reply_is_waited_for_until_the_deadline()
    test_a_helper_that_is_not_late_enough_is_kept()
    test_a_pause_of_the_command_is_not_blamed_on_the_helper()
    test_a_helper_that_froze_before_the_run_is_lost()
