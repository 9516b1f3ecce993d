#!/usr/bin/env python3
"""Answers checks after their timeout. The Result has to say so, and nothing else may change."""
import itertools
import os
import re
import signal
import threading
import time

from forwarder import Forwarder
from lab import ARROW, BASES, HELPER, HOST, OTHER, PORT, address_of, check_new_lab, finish, open_socket, running_helper, start_check, wait_until_free, write_lab

BLOCKED = "no pair succeeded in both directions"
DOUBT = "is in doubt: an answer came after the timeout"


class SlowPath(Forwarder):
    def carry(self, datagram):
        threading.Timer(0.3, self.deliver, [datagram]).start()


def test_a_slow_path_is_in_doubt(has_helper):
    here, there = f"{HOST}:{PORT + 3}", f"{HOST}:{PORT + 4}"
    relay = [f"local 1 relay {here} 1", f"remote 1 relay {there} 1"]
    done = check_new_lab(SlowPath().lines(1) + relay, "", has_helper)
    assert done.returncode == 0 and done.stdout.count("  #1  ") == 12, done
    assert done.result() == [f"component 1: nominated #4, relay {here} <-> relay {there}", f"  #1 {DOUBT}"], done.stdout


class FatedPath(Forwarder):
    """Gives each of the victim's two attempts a fate. The first's answer is late if it waits for the second."""

    def __init__(self, victim, fates):
        self.victim, self.fates, self.stranger = victim, fates, open_socket()
        self.fate_by_id, self.held = {}, []
        super().__init__()

    def carry(self, datagram):
        if datagram.checker != self.victim:
            return self.deliver(datagram)
        transaction = datagram.packet[8:20]
        if datagram.is_check:
            self.fate_by_id[transaction] = self.fates[len(self.fate_by_id)]
            for answer, via in self.held:
                self.deliver(answer, via)
            return self.deliver(datagram)

        fate = self.fate_by_id[transaction]
        via = self.stranger if "stranger" in fate else None
        if "late" in fate or "twice" in fate:
            self.held.append((datagram, via))
        if "late" not in fate and fate != "lost":
            self.deliver(datagram, via)

    def expected_outcomes(self):
        stranger = f"failed: the answer came from {address_of(self.stranger)}"
        on_time = {"answered": "succeeded", "stranger": stranger, "stranger twice": stranger}
        return [on_time.get(fate, "failed: no answer") for fate in self.fates]

    def expected_result(self, number):
        first, second = self.fates
        conclusion = self.nomination(number) if second == "answered" else BLOCKED
        return [f"component {number}: {conclusion}"] + [f"  #{number} {DOUBT}"] * ("late" in first and second == "lost")


def test_only_a_late_answer_in_a_silent_direction_leaves_a_doubt(has_helper):
    fates = itertools.product(["lost", "late", "late stranger", "stranger twice"], ["lost", "answered", "stranger"])
    paths = dict(enumerate(itertools.starmap(FatedPath, itertools.product(OTHER, fates)), 1))
    lines = [line for number, path in paths.items() for line in path.lines(number)]
    done = check_new_lab(lines, "--attempts 2 --interval 5ms --timeout 3s", has_helper)
    for number, path in paths.items():
        outcomes = re.findall(rf"#{number}  \S+ {ARROW[path.victim]} \S+  (succeeded|failed.*)", done.stdout)
        assert outcomes == path.expected_outcomes(), (number, done)
    result = [line for number, path in paths.items() for line in path.expected_result(number)]
    assert (done.returncode, done.result()) == (1, result), done.stdout


class PausingPath(Forwarder):
    """Pauses one side's process from just before its answer reaches it, until well past the timeout."""

    def __init__(self, paused):
        self.paused, self.process, self.is_ready = paused, None, threading.Event()
        super().__init__()

    def carry(self, datagram):
        self.is_ready.wait()
        if datagram.is_check or datagram.target != self.paused:
            return self.deliver(datagram)
        os.killpg(self.process.pid, signal.SIGSTOP)
        time.sleep(0.1)
        self.deliver(datagram)
        threading.Timer(1.5, os.killpg, [self.process.pid, signal.SIGCONT]).start()


def test_a_pause_never_passes_for_a_blocked_path(paused):
    path = PausingPath(paused)
    wait_until_free(*BASES.values())
    write_lab(path.lines(1))
    with running_helper(pausable=True) as helper:
        run = start_check("--attempts 1", HELPER, pausable=True)
        path.process = run if paused == "local" else helper
        path.is_ready.set()
        done = finish(run)

    # On waking, the prober has both an answer and an expired timer, and may see either one first.
    if "no answer" in done.stdout:
        assert (done.returncode, done.result()) == (1, [f"component 1: {BLOCKED}", f"  #1 {DOUBT}"]), done
    else:
        assert (done.returncode, done.result()) == (0, [f"component 1: {path.nomination(1)}"]), done


for has_helper in [False, True]:
    test_only_a_late_answer_in_a_silent_direction_leaves_a_doubt(has_helper)
    test_a_slow_path_is_in_doubt(has_helper)
for paused in OTHER:
    test_a_pause_never_passes_for_a_blocked_path(paused)
