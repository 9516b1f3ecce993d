#!/usr/bin/env python3
"""Answers checks after their timeout. The Result has to say so, and nothing else may change."""
import itertools
import os
import re
import select
import signal
import threading
import time

from lab import ARROW, BASES, HELPER, HOST, OTHER, PORT, check_new_lab, finish, open_socket, running_helper, start_check, wait_until_free, write_lab, written

BLOCKED = "no pair succeeded in both directions"
DOUBT = "is in doubt: an answer came after the timeout"


class Path:
    """Gives each side a public address. What comes to one is passed to `carry`, to deliver or not."""

    def __init__(self):
        self.public = {side: open_socket(HOST) for side in OTHER}

    def lines(self, component):
        threading.Thread(target=self.forward, daemon=True).start()
        return [f"{side} {component} srflx {self.address(side)} 100 {written(BASES[side])}" for side in OTHER]

    def address(self, side):
        return written(self.public[side].getsockname())

    def nomination(self, number):
        return f"nominated #{number}, srflx {self.address('local')} <-> srflx {self.address('remote')}"

    def forward(self):
        targets = {public: side for side, public in self.public.items()}
        while True:
            for ready in select.select(targets, [], [])[0]:
                packet = ready.recv(1500)
                self.carry(packet, targets[ready], is_check=packet[:2] == b"\0\1")

    def deliver(self, packet, target):
        self.public[OTHER[target]].sendto(packet, BASES[target])


class SlowPath(Path):
    def carry(self, packet, target, is_check):
        threading.Timer(0.3, self.deliver, [packet, target]).start()


def test_a_slow_path_is_in_doubt(has_helper):
    here, there = f"{HOST}:{PORT + 3}", f"{HOST}:{PORT + 4}"
    relay = [f"local 1 relay {here} 1", f"remote 1 relay {there} 1"]
    done = check_new_lab(SlowPath().lines(1) + relay, "", has_helper)
    assert done.returncode == 0 and done.stdout.count("  #1  ") == 12, done
    assert done.result() == [f"component 1: nominated #4, relay {here} <-> relay {there}", f"  #1 {DOUBT}"], done.stdout


class FatedPath(Path):
    """Gives each of the victim's two attempts a fate. The first's answer is late if it waits for the second."""

    def __init__(self, victim, fates):
        super().__init__()
        self.victim, self.fates, self.stranger = victim, fates, open_socket(HOST)
        self.fate_by_id, self.held = {}, []

    def carry(self, packet, target, is_check):
        if (OTHER[target] if is_check else target) != self.victim:
            return self.deliver(packet, target)
        if is_check:
            self.fate_by_id[packet[8:20]] = self.fates[len(self.fate_by_id)]
            for sender, answer in self.held:
                sender.sendto(answer, BASES[self.victim])
            return self.deliver(packet, target)

        fate = self.fate_by_id[packet[8:20]]
        sender = self.stranger if "stranger" in fate else self.public[OTHER[target]]
        if "late" in fate or "twice" in fate:
            self.held.append((sender, packet))
        if "late" not in fate and fate != "lost":
            sender.sendto(packet, BASES[target])

    def expected_outcomes(self):
        stranger = f"failed: the answer came from {written(self.stranger.getsockname())}"
        on_time = {"answered": "succeeded", "stranger": stranger, "stranger twice": stranger}
        return [on_time.get(fate, "failed: no answer") for fate in self.fates]

    def expected_result(self, number):
        first, second = self.fates
        conclusion = self.nomination(number) if second == "answered" else BLOCKED
        return [f"component {number}: {conclusion}"] + [f"  #{number} {DOUBT}"] * ("late" in first and second == "lost")


def test_only_a_late_answer_in_a_silent_direction_leaves_a_doubt(has_helper):
    fates = itertools.product(["lost", "late", "late stranger", "stranger twice"], ["lost", "answered", "stranger"])
    paths = dict(enumerate(itertools.starmap(FatedPath, itertools.product(OTHER, fates)), 1))
    lines = [line for number, path in paths.items() for line in path.lines(number)]
    done = check_new_lab(lines, "--attempts 2 --interval 5ms --timeout 3s", has_helper)
    for number, path in paths.items():
        outcomes = re.findall(rf"#{number}  \S+ {ARROW[path.victim]} \S+  (succeeded|failed.*)", done.stdout)
        assert outcomes == path.expected_outcomes(), (number, done)
    result = [line for number, path in paths.items() for line in path.expected_result(number)]
    assert (done.returncode, done.result()) == (1, result), done.stdout


class PausingPath(Path):
    """Pauses one side's process from just before its answer reaches it, until well past the timeout."""

    def __init__(self, paused):
        super().__init__()
        self.paused, self.process, self.is_ready = paused, None, threading.Event()

    def carry(self, packet, target, is_check):
        self.is_ready.wait()
        if is_check or target != self.paused:
            return self.deliver(packet, target)
        os.killpg(self.process.pid, signal.SIGSTOP)
        time.sleep(0.1)
        self.deliver(packet, target)
        threading.Timer(1.5, os.killpg, [self.process.pid, signal.SIGCONT]).start()


def test_a_pause_never_passes_for_a_blocked_path(paused):
    path = PausingPath(paused)
    wait_until_free(*BASES.values())
    write_lab(path.lines(1))
    with running_helper(pausable=True) as helper:
        run = start_check("--attempts 1", HELPER, pausable=True)
        path.process = run if paused == "local" else helper
        path.is_ready.set()
        done = finish(run)

    # On waking, the prober has both an answer and an expired timer, and may see either one first.
    if "no answer" in done.stdout:
        assert (done.returncode, done.result()) == (1, [f"component 1: {BLOCKED}", f"  #1 {DOUBT}"]), done
    else:
        assert (done.returncode, done.result()) == (0, [f"component 1: {path.nomination(1)}"]), done


for has_helper in [False, True]:
    test_only_a_late_answer_in_a_silent_direction_leaves_a_doubt(has_helper)
    test_a_slow_path_is_in_doubt(has_helper)
for paused in OTHER:
    test_a_pause_never_passes_for_a_blocked_path(paused)
