#!/usr/bin/env python3
"""Follows each way that a check can end from real sockets, through Go, to what's printed.

Each component has one pair, whose path has one fault. The other direction works wherever it can,
so a failure that was taken for a success would get the pair nominated.
"""
import re

from forwarder import Forwarder
from lab import ARROW, HOST, ONE_TRY, OTHER, address_of, bases_on, check_new_lab, open_socket

FAULTS = ["check dropped", "answer dropped", "check from stranger", "answer from stranger"]


class FaultyPath(Forwarder):
    """Has at most one fault, which hits the victim's checks."""

    def __init__(self, host, bases, fault=None, victim=None):
        self.fault, self.victim, self.stranger = fault, victim, open_socket(host)
        super().__init__(bases, host, aliases={self.stranger: victim})  # The stranger is only ever sent answers.

    def carry(self, datagram):
        kind = "check" if datagram.is_check else "answer"
        fault = self.fault if datagram.checker == self.victim else None
        if fault == f"{kind} from stranger":
            self.deliver(datagram, via=self.stranger)
        elif fault != f"{kind} dropped":
            self.deliver(datagram)

    def expected_doubts(self):
        return ["not sent: bind: address already in use"] if self.fault == "base taken" else []

    def expected_outcome(self, side):
        if self.fault == "base taken":
            is_victim = side == self.victim
            return "failed: not sent: bind: address already in use" if is_victim else "failed: no answer"
        stranger = address_of(self.stranger)
        return {
            None: "succeeded",
            "check dropped": "failed: no answer",
            "answer dropped": "failed: no answer",
            "check from stranger": f"failed: it arrived from {stranger}",
            "answer from stranger": f"failed: the answer came from {stranger}",
        }[self.fault if side == self.victim else None]


def test_only_the_sound_path_is_nominated(host, has_helper):
    bases = bases_on(host)
    taken = open_socket(host)
    paths = [FaultyPath(host, bases)]
    for victim in OTHER:
        paths += [FaultyPath(host, bases, fault, victim) for fault in FAULTS]
        paths.append(FaultyPath(host, {**bases, victim: taken.getsockname()}, "base taken", victim))

    lines, outcomes = [], []
    for component, path in enumerate(paths, 1):
        lines += path.lines(component)
        for side in OTHER:
            route = f"{path.address('local')} {ARROW[side]} {path.address('remote')}"
            outcomes.append(f"#{component}  {route}  {path.expected_outcome(side)}")

    done = check_new_lab(lines, ONE_TRY, has_helper, host)
    assert done.returncode == 1, done
    assert sorted(re.findall(r"#.*  (?:succeeded|failed.*)", done.stdout)) == sorted(outcomes), done.stdout
    assert re.findall(r"#\d+  nominated.*", done.stdout) == ["#1  nominated for component 1"], done.stdout
    result = [f"component 1: {paths[0].nomination(1)}"]
    for n, path in enumerate(paths[1:], 2):
        result.append(f"component {n}: no pair succeeded in both directions")
        result += [f"  #{n} is in doubt: {reason}" for reason in path.expected_doubts()]
    assert done.result() == result, done.stdout


if __name__ == "__main__":
    test_only_the_sound_path_is_nominated(HOST, has_helper=False)
    test_only_the_sound_path_is_nominated(HOST, has_helper=True)
