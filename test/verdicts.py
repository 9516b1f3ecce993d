#!/usr/bin/env python3
"""Follows each way that a check can end from real sockets, through Go, to what's printed.

Each component has one pair, whose path has one fault. The other direction works wherever it can,
so a failure that was taken for a success would get the pair nominated.
"""
import re
import select
import threading

from lab import ARROW, HOST, ONE_TRY, OTHER, bases_on, check_new_lab, open_socket, written

FAULTS = ["check dropped", "answer dropped", "check from stranger", "answer from stranger"]


class Path:
    """Gives each side a public address, and forwards between them. The fault hits one side's checks."""

    def __init__(self, host, bases, fault=None, victim=None):
        self.bases, self.fault, self.victim = bases, fault, victim
        self.public = {side: open_socket(host) for side in OTHER}
        self.stranger = open_socket(host)
        threading.Thread(target=self.forward, daemon=True).start()

    def forward(self):
        targets = {public: side for side, public in self.public.items()}
        targets[self.stranger] = self.victim  # The stranger is only ever sent answers.
        while True:
            for ready in select.select(targets, [], [])[0]:
                packet, target = ready.recv(1500), targets[ready]
                kind, checker = ("check", OTHER[target]) if packet[:2] == b"\0\1" else ("answer", target)
                fault = self.fault if checker == self.victim else None
                if fault == f"{kind} from stranger":
                    self.stranger.sendto(packet, self.bases[target])
                elif fault != f"{kind} dropped":
                    self.public[OTHER[target]].sendto(packet, self.bases[target])

    def address(self, side):
        return written(self.public[side].getsockname())

    def expected_doubts(self):
        return ["not sent: bind: address already in use"] if self.fault == "base taken" else []

    def expected_outcome(self, side):
        if self.fault == "base taken":
            is_victim = side == self.victim
            return "failed: not sent: bind: address already in use" if is_victim else "failed: no answer"
        stranger = written(self.stranger.getsockname())
        return {
            None: "succeeded",
            "check dropped": "failed: no answer",
            "answer dropped": "failed: no answer",
            "check from stranger": f"failed: it arrived from {stranger}",
            "answer from stranger": f"failed: the answer came from {stranger}",
        }[self.fault if side == self.victim else None]


def test_only_the_sound_path_is_nominated(host, has_helper):
    bases = bases_on(host)
    taken = open_socket(host)
    paths = [Path(host, bases)]
    for victim in OTHER:
        paths += [Path(host, bases, fault, victim) for fault in FAULTS]
        paths.append(Path(host, {**bases, victim: taken.getsockname()}, "base taken", victim))

    lines, outcomes = [], []
    for component, path in enumerate(paths, 1):
        for side in OTHER:
            lines.append(f"{side} {component} srflx {path.address(side)} 100 {written(path.bases[side])}")
            route = f"{path.address('local')} {ARROW[side]} {path.address('remote')}"
            outcomes.append(f"#{component}  {route}  {path.expected_outcome(side)}")

    done = check_new_lab(lines, ONE_TRY, has_helper, host)
    assert done.returncode == 1, done
    assert sorted(re.findall(r"#.*  (?:succeeded|failed.*)", done.stdout)) == sorted(outcomes), done.stdout
    assert re.findall(r"#\d+  nominated.*", done.stdout) == ["#1  nominated for component 1"], done.stdout
    result = [f"component 1: nominated #1, srflx {paths[0].address('local')} <-> srflx {paths[0].address('remote')}"]
    for n, path in enumerate(paths[1:], 2):
        result.append(f"component {n}: no pair succeeded in both directions")
        result += [f"  #{n} is in doubt: {reason}" for reason in path.expected_doubts()]
    assert done.result() == result, done.stdout


if __name__ == "__main__":
    test_only_the_sound_path_is_nominated(HOST, has_helper=False)
    test_only_the_sound_path_is_nominated(HOST, has_helper=True)
