#!/usr/bin/env python3
"""Follows each way that a check can end from real sockets, through Go, to what's printed.

Each component has one pair, whose path has one fault. The other direction works wherever it can,
so a failure that was taken for a success would get the pair nominated.
"""
import contextlib
import os
import re
import select
import socket
import subprocess
import threading
import time

PROGRAM, PORT = os.environ["PROGRAM"], int(os.environ["PORT"])
OTHER = {"local": "remote", "remote": "local"}
ARROW = {"local": "-->", "remote": "<--"}
FAULTS = ["check dropped", "answer dropped", "check from stranger", "answer from stranger"]


def written(address):
    host, port = address[:2]
    return f"[{host}]:{port}" if ":" in host else f"{host}:{port}"


def open_socket(host, port=0):
    udp = socket.socket(socket.AF_INET6 if ":" in host else socket.AF_INET, socket.SOCK_DGRAM)
    udp.bind((host, port))
    return udp


def take_over(host, port):
    """Binds a port that a helper may have just had. Its Go process outlives it by a moment."""
    for _ in range(2000):
        with contextlib.suppress(OSError):
            return open_socket(host, port)
        time.sleep(0.01)
    return open_socket(host, port)


class Path:
    """Gives each side a public address, and forwards between them. The fault hits one side's checks."""

    def __init__(self, host, bases, fault=None, victim=None):
        self.bases, self.fault, self.victim = bases, fault, victim
        self.public = {side: open_socket(host) for side in OTHER}
        self.stranger = open_socket(host)
        threading.Thread(target=self.forward, daemon=True).start()

    def forward(self):
        targets = {public: side for side, public in self.public.items()}
        targets[self.stranger] = self.victim  # The stranger is only ever sent answers.
        while True:
            for ready in select.select(targets, [], [])[0]:
                packet, target = ready.recv(1500), targets[ready]
                kind, checker = ("check", OTHER[target]) if packet[:2] == b"\0\1" else ("answer", target)
                fault = self.fault if checker == self.victim else None
                if fault == f"{kind} from stranger":
                    self.stranger.sendto(packet, self.bases[target])
                elif fault != f"{kind} dropped":
                    self.public[OTHER[target]].sendto(packet, self.bases[target])

    def address(self, side):
        return written(self.public[side].getsockname())

    def expected_doubts(self):
        return ["not sent: bind: address already in use"] if self.fault == "base taken" else []

    def expected_outcome(self, side):
        if self.fault == "base taken":
            is_victim = side == self.victim
            return "failed: not sent: bind: address already in use" if is_victim else "failed: no answer"
        stranger = written(self.stranger.getsockname())
        return {
            None: "succeeded",
            "check dropped": "failed: no answer",
            "answer dropped": "failed: no answer",
            "check from stranger": f"failed: it arrived from {stranger}",
            "answer from stranger": f"failed: the answer came from {stranger}",
        }[self.fault if side == self.victim else None]


@contextlib.contextmanager
def helper_options(file, host, has_helper):
    if not has_helper:
        yield []
        return
    address = written((host, PORT))
    with subprocess.Popen([PROGRAM, "serve", file, "--listen", address], stdout=subprocess.PIPE) as helper:
        try:
            assert helper.stdout.readline().startswith(b"Helping")
            yield ["--helper", address]
        finally:
            helper.terminate()


def check(lines, host, has_helper):
    with open("lab", "w") as file:
        file.write("\n".join(lines))
    with helper_options("lab", host, has_helper) as options:
        options += ["--controlling", "local", "--attempts", "1", "--interval", "5ms", "--timeout", "3s"]
        return subprocess.run([PROGRAM, "check", "lab", *options], capture_output=True, text=True, timeout=60)


def test_only_the_sound_path_is_nominated(host, has_helper):
    bases = {"local": (host, PORT + 1), "remote": (host, PORT + 2)}
    taken = open_socket(host)
    paths = [Path(host, bases)]
    for victim in OTHER:
        paths += [Path(host, bases, fault, victim) for fault in FAULTS]
        paths.append(Path(host, {**bases, victim: taken.getsockname()}, "base taken", victim))

    lines, outcomes = [], []
    for component, path in enumerate(paths, 1):
        for side in OTHER:
            lines.append(f"{side} {component} srflx {path.address(side)} 100 {written(path.bases[side])}")
            route = f"{path.address('local')} {ARROW[side]} {path.address('remote')}"
            outcomes.append(f"#{component}  {route}  {path.expected_outcome(side)}")

    done = check(lines, host, has_helper)
    assert done.returncode == 1, done
    assert sorted(re.findall(r"#.*  (?:succeeded|failed.*)", done.stdout)) == sorted(outcomes), done.stdout
    assert re.findall(r"#\d+  nominated.*", done.stdout) == ["#1  nominated for component 1"], done.stdout
    result = [f"component 1: nominated #1, srflx {paths[0].address('local')} <-> srflx {paths[0].address('remote')}"]
    for n, path in enumerate(paths[1:], 2):
        result.append(f"component {n}: no pair succeeded in both directions")
        result += [f"  #{n} is in doubt: {reason}" for reason in path.expected_doubts()]
    assert done.stdout.split("Result\n")[1].splitlines() == result, done.stdout


if __name__ == "__main__":
    test_only_the_sound_path_is_nominated("127.0.0.1", has_helper=False)
    test_only_the_sound_path_is_nominated("127.0.0.1", has_helper=True)
