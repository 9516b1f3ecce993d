#!/usr/bin/env python3
"""Runs `check` against a `serve` helper, with each side behind a make-believe NAT on loopback."""
import json
import re
import socket
import struct
import time

from forwarder import Forwarder
from lab import BASES, HELPER, HOST, OTHER, PORT, address_of, check, open_socket, running_helper, start_check, write_lab, written

SO_TIMESTAMP = 29  # On Linux, this has the kernel note when each datagram arrived.


class Nats(Forwarder):
    """Each NAT drops what comes in until its own side has sent something out."""

    def __init__(self):
        self.reset()
        super().__init__()
        for public in self.public.values():
            public.setsockopt(socket.SOL_SOCKET, SO_TIMESTAMP, 1)

    def reset(self, refuses_checks=None):
        self.opened, self.check_times, self.refuses_checks = set(), [], refuses_checks

    def carry(self, datagram):
        if datagram.is_check:
            [(_, _, stamp)] = datagram.ancillary
            seconds, micros = struct.unpack("ll", stamp)
            self.check_times.append(seconds * 1_000_000 + micros)
        self.opened.add(OTHER[datagram.target])
        is_refused = datagram.is_check and datagram.target == self.refuses_checks
        if datagram.target in self.opened and not is_refused:
            self.deliver(datagram)


def expect_exit(exit_code, options="", file="lab"):
    done = check(options, HELPER, file)
    assert done.returncode == exit_code, done
    return done


def outcomes(output, arrow):
    return re.findall(rf"{arrow} \S+  (succeeded|failed.*)", output)


def test_a_retry_gets_through_both_nats():
    nats.reset()
    output = expect_exit(0, "--timeout 2s").stdout
    assert outcomes(output, "-->") == ["failed: no answer", "succeeded"], output
    assert outcomes(output, "<--") == ["succeeded"], output
    assert "component 1: nominated #1" in output, output


def test_one_direction_is_not_enough():
    nats.reset(refuses_checks="remote")
    output = expect_exit(1, "--timeout 1s --attempts 2").stdout
    assert outcomes(output, "-->") == ["failed: no answer"] * 2, output
    assert outcomes(output, "<--") == ["succeeded"], output
    assert "nominated" not in output, output


def test_checks_are_paced_on_the_wire():
    nats.reset(refuses_checks="remote")
    output = expect_exit(1, "--interval 30ms --timeout 1us --attempts 20").stdout
    deadline = time.monotonic() + 10
    while len(nats.check_times) < output.count("started") and time.monotonic() < deadline:
        time.sleep(0.01)  # The NATs' thread may not have read the last check yet.
    times = sorted(nats.check_times)
    assert len(times) == output.count("started") > 20, output
    assert min(later - earlier for earlier, later in zip(times, times[1:])) >= 30_000, times


def test_many_checks_can_be_in_flight():
    # Nothing answers these checks, and none of them may wait for an earlier one's timeout.
    output = expect_exit(1, "--interval 1ms --timeout 10s --attempts 1", "crowd").stdout
    assert output.count("started") == 800, output
    assert output.rindex("started") < output.index("no answer"), output


def test_a_helper_serves_fifty_runs_at_once():
    def ask(session, method, argument):
        session.write(json.dumps({"id": 1, "method": f"Helper.{method}", "params": [argument]}))
        session.flush()

    def reply(session):
        answer = json.loads(session.readline())
        assert answer["error"] is None, answer
        return answer["result"]

    local, remote = map(address_of, silent[:2])
    route = {"From": {"Address": remote, "Base": written(BASES["remote"])}, "To": local}
    for _ in range(2):  # The second round needs the first one's places to have been freed.
        connections = [socket.create_connection((HOST, PORT), timeout=30) for _ in range(50)]
        sessions = [connection.makefile("rw") for connection in connections]

        # Every run numbers its first check 1, and none may get another's result.
        for session in sessions:
            ask(session, "Send", {"Number": 1, "Route": route, "Timeout": 200_000_000})
        for session in sessions:
            reply(session)
        for session in sessions:
            ask(session, "Await", 1)
        assert [reply(session) for session in sessions] == [{"Verdict": 0, "Detail": ""}] * 50

        for opened in sessions + connections:
            opened.close()


def test_a_helper_with_another_file_refuses():
    write_lab([line.replace(nats.address("remote"), f"{HOST}:{PORT + 3}") for line in pair], "other")
    assert "its file doesn't have the pair" in expect_exit(3, file="other").stderr


def test_a_helper_says_which_port_it_was_given():
    with running_helper(listen=f"{HOST}:0") as second:
        host, port = second.address.split(":")
        socket.create_connection((host, int(port)), timeout=30).close()


def test_a_lost_helper_is_an_error():
    nats.reset(refuses_checks="local")
    with start_check("--timeout 20s", HELPER) as run:
        next(line for line in run.stdout if "<--" in line)
        helper.terminate()
        assert run.wait(timeout=15) == 3
        assert "lost the helper" in run.stderr.read()
    assert "can't reach the helper" in expect_exit(3).stderr


nats = Nats()
pair = nats.lines(1)
silent = [open_socket() for _ in range(40)]
crowd = [f"{side} 2 srflx {address_of(sink)} 100 {written(BASES[side])}" for side, sink in zip(list(BASES) * 20, silent)]
for name, lines in [("lab", pair), ("crowd", crowd), ("both", pair + crowd)]:
    write_lab(lines, name)

with running_helper("both") as helper:
    test_a_retry_gets_through_both_nats()
    test_one_direction_is_not_enough()
    test_checks_are_paced_on_the_wire()
    test_many_checks_can_be_in_flight()
    test_a_helper_serves_fifty_runs_at_once()
    test_a_helper_with_another_file_refuses()
    test_a_helper_says_which_port_it_was_given()
    test_a_lost_helper_is_an_error()
