#!/usr/bin/env python3
"""Changes the remote machine while its helper keeps running, as someone mending a lab would."""
import itertools
import re

from lab import HELPER, HOST, PORT, check, running_helper, take_over, wait_until_free, write_lab

LOCAL = f"{HOST}:{PORT + 1}"
REMOTE_PORTS = [PORT + 2, PORT + 3]


def write_pairs(components):
    """Gives each remote port a pair, in the component at the same place in the list."""
    lines = [f"local {component} host {LOCAL} 9" for component in set(components)]
    for index, (component, port) in enumerate(zip(components, REMOTE_PORTS)):
        lines.append(f"remote {component} host {HOST}:{port} {8 - index}")
    write_lab(lines)


def test_a_port_that_has_been_freed_is_used():
    write_pairs(components=[1, 1])
    peers_own_program = take_over(HOST, REMOTE_PORTS[0])
    with running_helper():
        peers_own_program.close()
        done = check("--interval 10ms", HELPER)
    assert done.returncode == 0 and "component 1: nominated #1," in done.stdout, done.stdout


def expect_outcomes(taken):
    expected = []
    for port in REMOTE_PORTS:
        outward, inward = "succeeded", "succeeded"
        if port in taken:
            outward, inward = "failed: no answer", "failed: not sent: bind: address already in use"
        expected += [f"--> {HOST}:{port}  {outward}", f"<-- {HOST}:{port}  {inward}"]

    # With one attempt, even the run's very first check has to find the helper ready.
    done = check("--interval 10ms --attempts 1 --timeout 2s", HELPER)
    outcomes = re.findall(r"(?:-->|<--) \S+  (?:succeeded|failed.*)", done.stdout)
    assert sorted(outcomes) == sorted(expected), (taken, done.stdout)
    assert done.returncode == (1 if taken else 0), done


def test_a_run_shows_the_machine_as_it_is_now(ports_to_free):
    # Each pair has a component of its own, so that all of them are checked.
    write_pairs(components=[1, 2])
    wait_until_free(*((HOST, port) for port in REMOTE_PORTS))
    taken = {port: take_over(HOST, port) for port in ports_to_free}
    with running_helper():
        expect_outcomes(taken)
        for port in ports_to_free:
            taken.pop(port).close()
            expect_outcomes(taken)
        expect_outcomes(taken)


test_a_port_that_has_been_freed_is_used()
for count in range(len(REMOTE_PORTS) + 1):
    for ports_to_free in itertools.permutations(REMOTE_PORTS, count):
        test_a_run_shows_the_machine_as_it_is_now(ports_to_free)
