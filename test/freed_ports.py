#!/usr/bin/env python3
"""Changes the remote machine while its helper keeps running, as someone mending a lab would."""
import itertools
import re
import subprocess

from verdicts import PORT, PROGRAM, helper_options, take_over

HOST = "127.0.0.1"
LOCAL = f"{HOST}:{PORT + 1}"
REMOTE_PORTS = [PORT + 2, PORT + 3]


def write_lab(components):
    with open("lab", "w") as file:
        file.writelines(f"local {component} host {LOCAL} 9\n" for component in set(components))
        for index, (component, port) in enumerate(zip(components, REMOTE_PORTS)):
            file.write(f"remote {component} host {HOST}:{port} {8 - index}\n")


def check(*options):
    command = [PROGRAM, "check", "lab", "--controlling", "local", "--interval", "10ms", *options]
    return subprocess.run(command, capture_output=True, text=True, timeout=60)


def test_a_port_that_has_been_freed_is_used():
    write_lab(components=[1, 1])
    peers_own_program = take_over(HOST, REMOTE_PORTS[0])
    with helper_options("lab", HOST, has_helper=True) as options:
        peers_own_program.close()
        done = check(*options)
    assert done.returncode == 0 and "component 1: nominated #1," in done.stdout, done.stdout


def expect_outcomes(options, taken):
    expected = []
    for port in REMOTE_PORTS:
        outward, inward = "succeeded", "succeeded"
        if port in taken:
            outward, inward = "failed: no answer", "failed: not sent: bind: address already in use"
        expected += [f"--> {HOST}:{port}  {outward}", f"<-- {HOST}:{port}  {inward}"]

    # With one attempt, even the run's very first check has to find the helper ready.
    done = check(*options, "--attempts", "1", "--timeout", "2s")
    outcomes = re.findall(r"(?:-->|<--) \S+  (?:succeeded|failed.*)", done.stdout)
    assert sorted(outcomes) == sorted(expected), (taken, done.stdout)
    assert done.returncode == (1 if taken else 0), done


def test_a_run_shows_the_machine_as_it_is_now(ports_to_free):
    # Each pair has a component of its own, so that all of them are checked.
    write_lab(components=[1, 2])
    for port in REMOTE_PORTS:
        take_over(HOST, port).close()
    taken = {port: take_over(HOST, port) for port in ports_to_free}
    with helper_options("lab", HOST, has_helper=True) as options:
        expect_outcomes(options, taken)
        for port in ports_to_free:
            taken.pop(port).close()
            expect_outcomes(options, taken)
        expect_outcomes(options, taken)


test_a_port_that_has_been_freed_is_used()
for count in range(len(REMOTE_PORTS) + 1):
    for ports_to_free in itertools.permutations(REMOTE_PORTS, count):
        test_a_run_shows_the_machine_as_it_is_now(ports_to_free)
