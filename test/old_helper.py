#!/usr/bin/env python3
"""Changes the remote machine while its helper keeps running, as someone mending a lab would."""
import subprocess

from verdicts import PORT, PROGRAM, helper_options, open_socket

HOST = "127.0.0.1"
REMOTE_PORTS = {1: PORT + 2, 2: PORT + 3}  # By the rank of the pair that has each.

with open("lab", "w") as file:
    file.write(f"local 1 host {HOST}:{PORT + 1} 9\n")
    file.writelines(f"remote 1 host {HOST}:{port} {9 - rank}\n" for rank, port in REMOTE_PORTS.items())


def check(options):
    command = [PROGRAM, "check", "lab", "--controlling", "local", "--interval", "10ms", *options]
    return subprocess.run(command, capture_output=True, text=True, timeout=60)


def test_a_port_that_has_been_freed_is_used():
    peers_own_program = open_socket(HOST, REMOTE_PORTS[1])
    with helper_options("lab", HOST, has_helper=True) as options:
        peers_own_program.close()
        done = check(options)
    assert done.returncode == 0 and "component 1: nominated #1," in done.stdout, done.stdout


test_a_port_that_has_been_freed_is_used()
