#!/usr/bin/env python3
"""The prober's sandbox keeps it from ports below 1024, even for root. The reason has to say so."""
import os
import sys

from verdicts import PORT, check

HOST = "127.0.0.1"
REASON = "not sent: bind: permission denied (root doesn't help with a port below 1024)"


def test_port_443_is_in_doubt(has_helper):
    lines = [
        f"local 1 host {HOST}:{PORT + 1} 2130706431",
        f"remote 1 host {HOST}:443 2130706431",
        f"remote 1 relay {HOST}:{PORT + 2} 16777215",
    ]
    done = check(lines, HOST, has_helper)
    assert done.returncode == 0 and done.stdout.split("Result\n")[1].splitlines() == [
        f"component 1: nominated #2, host {HOST}:{PORT + 1} <-> relay {HOST}:{PORT + 2}",
        f"  #1 is in doubt: {REASON}",
    ], done.stdout


def has_usual_limit():
    path = "/proc/sys/net/ipv4/ip_unprivileged_port_start"
    return os.path.exists(path) and int(open(path).read()) == 1024


if not has_usual_limit():
    with open(os.environ["SKIP_FILE"], "w") as reason:
        reason.write("this machine doesn't have Linux's usual limit on ports below 1024")
    sys.exit()

for has_helper in [False, True]:
    test_port_443_is_in_doubt(has_helper)
