#!/usr/bin/env python3
"""The prober's sandbox keeps it from ports below 1024, even for root. The reason has to say so."""
import os
import re

from lab import ARROW, HOST, ONE_TRY, OTHER, PORT, check_new_lab, skip

REASON = "not sent: bind: permission denied (root doesn't help with a port below 1024)"


def test_port_443_is_in_doubt(has_helper):
    lines = [
        f"local 1 host {HOST}:{PORT + 1} 2130706431",
        f"remote 1 host {HOST}:443 2130706431",
        f"remote 1 relay {HOST}:{PORT + 2} 16777215",
    ]
    done = check_new_lab(lines, ONE_TRY, has_helper)
    assert done.returncode == 0 and done.result() == [
        f"component 1: nominated #2, host {HOST}:{PORT + 1} <-> relay {HOST}:{PORT + 2}",
        f"  #1 is in doubt: {REASON}",
    ], done.stdout


def test_just_the_refusals_of_low_ports_say_so(has_helper):
    # Each side has each base in turn. The other side can't be bound either, so nothing is waited for.
    bases = [(f"{HOST}:{port}", REASON) for port in [*range(1, 1023, 16), 1023]]
    bases += [(f"192.0.2.1:{port}", "not sent: bind: cannot assign requested address") for port in [443, 1024]]
    lines, outcomes = [], []
    for number, (base, reason) in enumerate(bases):
        for component, (side, other) in enumerate(OTHER.items(), 2 * number + 1):
            lines.append(f"{side} {component} srflx 192.0.2.9:5000 100 {base}")
            lines.append(f"{other} {component} host 192.0.2.2:5000 100")
            outcomes.append((str(component), ARROW[side], reason))

    done = check_new_lab(lines, ONE_TRY, has_helper)
    printed = set(re.findall(r"#(\d+)  \S+ (\S+) \S+  failed: (.*)", done.stdout))
    assert done.returncode == 1 and printed >= set(outcomes), (set(outcomes) - printed, done.stderr)


def has_usual_limit():
    path = "/proc/sys/net/ipv4/ip_unprivileged_port_start"
    return os.path.exists(path) and int(open(path).read()) == 1024


if not has_usual_limit():
    skip("this machine doesn't have Linux's usual limit on ports below 1024")

for has_helper in [False, True]:
    test_just_the_refusals_of_low_ports_say_so(has_helper)
    test_port_443_is_in_doubt(has_helper)
