#!/usr/bin/env python3
"""Gives runs a deadline on the real clock, with and without a helper."""
import re
import subprocess
import time

from verdicts import PORT, PROGRAM, helper_options, take_over

HOST = "127.0.0.1"

# The better pair's remote address is a NAT's that forwards nothing.
LAB = f"""local 1 host {HOST}:{PORT + 1} 2130706431
remote 1 srflx {HOST}:{PORT + 3} 1694498815 {HOST}:{PORT + 2}
remote 1 relay {HOST}:{PORT + 2} 16777215
"""


def check(lab, has_helper, options):
    """Returns the exit code, the timeline's events, the result and how many seconds the run took."""
    for port in [PORT + 1, PORT + 2]:
        take_over(HOST, port).close()
    with open("lab", "w") as file:
        file.write(lab)
    with helper_options("lab", HOST, has_helper) as helper:
        command = [PROGRAM, "check", "lab", "--controlling", "local", *helper, *options.split()]
        began = time.monotonic()
        done = subprocess.run(command, capture_output=True, text=True, timeout=60)
        seconds = time.monotonic() - began
    assert "Result" in done.stdout, done
    events = re.findall(r" ms  (#\d+)  (?:\S+ (-->|<--) \S+  )?(.*)", done.stdout)
    return done.returncode, [" ".join(filter(None, event)) for event in events], done.stdout.split("Result\n")[1], seconds


def test_a_long_interval_is_not_waited_out(has_helper):
    code, events, result, seconds = check(LAB, has_helper, "--interval 1h --deadline 2s")
    assert events == ["#1 --> started, attempt 1", "#1 --> failed: no answer"], events
    assert (code, result) == (1, "component 1: out of time\n") and seconds >= 2, (code, result, seconds)


def test_a_pair_that_has_failed_one_way_is_passed_over(has_helper):
    # The better pair's first check outlasts the deadline, so its retry never starts. The other
    # direction has used up its attempts by then.
    code, events, result, _ = check(LAB, has_helper, "--interval 10ms --timeout 3s --attempts 2 --deadline 2s")
    assert events[-2:] == ["#1 --> failed: no answer", "#2 nominated for component 1"], events
    assert "#1 --> started, attempt 2" not in events, events
    assert code == 0 and result.startswith("component 1: nominated #2,"), (code, result)


def test_ten_thousand_pairs_are_cut_short(has_helper):
    lab = "".join(
        f"{side} 1 srflx 127.0.{net}.{n}:{PORT + 3} {n} {HOST}:{PORT + net}\n"
        for side, net in [("local", 1), ("remote", 2)]
        for n in range(2, 102)
    )
    code, events, result, _ = check(lab, has_helper, "--interval 1ms --deadline 2s")
    starts = sum("started" in event for event in events)
    assert 0 < starts <= 2000 and starts == sum("failed" in event for event in events), events
    assert (code, result) == (1, "component 1: out of time\n"), (code, result)


for has_helper in [False, True]:
    test_a_long_interval_is_not_waited_out(has_helper)
    test_a_pair_that_has_failed_one_way_is_passed_over(has_helper)
    test_ten_thousand_pairs_are_cut_short(has_helper)
