#!/usr/bin/env python3
"""Gives runs a deadline on the real clock, with and without a helper."""
import re

from lab import HOST, PORT, check_new_lab

# The better pair's remote address is a NAT's that forwards nothing.
LINES = [
    f"local 1 host {HOST}:{PORT + 1} 2130706431",
    f"remote 1 srflx {HOST}:{PORT + 3} 1694498815 {HOST}:{PORT + 2}",
    f"remote 1 relay {HOST}:{PORT + 2} 16777215",
]


def events_of(done):
    """Returns the timeline's lines, without their times and addresses."""
    events = re.findall(r" ms  (#\d+)  (?:\S+ (-->|<--) \S+  )?(.*)", done.stdout)
    return [" ".join(filter(None, event)) for event in events]


def test_a_long_interval_is_not_waited_out(has_helper):
    done = check_new_lab(LINES, "--interval 1h --deadline 2s", has_helper)
    assert events_of(done) == ["#1 --> started, attempt 1", "#1 --> failed: no answer"], done
    assert (done.returncode, done.result()) == (1, ["component 1: out of time"]) and done.seconds >= 2, done


def test_a_pair_that_has_failed_one_way_is_passed_over(has_helper):
    # The better pair's first check outlasts the deadline, so its retry never starts. The other
    # direction has used up its attempts by then.
    done = check_new_lab(LINES, "--interval 10ms --timeout 3s --attempts 2 --deadline 2s", has_helper)
    events = events_of(done)
    assert events[-2:] == ["#1 --> failed: no answer", "#2 nominated for component 1"], events
    assert "#1 --> started, attempt 2" not in events, events
    assert done.returncode == 0 and done.result()[0].startswith("component 1: nominated #2,"), done


def test_ten_thousand_pairs_are_cut_short(has_helper):
    lines = [
        f"{side} 1 srflx 127.0.{net}.{n}:{PORT + 3} {n} {HOST}:{PORT + net}"
        for side, net in [("local", 1), ("remote", 2)]
        for n in range(2, 102)
    ]
    done = check_new_lab(lines, "--interval 1ms --deadline 2s", has_helper)
    events = events_of(done)
    starts = sum("started" in event for event in events)
    assert 0 < starts <= 2000 and starts == sum("failed" in event for event in events), events
    assert (done.returncode, done.result()) == (1, ["component 1: out of time"]), done.result()


for has_helper in [False, True]:
    test_a_long_interval_is_not_waited_out(has_helper)
    test_a_pair_that_has_failed_one_way_is_passed_over(has_helper)
    test_ten_thousand_pairs_are_cut_short(has_helper)
