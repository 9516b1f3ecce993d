#!/usr/bin/env python3
"""Puts one side behind a make-believe symmetric NAT, where only a learned pair connects directly."""
from forwarder import Forwarder
from lab import ARROW, HOST, OTHER, address_of, bases_on, check_new_lab, open_socket, written


def test_the_learned_pair_is_nominated(host, hidden, has_helper):
    bases = bases_on(host)

    # The hidden side's datagrams come from `mapped`, and whatever is sent to `listed` is dropped.
    nat, dead_end = Forwarder(bases, host), open_socket(host)
    listed, mapped, public = address_of(dead_end), nat.address(hidden), nat.address(OTHER[hidden])
    candidates = [
        f"{hidden} 1 srflx {listed} 1694498815 {written(bases[hidden])}",
        f"{OTHER[hidden]} 1 host {public} 2130706431 {written(bases[OTHER[hidden]])}",
    ]
    done = check_new_lab(candidates, "--attempts 1 --timeout 2s --learn --summary", has_helper, host, controlling=hidden)

    def ends(candidate):
        return f"{candidate} <-> host {public}" if hidden == "local" else f"host {public} <-> {candidate}"

    # The learned pair ranks first, so it may work before the other's second direction has its turn.
    lines = done.stdout.splitlines()
    assert done.returncode == 0 and len(lines) == 10, done
    assert lines[:5] == [
        "Pairs",
        f"#2  component 1, priority 7998392938176446462, {ends(f'prflx {mapped}')}, learned from #1",
        "  --> succeeded (attempt 1)",
        "  <-- succeeded (attempt 1)",
        f"#1  component 1, priority 7277816997797167102, {ends(f'srflx {listed}')}",
    ], done.stdout
    assert f"  {ARROW[hidden]} failed: it arrived from {mapped} (attempt 1)" in lines[5:7], done.stdout
    assert lines[7:] == ["", "Result", f"component 1: nominated #2, {ends(f'prflx {mapped}')}"], done.stdout


def test_either_side_is_learned(host, has_helper):
    for hidden in OTHER:
        test_the_learned_pair_is_nominated(host, hidden, has_helper)


if __name__ == "__main__":
    test_either_side_is_learned(HOST, has_helper=False)
    test_either_side_is_learned(HOST, has_helper=True)
