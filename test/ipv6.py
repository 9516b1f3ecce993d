#!/usr/bin/env python3
"""Runs the built program on IPv6 sockets, with and without a helper that's reached over IPv6."""
import re

from lab import ONE_TRY, PORT, check_new_lab, open_socket, skip
from symmetric import test_either_side_is_learned
from verdicts import test_only_the_sound_path_is_nominated


def test_the_better_ip_version_wins(has_helper):
    # Both versions use the same ports, so a socket that took both would get in the other's way.
    for better, worse in [("[::1]", "127.0.0.1"), ("127.0.0.1", "[::1]")]:
        lines = [
            f"{side} 1 host {host}:{port} {priority}"
            for side, port in [("local", PORT + 1), ("remote", PORT + 2)]
            for host, priority in [(worse, 1), (better, 2)]
        ]
        done = check_new_lab(lines, ONE_TRY, has_helper, "::1")
        assert done.returncode == 0, done
        assert re.findall(r"^#\d+", done.stdout, re.MULTILINE) == ["#1", "#2"], done.stdout
        assert "failed" not in done.stdout, done.stdout
        nominee = f"nominated #1, host {better}:{PORT + 1} <-> host {better}:{PORT + 2}\n"
        assert done.stdout.endswith(nominee), done.stdout


try:
    open_socket("::1").close()
except OSError as error:
    skip(f"this machine has no IPv6 loopback: {error}")

for has_helper in [False, True]:
    test_the_better_ip_version_wins(has_helper)
    test_only_the_sound_path_is_nominated("::1", has_helper)
    test_either_side_is_learned("::1", has_helper)
