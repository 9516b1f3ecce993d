#!/usr/bin/env python3
"""Stops the helper in the middle of a run. That mustn't pass for a fault in the network."""
import itertools

from forwarder import Forwarder
from lab import HELPER, HOST, PORT, check, running_helper, wait_until_free, write_lab, written

NAMED_BASES = {"local": (HOST, PORT + 1), "better": (HOST, PORT + 2), "worse": (HOST, PORT + 3)}


class FatalNetwork(Forwarder):
    """Forwards between the local candidate and two remote ones, but loses some routes' first checks.

    `losses` says how many, by sender and target. The helper is stopped just before the first
    datagram for which `is_fatal` is true of the routes of all those so far.
    """

    def __init__(self, losses, is_fatal):
        self.losses, self.is_fatal = dict(losses), is_fatal
        self.routes, self.helper = [], None
        super().__init__(NAMED_BASES)

    def line(self, side, name, priority):
        return f"{side} 1 srflx {self.address(name)} {priority} {written(self.bases[name])}"

    def carry(self, datagram):
        sender = next(name for name, base in self.bases.items() if base == datagram.source)
        route = sender, datagram.target
        self.routes.append(route)
        if self.helper.poll() is None and self.is_fatal(self.routes):
            stop_helper(self.helper)
        if datagram.is_check and self.losses.get(route, 0) > 0:
            self.losses[route] -= 1
        else:
            self.deliver(datagram, via=self.public[sender])

    def run(self):
        write_lab([self.line("local", "local", 9), self.line("remote", "better", 2), self.line("remote", "worse", 1)])
        with running_helper() as self.helper:
            try:
                return check("--interval 10ms", HELPER)
            finally:
                self.stop()
                stop_helper(self.helper)


def stop_helper(helper):
    """Returns once nothing answers for the helper."""
    helper.terminate()
    helper.wait()
    wait_until_free(NAMED_BASES["better"], NAMED_BASES["worse"])


def expect_lost(done):
    assert done.returncode == 3 and "lost the helper" in done.stderr, done.stdout + done.stderr
    assert "nominated" not in done.stdout and "Result" not in done.stdout, done.stdout


def test_a_helper_that_has_only_checks_left_to_answer_is_missed():
    # The local side's third datagram is its retry, after its first check and one answer.
    route = ("local", "better")
    expect_lost(FatalNetwork({route: 1}, lambda routes: routes.count(route) == 3).run())


def test_losing_the_helper_never_changes_the_answer(slow_route, worse_losses):
    # The better pair works at its second attempt, so a run that gives an answer has to name it.
    losses = {slow_route: 1, ("local", "worse"): worse_losses}
    for moment in itertools.count(1):
        network = FatalNetwork(losses, lambda routes: len(routes) == moment)
        done = network.run()
        is_undisturbed = len(network.routes) < moment
        if is_undisturbed or done.returncode != 3:
            assert done.returncode == 0 and "component 1: nominated #1," in done.stdout, (moment, done)
        else:
            assert "lost the helper" in done.stderr and "Result" not in done.stdout, (moment, done)
            assert "#2  nominated" not in done.stdout, (moment, done)
        if is_undisturbed:
            return


test_a_helper_that_has_only_checks_left_to_answer_is_missed()
for slow_route in [("local", "better"), ("better", "local")]:
    for worse_losses in [0, 3]:
        test_losing_the_helper_never_changes_the_answer(slow_route, worse_losses)
