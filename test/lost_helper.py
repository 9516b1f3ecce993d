#!/usr/bin/env python3
"""Stops the helper in the middle of a run. That mustn't pass for a fault in the network."""
import itertools
import select
import threading

from lab import HELPER, HOST, PORT, check, open_socket, running_helper, wait_until_free, write_lab, written

NAMED_BASES = {"local": (HOST, PORT + 1), "better": (HOST, PORT + 2), "worse": (HOST, PORT + 3)}


class Network:
    """Forwards between the local candidate and two remote ones, but loses some routes' first checks.

    `losses` says how many, by sender and target. The helper is stopped just before the first
    datagram for which `is_fatal` is true of the routes of all those so far.
    """

    def __init__(self, losses, is_fatal):
        self.losses, self.is_fatal = dict(losses), is_fatal
        self.public = {name: open_socket(HOST) for name in NAMED_BASES}
        self.routes, self.is_over = [], False

    def line(self, side, name, priority):
        return f"{side} 1 srflx {written(self.public[name].getsockname())} {priority} {written(NAMED_BASES[name])}"

    def forward(self, helper):
        senders = {base: name for name, base in NAMED_BASES.items()}
        targets = {public: name for name, public in self.public.items()}
        while not self.is_over:
            for ready in select.select(targets, [], [], 0.05)[0]:
                packet, source = ready.recvfrom(1500)
                sender, target = route = senders[source], targets[ready]
                self.routes.append(route)
                if helper.poll() is None and self.is_fatal(self.routes):
                    stop(helper)
                if packet[:2] == b"\0\1" and self.losses.get(route, 0) > 0:
                    self.losses[route] -= 1
                else:
                    self.public[sender].sendto(packet, NAMED_BASES[target])

    def run(self):
        write_lab([self.line("local", "local", 9), self.line("remote", "better", 2), self.line("remote", "worse", 1)])
        with running_helper() as helper:
            forwarder = threading.Thread(target=self.forward, args=[helper])
            forwarder.start()
            try:
                return check("--interval 10ms", HELPER)
            finally:
                self.is_over = True
                forwarder.join()
                stop(helper)


def stop(helper):
    """Returns once nothing answers for the helper."""
    helper.terminate()
    helper.wait()
    wait_until_free(NAMED_BASES["better"], NAMED_BASES["worse"])


def expect_lost(done):
    assert done.returncode == 3 and "lost the helper" in done.stderr, done.stdout + done.stderr
    assert "nominated" not in done.stdout and "Result" not in done.stdout, done.stdout


def test_a_helper_that_has_only_checks_left_to_answer_is_missed():
    # The local side's third datagram is its retry, after its first check and one answer.
    route = ("local", "better")
    expect_lost(Network({route: 1}, lambda routes: routes.count(route) == 3).run())


def test_losing_the_helper_never_changes_the_answer(slow_route, worse_losses):
    # The better pair works at its second attempt, so a run that gives an answer has to name it.
    losses = {slow_route: 1, ("local", "worse"): worse_losses}
    for moment in itertools.count(1):
        network = Network(losses, lambda routes: len(routes) == moment)
        done = network.run()
        is_undisturbed = len(network.routes) < moment
        if is_undisturbed or done.returncode != 3:
            assert done.returncode == 0 and "component 1: nominated #1," in done.stdout, (moment, done)
        else:
            assert "lost the helper" in done.stderr and "Result" not in done.stdout, (moment, done)
            assert "#2  nominated" not in done.stdout, (moment, done)
        if is_undisturbed:
            return


test_a_helper_that_has_only_checks_left_to_answer_is_missed()
for slow_route in [("local", "better"), ("better", "local")]:
    for worse_losses in [0, 3]:
        test_losing_the_helper_never_changes_the_answer(slow_route, worse_losses)
