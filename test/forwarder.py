"""A make-believe network on loopback, which the scripts give their own faults."""
import dataclasses
import select
import threading

from lab import BASES, HOST, OTHER, address_of, open_socket, written


@dataclasses.dataclass
class Datagram:
    packet: bytes
    source: tuple  # The socket that sent it.
    target: str  # The name of the candidate that it was sent to.
    ancillary: list  # What the kernel says about it, if a socket option has asked.

    @property
    def is_check(self):
        return self.packet[:2] == b"\0\1"

    @property
    def checker(self):
        """The side whose check this is, or whose check this answers."""
        return OTHER[self.target] if self.is_check else self.target


class Forwarder:
    """Gives each base a public address, and passes what comes to one to `carry`, in a thread of its own.

    `bases` names each base, usually by its side. `aliases` has any more sockets that lead to one, with its name.
    """

    def __init__(self, bases=BASES, host=HOST, aliases=None):
        self.bases = bases
        self.public = {name: open_socket(host) for name in bases}
        self.targets = {public: name for name, public in self.public.items()} | (aliases or {})
        self.is_stopped = False
        self.thread = threading.Thread(target=self.forward, daemon=True)
        self.thread.start()

    def address(self, name):
        return address_of(self.public[name])

    def lines(self, component):
        """Returns a pair of candidates whose checks come this way, as the file lists them."""
        return [f"{side} {component} srflx {self.address(side)} 100 {written(self.bases[side])}" for side in OTHER]

    def nomination(self, number):
        """Returns what the Result says of that pair if it's nominated."""
        return f"nominated #{number}, srflx {self.address('local')} <-> srflx {self.address('remote')}"

    def carry(self, datagram):
        """A subclass overrides this to drop, delay or redirect a datagram."""
        self.deliver(datagram)

    def deliver(self, datagram, via=None):
        """Sends it to its target's base, from the socket `via` or else the other side's public address."""
        sender = via or self.public[OTHER[datagram.target]]
        sender.sendto(datagram.packet, self.bases[datagram.target])

    def forward(self):
        while not self.is_stopped:
            for ready in select.select(self.targets, [], [], 0.05)[0]:
                packet, ancillary, _, source = ready.recvmsg(1500, 64)
                self.carry(Datagram(packet, source, self.targets[ready], ancillary))

    def stop(self):
        self.is_stopped = True
        self.thread.join()
