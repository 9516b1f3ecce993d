package probe

import (
	"context"
	"errors"
	"fmt"
	"net"
	"net/netip"
	"os"
	"sync"
	"time"
)

// A Peer has one side's sockets. Until it's closed, it answers the other side's checks, and passes
// each answer that it gets to whoever is expecting it.
type Peer struct {
	name, otherName string

	mutex     sync.Mutex
	bases     map[netip.AddrPort]binding
	isClosed  bool
	expected  map[transactionID]expectation
	heardFrom map[netip.AddrPort]bool // Has each address from which a check has arrived.
}

// A binding has a base's socket, or else the reason that it couldn't be bound.
type binding struct {
	socket *net.UDPConn
	err    error
}

// An expectation is of one answer, at one base.
type expectation struct {
	base     netip.AddrPort
	onAnswer answerHandler
}

// An answerHandler is told where an answer came from, and where it says that the check came from.
// The socket reads nothing more until it returns.
type answerHandler func(sender, mapped netip.AddrPort)

// Listen binds each candidate's base. If one can't be bound, the checks from it say why, and the
// other candidates still work.
//
// A check names the side that it's for. Otherwise two machines that have the same private address
// would each answer their own check, and seem to be connected.
func Listen(name, otherName string, candidates []Candidate) *Peer {
	peer := &Peer{
		name:      name,
		otherName: otherName,
		bases:     map[netip.AddrPort]binding{},
		expected:  map[transactionID]expectation{},
		heardFrom: map[netip.AddrPort]bool{},
	}
	for _, candidate := range candidates {
		if !peer.hasBase(candidate.Base) {
			peer.bases[candidate.Base] = peer.bind(candidate.Base)
		}
	}
	return peer
}

// bindMissing tries again to bind each base that has no socket.
func (p *Peer) bindMissing() {
	p.mutex.Lock()
	defer p.mutex.Unlock()
	if p.isClosed {
		return
	}
	for base, bound := range p.bases {
		if bound.err != nil {
			p.bases[base] = p.bind(base)
		}
	}
}

// bind opens a socket at the base, and starts to read from it.
func (p *Peer) bind(base netip.AddrPort) binding {
	socket, err := net.ListenUDP("udp", net.UDPAddrFromAddrPort(base))
	if err != nil {
		return binding{err: explainBindError(base, err)}
	}
	go p.receive(base, socket)
	return binding{socket: socket}
}

// explainBindError saves the user from trying sudo. The prober's sandbox drops root's privileges.
func explainBindError(base netip.AddrPort, err error) error {
	if base.Port() < 1024 && errors.Is(err, os.ErrPermission) {
		return fmt.Errorf("%w (root doesn't help with a port below 1024)", withoutAddresses(err))
	}
	return err
}

func (p *Peer) Close() error {
	p.mutex.Lock()
	defer p.mutex.Unlock()
	p.isClosed = true
	var errs []error
	for _, bound := range p.bases {
		if bound.err == nil {
			errs = append(errs, bound.socket.Close())
		}
	}
	return errors.Join(errs...)
}

func (p *Peer) hasBase(base netip.AddrPort) bool {
	p.mutex.Lock()
	defer p.mutex.Unlock()
	_, isBase := p.bases[base]
	return isBase
}

// ask sends a check from one of the Peer's bases, or returns the reason that it can't. The first
// answer goes to onAnswer, however long it takes, unless the id has been forgotten by then.
func (p *Peer) ask(id transactionID, route Route, onAnswer answerHandler) error {
	p.expect(id, route.From.Base, onAnswer)
	err := p.write(route.From.Base, encodeRequest(id, p.otherName), route.To)
	if err != nil {
		p.forget(id)
	}
	return err
}

// How long to wait for a socket's datagram to itself, which a full queue or a firewall may drop.
const markerTimeout = 200 * time.Millisecond

// catchUp returns once all that has already reached these bases has been read, which takes a moment
// after this process has been paused. Each socket sends itself an answer, to mark its queue's end.
func (p *Peer) catchUp(bases map[netip.AddrPort]bool) error {
	var markers []chan struct{}
	for base := range bases {
		id, err := newTransactionID()
		if err != nil {
			return err
		}
		wasRead := make(chan struct{})
		p.expect(id, base, func(_, _ netip.AddrPort) { close(wasRead) })
		defer p.forget(id)
		if p.write(base, encodeAnswer(id, base), base) == nil {
			markers = append(markers, wasRead)
		}
	}

	timeout, cancel := context.WithTimeout(context.Background(), markerTimeout)
	defer cancel()
	for _, wasRead := range markers {
		select {
		case <-wasRead:
		case <-timeout.Done():
		}
	}
	return nil
}

func (p *Peer) write(base netip.AddrPort, datagram []byte, to netip.AddrPort) error {
	p.mutex.Lock()
	bound := p.bases[base]
	p.mutex.Unlock()
	if bound.err != nil {
		return bound.err
	}
	_, err := bound.socket.WriteToUDPAddrPort(datagram, to)
	return err
}

func (p *Peer) expect(id transactionID, base netip.AddrPort, onAnswer answerHandler) {
	p.mutex.Lock()
	defer p.mutex.Unlock()
	p.expected[id] = expectation{base, onAnswer}
}

func (p *Peer) forget(id transactionID) {
	p.mutex.Lock()
	defer p.mutex.Unlock()
	delete(p.expected, id)
}

func (p *Peer) receive(base netip.AddrPort, socket *net.UDPConn) {
	buffer := make([]byte, 1500)
	for {
		size, sender, err := socket.ReadFromUDPAddrPort(buffer)
		if errors.Is(err, net.ErrClosed) {
			return
		}
		if err != nil {
			continue // Some systems report an earlier packet's ICMP error here.
		}

		received, isSTUN := decode(buffer[:size])
		switch {
		case !isSTUN:
		case received.kind == bindingRequest && received.username == p.name:
			// This comes first, since the answer may lead straight to a check to that address.
			p.mutex.Lock()
			p.heardFrom[plain(sender)] = true
			p.mutex.Unlock()

			// If the answer can't be sent, the check rightly gets none.
			_, _ = socket.WriteToUDPAddrPort(encodeAnswer(received.id, sender), sender)
		case received.kind == bindingSuccess && received.mapped.IsValid():
			p.mutex.Lock()
			expected, isExpected := p.expected[received.id]
			p.mutex.Unlock()
			if isExpected && expected.base == base {
				p.forget(received.id)
				expected.onAnswer(sender, received.mapped)
			}
		}
	}
}

func (p *Peer) hasHeardFrom(address netip.AddrPort) bool {
	p.mutex.Lock()
	defer p.mutex.Unlock()
	return p.heardFrom[address]
}

// plain returns an address as a learned candidate has it, with no zone and no IPv4 mapping.
func plain(address netip.AddrPort) netip.AddrPort {
	return netip.AddrPortFrom(address.Addr().Unmap().WithZone(""), address.Port())
}

// The timeline already has the addresses, which an OpError repeats.
func withoutAddresses(err error) error {
	var operation *net.OpError
	if errors.As(err, &operation) {
		return operation.Err
	}
	return err
}
