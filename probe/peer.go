package probe

import (
	"crypto/rand"
	"errors"
	"fmt"
	"maps"
	"net"
	"net/netip"
	"os"
	"slices"
	"sync"
	"time"
)

// A Peer has one side's sockets. It answers the other side's checks until it's closed.
type Peer struct {
	name, otherName string

	mutex      sync.Mutex
	sockets    map[netip.AddrPort]*net.UDPConn
	bindErrors map[netip.AddrPort]error // Has each base that has no socket.
	pending    map[transactionID]*pendingCheck
	heardFrom  map[netip.AddrPort]bool // Has each address from which a check has arrived.
	own        ledger                  // For the checks that aren't a Helper's.
}

// A check stays pending after its timeout, until it's answered or its run ends.
type pendingCheck struct {
	Request
	run       *ledger
	result    chan Result
	isOverdue bool
}

// A ledger stands for one of the runs that share a Peer. The Peer's mutex guards it.
type ledger struct {
	late []int // The numbers of the checks that were answered after their timeout.
}

// How long to wait for a socket's datagram to itself, which a full queue or a firewall may drop.
const markerTimeout = 200 * time.Millisecond

// Listen binds each candidate's base. If one can't be bound, the checks from it say why, and the
// other candidates still work.
//
// A check names the side that it's for. Otherwise two machines that have the same private address
// would each answer their own check, and seem to be connected.
func Listen(name, otherName string, candidates []Candidate) *Peer {
	peer := &Peer{
		name:       name,
		otherName:  otherName,
		sockets:    map[netip.AddrPort]*net.UDPConn{},
		bindErrors: map[netip.AddrPort]error{},
		pending:    map[transactionID]*pendingCheck{},
		heardFrom:  map[netip.AddrPort]bool{},
	}
	for _, candidate := range candidates {
		peer.bindErrors[candidate.Base] = net.ErrClosed
	}
	peer.bindMissing()
	return peer
}

// bindMissing tries to bind each base that has no socket.
func (p *Peer) bindMissing() {
	p.mutex.Lock()
	defer p.mutex.Unlock()
	for base := range p.bindErrors {
		socket, err := net.ListenUDP("udp", net.UDPAddrFromAddrPort(base))
		if err != nil {
			p.bindErrors[base] = explainBindError(base, err)
			continue
		}
		delete(p.bindErrors, base)
		p.sockets[base] = socket
		go p.receive(base, socket)
	}
}

// explainBindError saves the user from trying sudo. The prober's sandbox drops root's privileges.
func explainBindError(base netip.AddrPort, err error) error {
	if base.Port() < 1024 && errors.Is(err, os.ErrPermission) {
		return fmt.Errorf("%w (root doesn't help with a port below 1024)", withoutAddresses(err))
	}
	return err
}

// Send sends one check. If the system refuses to, that is the check's result and not an error.
func (p *Peer) Send(request Request) (Await, error) { return p.send(&p.own, request, p.encodeCheck) }

func (p *Peer) encodeCheck(id transactionID) []byte { return encodeRequest(id, p.otherName) }

func (p *Peer) send(run *ledger, request Request, datagram func(transactionID) []byte) (Await, error) {
	route := request.Route
	p.mutex.Lock()
	socket, bindError := p.sockets[route.From.Base], p.bindErrors[route.From.Base]
	p.mutex.Unlock()
	if bindError != nil {
		return notSent(bindError), nil
	}
	if socket == nil {
		return nil, fmt.Errorf("%v isn't a base of the %s side", route.From.Base, p.name)
	}

	var id transactionID
	if _, err := rand.Read(id[:]); err != nil {
		return nil, err
	}
	result := make(chan Result, 1)
	p.mutex.Lock()
	p.pending[id] = &pendingCheck{Request: request, run: run, result: result}
	p.mutex.Unlock()

	if _, err := socket.WriteToUDPAddrPort(datagram(id), route.To); err != nil {
		p.finish(id, notSentResult(err))
	}
	timer := time.AfterFunc(request.Timeout, func() { p.expire(id) })
	return func() (Result, error) {
		defer timer.Stop()
		return <-result, nil
	}, nil
}

func (p *Peer) AnsweredLate() ([]int, error) { return p.answeredLate(&p.own) }

func (p *Peer) answeredLate(run *ledger) ([]int, error) {
	if err := p.catchUp(p.pendingBases(run)); err != nil {
		return nil, err
	}
	p.mutex.Lock()
	defer p.mutex.Unlock()
	return slices.Clone(run.late), nil
}

func (p *Peer) pendingBases(run *ledger) map[netip.AddrPort]bool {
	p.mutex.Lock()
	defer p.mutex.Unlock()
	bases := map[netip.AddrPort]bool{}
	for _, check := range p.pending {
		if check.run == run {
			bases[check.Route.From.Base] = true
		}
	}
	return bases
}

// catchUp returns once all that has already reached these bases has been read, which takes a moment
// after this process has been paused. Each socket sends itself an answer, to mark its queue's end.
func (p *Peer) catchUp(bases map[netip.AddrPort]bool) error {
	markers := new(ledger)
	defer p.forget(markers)

	var awaits []Await
	for base := range bases {
		request := Request{Route: Route{Candidate{base, base}, base}, Timeout: markerTimeout}
		await, err := p.send(markers, request, func(id transactionID) []byte { return encodeAnswer(id, base) })
		if err != nil {
			return err
		}
		awaits = append(awaits, await)
	}
	for _, await := range awaits {
		if _, err := await(); err != nil {
			return err
		}
	}
	return nil
}

// forget drops the checks of a run that has ended.
func (p *Peer) forget(run *ledger) {
	p.mutex.Lock()
	defer p.mutex.Unlock()
	maps.DeleteFunc(p.pending, func(_ transactionID, check *pendingCheck) bool { return check.run == run })
}

// Ping never fails, since a Peer is in its caller's own process.
func (p *Peer) Ping() error { return nil }

func (p *Peer) Close() error {
	p.mutex.Lock()
	defer p.mutex.Unlock()
	clear(p.bindErrors) // Nothing may be bound after this.
	var errs []error
	for _, socket := range p.sockets {
		errs = append(errs, socket.Close())
	}
	return errors.Join(errs...)
}

func (p *Peer) hasHeardFrom(address netip.AddrPort) bool {
	p.mutex.Lock()
	defer p.mutex.Unlock()
	return p.heardFrom[address]
}

// plain returns an address as a learned candidate has it, with no zone and no IPv4 mapping.
func plain(address netip.AddrPort) netip.AddrPort {
	return netip.AddrPortFrom(address.Addr().Unmap().WithZone(""), address.Port())
}

// expire fails a check for want of an answer, unless it already has a result.
func (p *Peer) expire(id transactionID) {
	p.mutex.Lock()
	defer p.mutex.Unlock()
	if check, isPending := p.pending[id]; isPending {
		check.isOverdue = true
		check.result <- Result{Verdict: NoAnswer}
	}
}

// finish gives a check its result, or notes that it came too late. Only the first one counts.
func (p *Peer) finish(id transactionID, result Result) {
	p.mutex.Lock()
	defer p.mutex.Unlock()
	check, isPending := p.pending[id]
	if !isPending {
		return
	}
	delete(p.pending, id)
	if check.isOverdue {
		check.run.late = append(check.run.late, check.Number)
	} else {
		check.result <- result
	}
}

func (p *Peer) receive(base netip.AddrPort, socket *net.UDPConn) {
	buffer := make([]byte, 1500)
	for {
		size, sender, err := socket.ReadFromUDPAddrPort(buffer)
		if errors.Is(err, net.ErrClosed) {
			return
		}
		if err != nil {
			continue // Some systems report an earlier packet's ICMP error here.
		}

		received, isSTUN := decode(buffer[:size])
		switch {
		case !isSTUN:
		case received.kind == bindingRequest && received.username == p.name:
			// This comes first, since the answer may lead straight to a check to that address.
			p.mutex.Lock()
			p.heardFrom[plain(sender)] = true
			p.mutex.Unlock()

			// If the answer can't be sent, the check rightly gets none.
			_, _ = socket.WriteToUDPAddrPort(encodeAnswer(received.id, sender), sender)
		case received.kind == bindingSuccess && received.mapped.IsValid():
			p.mutex.Lock()
			check, isPending := p.pending[received.id]
			p.mutex.Unlock()
			if isPending && check.Route.From.Base == base {
				p.finish(received.id, judge(check.Route, sender, received.mapped))
			}
		}
	}
}

// judge only passes an answer that shows that this very pair of addresses is connected.
func judge(route Route, sender, mapped netip.AddrPort) Result {
	switch {
	case sender != route.To:
		return Result{AnsweredFrom, sender.String()}
	case mapped != route.From.Address:
		return Result{SeenAs, mapped.String()}
	}
	return Result{Verdict: Succeeded}
}

func notSent(err error) Await {
	return func() (Result, error) { return notSentResult(err), nil }
}

func notSentResult(err error) Result { return Result{NotSent, withoutAddresses(err).Error()} }

// The timeline already has the addresses, which an OpError repeats.
func withoutAddresses(err error) error {
	var operation *net.OpError
	if errors.As(err, &operation) {
		return operation.Err
	}
	return err
}
