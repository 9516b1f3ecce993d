package probe

import (
	"fmt"
	"net/netip"
	"slices"
	"sync"
	"time"
)

// A run has the checks that one session sends through a Peer, which a Helper shares among many. It
// gives each check its result, and notes the answers that come too late to be one.
type run struct {
	peer *Peer

	mutex      sync.Mutex
	unanswered map[transactionID]*check // A check stays here after its timeout, until the run ends.
	late       []int                    // The numbers of the checks that were answered after it.
}

type check struct {
	Request
	result    chan Result
	isOverdue bool
}

func newRun(peer *Peer) *run { return &run{peer: peer, unanswered: map[transactionID]*check{}} }

// Send sends one check. If the system refuses to, that is the check's result and not an error.
func (r *run) Send(request Request) (Await, error) {
	route := request.Route
	if !r.peer.hasBase(route.From.Base) {
		return nil, fmt.Errorf("%v isn't a base of the %s side", route.From.Base, r.peer.name)
	}
	id, err := newTransactionID()
	if err != nil {
		return nil, err
	}

	result := make(chan Result, 1)
	r.mutex.Lock()
	r.unanswered[id] = &check{Request: request, result: result}
	r.mutex.Unlock()

	onAnswer := func(sender, mapped netip.AddrPort) { r.finish(id, judge(route, sender, mapped)) }
	if err := r.peer.ask(id, route, onAnswer); err != nil {
		r.finish(id, Result{NotSent, withoutAddresses(err).Error()})
	}
	timer := time.AfterFunc(request.Timeout, func() { r.expire(id) })
	return func() (Result, error) {
		defer timer.Stop()
		return <-result, nil
	}, nil
}

// judge only passes an answer that shows that this very pair of addresses is connected.
func judge(route Route, sender, mapped netip.AddrPort) Result {
	switch {
	case sender != route.To:
		return Result{AnsweredFrom, sender.String()}
	case mapped != route.From.Address:
		return Result{SeenAs, mapped.String()}
	}
	return Result{Verdict: Succeeded}
}

// expire fails a check for want of an answer, unless it already has a result.
func (r *run) expire(id transactionID) {
	r.mutex.Lock()
	defer r.mutex.Unlock()
	if check, isUnanswered := r.unanswered[id]; isUnanswered {
		check.isOverdue = true
		check.result <- Result{Verdict: NoAnswer}
	}
}

// finish gives a check its result, or notes that it came too late. Only the first one counts.
func (r *run) finish(id transactionID, result Result) {
	r.mutex.Lock()
	defer r.mutex.Unlock()
	check, isUnanswered := r.unanswered[id]
	if !isUnanswered {
		return
	}
	delete(r.unanswered, id)
	if check.isOverdue {
		r.late = append(r.late, check.Number)
	} else {
		check.result <- result
	}
}

func (r *run) AnsweredLate() ([]int, error) {
	if err := r.peer.catchUp(r.unansweredBases()); err != nil {
		return nil, err
	}
	r.mutex.Lock()
	defer r.mutex.Unlock()
	return slices.Clone(r.late), nil
}

func (r *run) unansweredBases() map[netip.AddrPort]bool {
	r.mutex.Lock()
	defer r.mutex.Unlock()
	bases := map[netip.AddrPort]bool{}
	for _, check := range r.unanswered {
		bases[check.Route.From.Base] = true
	}
	return bases
}

// end leaves nothing of the run in its Peer.
func (r *run) end() {
	r.mutex.Lock()
	defer r.mutex.Unlock()
	for id := range r.unanswered {
		r.peer.forget(id)
	}
}

// A Local is the Sender for a side that's on this machine. It's a run that has a Peer to itself.
type Local struct{ *run }

func NewLocal(peer *Peer) Local { return Local{newRun(peer)} }

// Ping never fails, since the Peer is in the caller's own process.
func (l Local) Ping() error { return nil }

func (l Local) Close() error { return l.peer.Close() }
