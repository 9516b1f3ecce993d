package probe

import (
	"fmt"
	"net"
	"net/netip"
	"net/rpc"
	"net/rpc/jsonrpc"
	"slices"
	"sync"
)

// A Helper lends a Peer to a command on another machine, over TCP. That connection is apart from
// the path under test, so a check can be sent in one direction while the other is blocked.
//
// It doesn't know who is calling, so it only sends from its own candidates to the other side's. It
// takes no caller's word for a learned one, and has to have seen that address for itself.
type Helper struct {
	Peer       *Peer
	Own, Other []Candidate
}

// Serve answers one Client, until the connection ends.
func (h Helper) Serve(connection net.Conn) {
	// Since the last run, the user may have freed a port or added an address.
	h.Peer.bindMissing()

	run := newRun(h.Peer)
	defer run.end()

	server := rpc.NewServer()
	if err := server.RegisterName("Helper", &service{helper: h, run: run}); err != nil {
		panic(err) // The methods of service don't have the form that net/rpc needs.
	}
	server.ServeCodec(jsonrpc.NewServerCodec(connection))
}

// A service answers the calls on one connection.
type service struct {
	helper  Helper
	run     *run
	awaits  sync.Map // From a request's number to its Await.
	learned sync.Map // Its keys are the Candidates that this run's own checks have arrived from.
}

func (s *service) Send(request Request, _ *struct{}) error {
	route := request.Route
	if !s.maySendFrom(route.From) || !s.maySendTo(route.To) {
		return fmt.Errorf("its file doesn't have the pair of %v and %v", route.To, route.From.Address)
	}
	await, err := s.run.Send(request)
	if err == nil {
		s.awaits.Store(request.Number, s.learning(route.From.Base, await))
	}
	return err
}

func (s *service) maySendFrom(from Candidate) bool {
	_, isLearned := s.learned.Load(from)
	return isLearned || slices.Contains(s.helper.Own, from)
}

func (s *service) maySendTo(to netip.AddrPort) bool {
	isTarget := func(candidate Candidate) bool { return candidate.Address == to }
	return slices.ContainsFunc(s.helper.Other, isTarget) || s.helper.Peer.hasHeardFrom(to)
}

// learning returns an Await that also notes where the check from this base arrived from.
func (s *service) learning(base netip.AddrPort, await Await) Await {
	return func() (Result, error) {
		result, err := await()
		if result.Verdict == SeenAs {
			// The run printed this address, so it's well formed.
			s.learned.Store(Candidate{plain(netip.MustParseAddrPort(result.Detail)), base}, true)
		}
		return result, err
	}
}

func (s *service) Await(number int, result *Result) (err error) {
	await, wasSent := s.awaits.LoadAndDelete(number)
	if !wasSent {
		return fmt.Errorf("check %d wasn't sent", number)
	}
	*result, err = await.(Await)()
	return err
}

func (s *service) AnsweredLate(_ struct{}, numbers *[]int) error {
	late, err := s.run.AnsweredLate()
	*numbers = append(*numbers, late...) // JSON-RPC takes a nil slice for a missing reply.
	return err
}

func (s *service) Ping(struct{}, *struct{}) error { return nil }
