package probe

import (
	"errors"
	"fmt"
	"net"
	"net/netip"
	"net/rpc"
	"net/rpc/jsonrpc"
	"slices"
	"sync"
	"time"
)

// A Sender sends one side's checks. It's a Peer on this machine, or a Client of a Helper.
type Sender interface {
	// Send returns once the check has left. The caller has to call the Await.
	Send(request Request) (Await, error)
	// AnsweredLate returns the numbers of the checks whose answers have come, but after their timeout.
	// It doesn't wait for any more.
	AnsweredLate() ([]int, error)
	// Ping returns an error unless this side is still there to answer the other's checks.
	Ping() error
	Close() error
}

// A Helper lends a Peer to a command on another machine, over TCP. That connection is apart from
// the path under test, so a check can be sent in one direction while the other is blocked.
//
// It doesn't know who is calling, so it only sends from its own candidates to the other side's. It
// takes no caller's word for a learned one, and has to have seen that address for itself.
type Helper struct {
	Peer       *Peer
	Own, Other []Candidate
}

// Serve answers one Client, until the connection ends.
func (h Helper) Serve(connection net.Conn) {
	// Since the last run, the user may have freed a port or added an address.
	h.Peer.bindMissing()

	run := new(ledger)
	defer h.Peer.forget(run)

	server := rpc.NewServer()
	if err := server.RegisterName("Helper", &service{helper: h, run: run}); err != nil {
		panic(err) // The methods of service don't have the form that net/rpc needs.
	}
	server.ServeCodec(jsonrpc.NewServerCodec(connection))
}

// A service answers the calls on one connection.
type service struct {
	helper  Helper
	run     *ledger
	awaits  sync.Map // From a request's number to its Await.
	learned sync.Map // Its keys are the Candidates that this run's own checks have arrived from.
}

func (s *service) Send(request Request, _ *struct{}) error {
	route := request.Route
	if !s.maySendFrom(route.From) || !s.maySendTo(route.To) {
		return fmt.Errorf("its file doesn't have the pair of %v and %v", route.To, route.From.Address)
	}
	await, err := s.helper.Peer.send(s.run, request, s.helper.Peer.encodeCheck)
	if err == nil {
		s.awaits.Store(request.Number, s.learning(route.From.Base, await))
	}
	return err
}

func (s *service) maySendFrom(from Candidate) bool {
	_, isLearned := s.learned.Load(from)
	return isLearned || slices.Contains(s.helper.Own, from)
}

func (s *service) maySendTo(to netip.AddrPort) bool {
	isTarget := func(candidate Candidate) bool { return candidate.Address == to }
	return slices.ContainsFunc(s.helper.Other, isTarget) || s.helper.Peer.hasHeardFrom(to)
}

// learning returns an Await that also notes where the check from this base arrived from.
func (s *service) learning(base netip.AddrPort, await Await) Await {
	return func() (Result, error) {
		result, err := await()
		if result.Verdict == SeenAs {
			// The Peer printed this address, so it's well formed.
			s.learned.Store(Candidate{plain(netip.MustParseAddrPort(result.Detail)), base}, true)
		}
		return result, err
	}
}

func (s *service) Await(number int, result *Result) (err error) {
	await, wasSent := s.awaits.LoadAndDelete(number)
	if !wasSent {
		return fmt.Errorf("check %d wasn't sent", number)
	}
	*result, err = await.(Await)()
	return err
}

func (s *service) AnsweredLate(_ struct{}, numbers *[]int) error {
	late, err := s.helper.Peer.answeredLate(s.run)
	*numbers = append(*numbers, late...) // JSON-RPC takes a nil slice for a missing reply.
	return err
}

func (s *service) Ping(struct{}, *struct{}) error { return nil }

// A Client has a Helper send checks.
type Client struct {
	connection *rpc.Client
	patience   time.Duration
}

// Dial connects to a Helper, which counts as lost if a reply is overdue by `patience`.
func Dial(address string, patience time.Duration) (*Client, error) {
	connection, err := net.DialTimeout("tcp", address, patience)
	if err != nil {
		return nil, fmt.Errorf("can't reach the helper: %w", err)
	}
	return &Client{connection: jsonrpc.NewClient(connection), patience: patience}, nil
}

func (c *Client) Send(request Request) (Await, error) {
	if err := c.call("Send", request, &struct{}{}, c.patience); err != nil {
		return nil, err
	}
	return func() (Result, error) {
		result := new(Result)
		if err := c.call("Await", request.Number, result, request.Timeout+c.patience); err != nil {
			return Result{}, err
		}
		return *result, nil
	}, nil
}

func (c *Client) AnsweredLate() ([]int, error) {
	numbers := new([]int)
	if err := c.call("AnsweredLate", struct{}{}, numbers, c.patience); err != nil {
		return nil, err
	}
	return *numbers, nil
}

func (c *Client) Ping() error { return c.call("Ping", struct{}{}, &struct{}{}, c.patience) }

func (c *Client) Close() error { return c.connection.Close() }

func (c *Client) call(method string, argument, reply any, limit time.Duration) error {
	select {
	case call := <-c.connection.Go("Helper."+method, argument, reply, nil).Done:
		var refusal rpc.ServerError
		switch {
		case errors.As(call.Error, &refusal):
			return fmt.Errorf("the helper refused a check: %w", refusal)
		case call.Error != nil:
			return fmt.Errorf("lost the helper: %w", call.Error)
		}
		return nil
	case <-time.After(limit):
		return errors.New("lost the helper: it didn't reply in time")
	}
}
