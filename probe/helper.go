package probe

import (
	"errors"
	"fmt"
	"net"
	"net/netip"
	"net/rpc"
	"net/rpc/jsonrpc"
	"slices"
	"sync"
	"sync/atomic"
	"time"
)

// A Sender sends one side's checks. It's a Peer on this machine, or a Client of a Helper.
type Sender interface {
	// Send returns once the check has left. The caller has to call the Await.
	Send(request Request) (Await, error)
	// AnsweredLate returns the numbers of the checks whose answers have come, but after their timeout.
	// It doesn't wait for any more.
	AnsweredLate() ([]int, error)
	// Ping returns an error unless this side is still there to answer the other's checks.
	Ping() error
	Close() error
}

// A Helper lends a Peer to a command on another machine, over TCP. That connection is apart from
// the path under test, so a check can be sent in one direction while the other is blocked.
//
// It doesn't know who is calling, so it only sends from its own candidates to the other side's. It
// takes no caller's word for a learned one, and has to have seen that address for itself.
type Helper struct {
	Peer       *Peer
	Own, Other []Candidate
}

// Serve answers one Client, until the connection ends.
func (h Helper) Serve(connection net.Conn) {
	// Since the last run, the user may have freed a port or added an address.
	h.Peer.bindMissing()

	run := new(ledger)
	defer h.Peer.forget(run)

	server := rpc.NewServer()
	if err := server.RegisterName("Helper", &service{helper: h, run: run}); err != nil {
		panic(err) // The methods of service don't have the form that net/rpc needs.
	}
	server.ServeCodec(jsonrpc.NewServerCodec(connection))
}

// A service answers the calls on one connection.
type service struct {
	helper  Helper
	run     *ledger
	awaits  sync.Map // From a request's number to its Await.
	learned sync.Map // Its keys are the Candidates that this run's own checks have arrived from.
}

func (s *service) Send(request Request, _ *struct{}) error {
	route := request.Route
	if !s.maySendFrom(route.From) || !s.maySendTo(route.To) {
		return fmt.Errorf("its file doesn't have the pair of %v and %v", route.To, route.From.Address)
	}
	await, err := s.helper.Peer.send(s.run, request, s.helper.Peer.encodeCheck)
	if err == nil {
		s.awaits.Store(request.Number, s.learning(route.From.Base, await))
	}
	return err
}

func (s *service) maySendFrom(from Candidate) bool {
	_, isLearned := s.learned.Load(from)
	return isLearned || slices.Contains(s.helper.Own, from)
}

func (s *service) maySendTo(to netip.AddrPort) bool {
	isTarget := func(candidate Candidate) bool { return candidate.Address == to }
	return slices.ContainsFunc(s.helper.Other, isTarget) || s.helper.Peer.hasHeardFrom(to)
}

// learning returns an Await that also notes where the check from this base arrived from.
func (s *service) learning(base netip.AddrPort, await Await) Await {
	return func() (Result, error) {
		result, err := await()
		if result.Verdict == SeenAs {
			// The Peer printed this address, so it's well formed.
			s.learned.Store(Candidate{plain(netip.MustParseAddrPort(result.Detail)), base}, true)
		}
		return result, err
	}
}

func (s *service) Await(number int, result *Result) (err error) {
	await, wasSent := s.awaits.LoadAndDelete(number)
	if !wasSent {
		return fmt.Errorf("check %d wasn't sent", number)
	}
	*result, err = await.(Await)()
	return err
}

func (s *service) AnsweredLate(_ struct{}, numbers *[]int) error {
	late, err := s.helper.Peer.answeredLate(s.run)
	*numbers = append(*numbers, late...) // JSON-RPC takes a nil slice for a missing reply.
	return err
}

func (s *service) Ping(struct{}, *struct{}) error { return nil }

// A Client has a Helper send checks.
type Client struct {
	connection *rpc.Client
	patience   time.Duration
	deadline   atomic.Pointer[time.Time] // This is nil if there's none.
}

// How overdue a reply may be once the deadline has passed.
const grace = time.Second

// Dial connects to a Helper, which counts as lost if a reply is overdue by `patience`, or by `grace`
// once the deadline has passed.
func Dial(address string, patience time.Duration, deadline *time.Time) (*Client, error) {
	client := &Client{patience: patience}
	client.deadline.Store(deadline)
	dialer := net.Dialer{Deadline: client.lostAt(time.Now())}
	connection, err := dialer.Dial("tcp", address)
	if err != nil {
		return nil, fmt.Errorf("can't reach the helper: %w", err)
	}
	client.connection = jsonrpc.NewClient(connection)
	return client, nil
}

// SetDeadline replaces the deadline, for the calls that come after it.
func (c *Client) SetDeadline(deadline time.Time) { c.deadline.Store(&deadline) }

// lostAt returns when to give up on a reply that's due at this time.
func (c *Client) lostAt(due time.Time) time.Time {
	wait := c.patience
	if deadline := c.deadline.Load(); deadline != nil {
		wait = min(wait, max(grace, deadline.Sub(due)))
	}
	return due.Add(wait)
}

func (c *Client) Send(request Request) (Await, error) {
	if err := c.call("Send", request, &struct{}{}, 0); err != nil {
		return nil, err
	}
	return func() (Result, error) {
		result := new(Result)
		if err := c.call("Await", request.Number, result, request.Timeout); err != nil {
			return Result{}, err
		}
		return *result, nil
	}, nil
}

func (c *Client) AnsweredLate() ([]int, error) {
	numbers := new([]int)
	if err := c.call("AnsweredLate", struct{}{}, numbers, 0); err != nil {
		return nil, err
	}
	return *numbers, nil
}

func (c *Client) Ping() error { return c.call("Ping", struct{}{}, &struct{}{}, 0) }

func (c *Client) Close() error { return c.connection.Close() }

// call waits for a reply that's due after `delay`.
func (c *Client) call(method string, argument, reply any, delay time.Duration) error {
	lostAt := c.lostAt(time.Now().Add(delay))
	done := c.connection.Go("Helper."+method, argument, reply, nil).Done
	select {
	case call := <-done:
		return explainCallError(call.Error)
	case <-time.After(time.Until(lostAt)):
	}

	// If the timer was late, then it's this process that was paused, and the reply may be waiting.
	select {
	case call := <-done:
		return explainCallError(call.Error)
	case <-time.After(min(time.Since(lostAt), grace)):
		return errors.New("lost the helper: it didn't reply in time")
	}
}

func explainCallError(err error) error {
	var refusal rpc.ServerError
	switch {
	case errors.As(err, &refusal):
		return fmt.Errorf("the helper refused a check: %w", refusal)
	case err != nil:
		return fmt.Errorf("lost the helper: %w", err)
	}
	return nil
}
