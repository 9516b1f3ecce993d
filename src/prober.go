// The Go side of prober.stet. stet adds its types and a main function to this package.
package main

import (
	"context"
	"fmt"
	"net"
	"net/netip"
	"sync"
	"time"

	"nominator/probe"
)

// How long a helper may keep a session waiting before it counts as lost, short of a deadline.
const helperPatience = 10 * time.Second

type Session struct {
	sides   map[Side]probe.Sender
	helper  *probe.Client // This is the remote side's Sender, or nil if there's no helper.
	timeout time.Duration
	reports chan report
	closed  chan struct{}

	mutex sync.Mutex
	sent  []Check // A request's number is its place here.
}

type report struct {
	check  Check
	result probe.Result
	err    error
}

func SessionOpen(sockets []Socket, timeout time.Duration, helper *string, deadline *time.Duration) (*Session, error) {
	session := &Session{
		sides:   map[Side]probe.Sender{},
		timeout: timeout,
		reports: make(chan report),
		closed:  make(chan struct{}),
	}
	if helper == nil {
		session.sides[SideRemote] = probe.NewLocal(listen(SideRemote, SideLocal, sockets))
	} else {
		client, err := connect(*helper, deadline)
		if err != nil {
			return nil, err
		}
		session.sides[SideRemote], session.helper = client, client
	}
	session.sides[SideLocal] = probe.NewLocal(listen(SideLocal, SideRemote, sockets))
	return session, nil
}

func (s *Session) RestartDeadline() {
	if s.helper != nil {
		s.helper.CountDeadlineFrom(time.Now())
	}
}

func (s *Session) Send(_ context.Context, check Check, from Socket, to Socket) error {
	route := probe.Route{From: candidateOf(from), To: candidateOf(to).Address}
	await, err := s.sides[from.Side].Send(probe.Request{Number: s.number(check), Route: route, Timeout: s.timeout})
	if err != nil {
		return err
	}

	go func() {
		result, err := await()
		if err == nil && result.Verdict == probe.NoAnswer {
			// Silence only says something about the path if the other side was there to answer.
			err = s.sides[to.Side].Ping()
		}
		select {
		case s.reports <- report{check, result, err}:
		case <-s.closed:
		}
	}()
	return nil
}

func (s *Session) number(check Check) int {
	s.mutex.Lock()
	defer s.mutex.Unlock()
	s.sent = append(s.sent, check)
	return len(s.sent) - 1
}

func (s *Session) NextOutcome(ctx context.Context, _ []Check, wait time.Duration) (*Outcome, error) {
	// An outcome that's ready wins, even if there's no time to wait.
	select {
	case ready := <-s.reports:
		return ready.outcome()
	default:
	}

	select {
	case ready := <-s.reports:
		return ready.outcome()
	case <-time.After(wait):
		return nil, nil
	case <-ctx.Done():
		return nil, ctx.Err()
	}
}

func (s *Session) AnsweredLate(_ context.Context, from Side) ([]Check, error) {
	numbers, err := s.sides[from].AnsweredLate()
	if err != nil {
		return nil, err
	}

	s.mutex.Lock()
	defer s.mutex.Unlock()
	var checks []Check
	for _, number := range numbers {
		if number < 0 || number >= len(s.sent) || s.sent[number].From != from {
			return nil, fmt.Errorf("the %s side didn't send check %d", from, number)
		}
		checks = append(checks, s.sent[number])
	}
	return checks, nil
}

func (s *Session) Close() {
	close(s.closed)
	for _, side := range s.sides {
		side.Close()
	}
}

func (r report) outcome() (*Outcome, error) {
	if r.err != nil {
		return nil, r.err
	}

	var verdict Verdict
	switch r.result.Verdict {
	case probe.Succeeded:
		verdict = VerdictSucceeded{}
	case probe.NoAnswer:
		verdict = VerdictNoAnswer{}
	case probe.SeenAs:
		verdict = VerdictSeenAs{r.result.Detail}
	case probe.AnsweredFrom:
		verdict = VerdictAnsweredFrom{r.result.Detail}
	case probe.NotSent:
		verdict = VerdictNotSent{r.result.Detail}
	default:
		return nil, fmt.Errorf("unknown verdict %d", r.result.Verdict)
	}
	return &Outcome{r.check, verdict}, nil
}

type Helper struct{ probe probe.Helper }

func HelperBind(sockets []Socket) *Helper {
	return &Helper{probe.Helper{
		Peer:  listen(SideRemote, SideLocal, sockets),
		Own:   candidatesOf(SideRemote, sockets),
		Other: candidatesOf(SideLocal, sockets),
	}}
}

func (h *Helper) Close() { h.probe.Peer.Close() }

// A Channel is Stet's end of a pipe, whose other end the helper serves.
type Channel struct{ pipe net.Conn }

func (h *Helper) OpenChannel() *Channel {
	ours, theirs := net.Pipe()
	go h.probe.Serve(theirs)
	return &Channel{ours}
}

func (c *Channel) Write(ctx context.Context, bytes []byte) error {
	defer context.AfterFunc(ctx, c.Close)()
	_, err := c.pipe.Write(bytes)
	return err
}

func (c *Channel) Read(ctx context.Context) ([]byte, error) {
	defer context.AfterFunc(ctx, c.Close)()
	buffer := make([]byte, 4096)
	size, err := c.pipe.Read(buffer)
	return buffer[:size], err
}

func (c *Channel) Close() { c.pipe.Close() }

func connect(helper string, deadline *time.Duration) (*probe.Client, error) {
	client, err := probe.Dial(helper, helperPatience, deadline)
	if err != nil {
		return nil, err
	}

	// A helper binds its sockets before it replies, so no check may leave until then.
	if err := client.Ping(); err != nil {
		client.Close()
		return nil, err
	}
	return client, nil
}

func listen(side, other Side, sockets []Socket) *probe.Peer {
	return probe.Listen(string(side), string(other), candidatesOf(side, sockets))
}

func candidatesOf(side Side, sockets []Socket) []probe.Candidate {
	var candidates []probe.Candidate
	for _, socket := range sockets {
		if socket.Side == side {
			candidates = append(candidates, candidateOf(socket))
		}
	}
	return candidates
}

// Stet printed these addresses from ones that it had parsed, so they're well formed.
func candidateOf(socket Socket) probe.Candidate {
	return probe.Candidate{
		Address: netip.MustParseAddrPort(socket.Address),
		Base:    netip.MustParseAddrPort(socket.Base),
	}
}
