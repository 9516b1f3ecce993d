// Package probe sends connectivity checks over UDP, and answers them. It never decides when a check
// is sent: each call of Send is one datagram, with no retransmission.
package probe

import (
	"net/netip"
	"time"
)

// A Sender sends one side's checks. It's a Local, or a Client of a Helper.
type Sender interface {
	// Send returns once the check has left. The caller has to call the Await.
	Send(request Request) (Await, error)
	// AnsweredLate returns the numbers of the checks whose answers have come, but after their timeout.
	// It doesn't wait for any more.
	AnsweredLate() ([]int, error)
	// Ping returns an error unless this side is still there to answer the other's checks.
	Ping() error
	Close() error
}

// A Candidate is an address that the other side sends to, and the socket that's behind it.
type Candidate struct {
	Address, Base netip.AddrPort
}

// A Route is the way that one check goes.
type Route struct {
	From Candidate
	To   netip.AddrPort
}

// A Request asks for one check. No other check of its run has the same Number.
type Request struct {
	Number  int
	Route   Route
	Timeout time.Duration
}

type Verdict int

const (
	NoAnswer     Verdict = iota
	Succeeded            // The check and its answer both went between the route's two addresses.
	SeenAs               // The check arrived from another address, which is the Detail.
	AnsweredFrom         // The answer came from another address, which is the Detail.
	NotSent              // The Detail says why.
)

type Result struct {
	Verdict Verdict
	Detail  string
}

// Await waits for a check's result. An error means that the result can't be known.
type Await func() (Result, error)
