package probe

import (
	"encoding/json"
	"fmt"
	"net"
	"slices"
	"time"
)

// A Sender sends one side's checks. It's a Peer on this machine, or a Client of a Helper.
type Sender interface {
	// Send returns once the check has left. The caller has to call the Await.
	Send(route Route, timeout time.Duration) (Await, error)
	Close() error
}

// Each check has a TCP connection of its own. The client writes a request, and the helper writes one
// reply when the check has left and another with its result. Each of those is a line of JSON.
type request struct {
	Route   Route
	Timeout time.Duration
}

type reply struct {
	Refusal string  `json:",omitempty"`
	Result  *Result `json:",omitempty"`
}

// A Helper lends a Peer to a command on another machine. Their connection is apart from the path
// under test, so a check can be sent in one direction while the other is blocked.
//
// It doesn't know who is calling, so it only sends from its own candidates to the other side's.
type Helper struct {
	Peer       *Peer
	Own, Other []Candidate
}

// Answer carries out one request, and passes each line of the reply to write. The caller has the
// connection, since Go may not listen on TCP in its sandbox.
func (h Helper) Answer(line []byte, write func([]byte) error) error {
	respond := func(response reply) error {
		encoded, err := json.Marshal(response)
		if err != nil {
			return err
		}
		return write(append(encoded, '\n'))
	}

	await, err := h.send(line)
	if err != nil {
		return respond(reply{Refusal: err.Error()})
	}
	if err := respond(reply{}); err != nil {
		return err
	}
	result, err := await()
	if err != nil {
		return err
	}
	return respond(reply{Result: &result})
}

func (h Helper) send(line []byte) (Await, error) {
	var asked request
	if err := json.Unmarshal(line, &asked); err != nil {
		return nil, err
	}
	route := asked.Route
	isTarget := func(candidate Candidate) bool { return candidate.Address == route.To }
	if !slices.Contains(h.Own, route.From) || !slices.ContainsFunc(h.Other, isTarget) {
		return nil, fmt.Errorf("its file doesn't have the pair of %v and %v", route.To, route.From.Address)
	}
	return h.Peer.Send(route, asked.Timeout)
}

// A Client has the Helper at Address send checks. That counts as lost if it's late by Patience.
type Client struct {
	Address  string
	Patience time.Duration
}

func (c Client) Send(route Route, timeout time.Duration) (Await, error) {
	connection, err := net.DialTimeout("tcp", c.Address, c.Patience)
	if err != nil {
		return nil, fmt.Errorf("can't reach the helper: %w", err)
	}

	replies := json.NewDecoder(connection)
	read := func(limit time.Duration) (response reply, err error) {
		connection.SetDeadline(time.Now().Add(limit))
		if err = replies.Decode(&response); err != nil {
			err = fmt.Errorf("lost the helper: %w", err)
		} else if response.Refusal != "" {
			err = fmt.Errorf("the helper refused a check: %s", response.Refusal)
		}
		return response, err
	}

	if err = json.NewEncoder(connection).Encode(request{route, timeout}); err != nil {
		err = fmt.Errorf("lost the helper: %w", err)
	} else {
		_, err = read(c.Patience)
	}
	if err != nil {
		connection.Close()
		return nil, err
	}

	return func() (Result, error) {
		defer connection.Close()
		response, err := read(timeout + c.Patience)
		if err != nil {
			return Result{}, err
		}
		if response.Result == nil {
			return Result{}, fmt.Errorf("%s doesn't reply like a helper", c.Address)
		}
		return *response.Result, nil
	}, nil
}

// Close has nothing to do, since each check closes its own connection.
func (c Client) Close() error { return nil }
