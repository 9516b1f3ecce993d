package probe

import (
	"errors"
	"fmt"
	"net"
	"net/rpc"
	"net/rpc/jsonrpc"
	"sync/atomic"
	"time"
)

// A Client has a Helper send checks.
type Client struct {
	connection *rpc.Client
	patience   time.Duration
	deadline   *time.Duration            // This is nil if there's none.
	began      atomic.Pointer[time.Time] // The deadline is counted from this time.
}

// How overdue a reply may be once the deadline has passed.
const grace = time.Second

// Dial connects to a Helper, which counts as lost if a reply is overdue by `patience`, or by `grace`
// once the deadline has passed. That's counted from now, until CountDeadlineFrom is called.
func Dial(address string, patience time.Duration, deadline *time.Duration) (*Client, error) {
	client := &Client{patience: patience, deadline: deadline}
	client.CountDeadlineFrom(time.Now())
	dialer := net.Dialer{Deadline: client.lostAt(time.Now())}
	connection, err := dialer.Dial("tcp", address)
	if err != nil {
		return nil, fmt.Errorf("can't reach the helper: %w", err)
	}
	client.connection = jsonrpc.NewClient(connection)
	return client, nil
}

// CountDeadlineFrom moves the deadline, for the calls that come after it.
func (c *Client) CountDeadlineFrom(began time.Time) { c.began.Store(&began) }

// lostAt returns when to give up on a reply that's due at this time.
func (c *Client) lostAt(due time.Time) time.Time {
	wait := c.patience
	if c.deadline != nil {
		untilDeadline := c.began.Load().Add(*c.deadline).Sub(due)
		wait = min(wait, max(grace, untilDeadline))
	}
	return due.Add(wait)
}

func (c *Client) Send(request Request) (Await, error) {
	if err := c.call("Send", request, &struct{}{}, 0); err != nil {
		return nil, err
	}
	return func() (Result, error) {
		result := new(Result)
		if err := c.call("Await", request.Number, result, request.Timeout); err != nil {
			return Result{}, err
		}
		return *result, nil
	}, nil
}

func (c *Client) AnsweredLate() ([]int, error) {
	numbers := new([]int)
	if err := c.call("AnsweredLate", struct{}{}, numbers, 0); err != nil {
		return nil, err
	}
	return *numbers, nil
}

func (c *Client) Ping() error { return c.call("Ping", struct{}{}, &struct{}{}, 0) }

func (c *Client) Close() error { return c.connection.Close() }

// call waits for a reply that's due after `delay`.
func (c *Client) call(method string, argument, reply any, delay time.Duration) error {
	lostAt := c.lostAt(time.Now().Add(delay))
	done := c.connection.Go("Helper."+method, argument, reply, nil).Done
	select {
	case call := <-done:
		return explainCallError(call.Error)
	case <-time.After(time.Until(lostAt)):
	}

	// If the timer was late, then it's this process that was paused, and the reply may be waiting.
	select {
	case call := <-done:
		return explainCallError(call.Error)
	case <-time.After(min(time.Since(lostAt), grace)):
		return errors.New("lost the helper: it didn't reply in time")
	}
}

func explainCallError(err error) error {
	var refusal rpc.ServerError
	switch {
	case errors.As(err, &refusal):
		return fmt.Errorf("the helper refused a check: %w", refusal)
	case err != nil:
		return fmt.Errorf("lost the helper: %w", err)
	}
	return nil
}
