package probe

import (
	"bufio"
	"net"
	"strings"
	"sync"
	"testing"
)

func listenTCP(t *testing.T) net.Listener {
	listener, err := net.Listen("tcp", "127.0.0.1:0")
	if err != nil {
		t.Fatal(err)
	}
	t.Cleanup(func() { listener.Close() })
	return listener
}

// serve does the part that Stet does in the program.
func serve(t *testing.T, helper Helper) Client {
	listener := listenTCP(t)
	go func() {
		for {
			connection, err := listener.Accept()
			if err != nil {
				return
			}
			go func() {
				defer connection.Close()
				line, _ := bufio.NewReader(connection).ReadBytes('\n')
				helper.Answer(line, func(reply []byte) error {
					_, err := connection.Write(reply)
					return err
				})
			}()
		}
	}()
	return Client{listener.Addr().String(), patient}
}

func expectError(t *testing.T, err error, words string) {
	t.Helper()
	if err == nil || !strings.Contains(err.Error(), words) {
		t.Errorf("expected an error with %q, but got %v", words, err)
	}
}

func TestClientsOfOneHelperGetTheirOwnResults(t *testing.T) {
	_, here := listen(t, "local", "remote")
	remote, there := listen(t, "remote", "local")
	_, silent := openSocket(t)
	client := serve(t, Helper{remote, []Candidate{there}, []Candidate{here, {silent, silent}}})

	var clients sync.WaitGroup
	for range 4 {
		clients.Add(1)
		go func() {
			defer clients.Done()
			lost := send(t, client, Route{there, silent}, brief)
			answered := send(t, client, Route{there, here.Address}, patient)
			expectResult(t, answered, Result{Verdict: Succeeded})
			expectResult(t, lost, Result{Verdict: NoAnswer})
		}()
	}
	clients.Wait()
}

func TestAHelperOnlySendsOnItsOwnPairs(t *testing.T) {
	_, here := listen(t, "local", "remote")
	remote, there := listen(t, "remote", "local")
	_, stranger := openSocket(t)
	client := serve(t, Helper{remote, []Candidate{there}, []Candidate{here}})
	for _, route := range []Route{{there, stranger}, {Candidate{stranger, there.Base}, here.Address}} {
		_, err := client.Send(route, brief)
		expectError(t, err, "doesn't have the pair")
	}
}

func TestALostHelperIsAnErrorAndNotAResult(t *testing.T) {
	listener := listenTCP(t)
	client := Client{listener.Addr().String(), brief}
	_, err := client.Send(Route{}, brief)
	expectError(t, err, "timeout")

	listener.Close()
	_, err = client.Send(Route{}, brief)
	expectError(t, err, "can't reach the helper")
}
