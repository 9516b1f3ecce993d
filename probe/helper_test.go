package probe

import (
	"net"
	"net/netip"
	"strings"
	"sync"
	"testing"
	"time"
)

func listenTCP(t *testing.T) net.Listener {
	listener, err := net.Listen("tcp", "127.0.0.1:0")
	if err != nil {
		t.Fatal(err)
	}
	t.Cleanup(func() { listener.Close() })
	return listener
}

func serve(helper Helper, listener net.Listener) {
	for {
		connection, err := listener.Accept()
		if err != nil {
			return
		}
		go helper.Serve(connection)
	}
}

func dial(t *testing.T, listener net.Listener, patience time.Duration) *Client {
	client, err := Dial(listener.Addr().String(), patience, nil)
	if err != nil {
		t.Fatal(err)
	}
	t.Cleanup(func() { client.Close() })
	return client
}

func expectError(t *testing.T, err error, words string) {
	t.Helper()
	if err == nil || !strings.Contains(err.Error(), words) {
		t.Errorf("expected an error with %q, but got %v", words, err)
	}
}

func TestClientsOfOneHelperGetTheirOwnResults(t *testing.T) {
	_, here := listen(t, "local", "remote")
	remote, there := listen(t, "remote", "local")
	_, silent := openSocket(t)
	listener := listenTCP(t)
	go serve(Helper{remote.peer, []Candidate{there}, []Candidate{here, {silent, silent}}}, listener)

	var clients sync.WaitGroup
	for range 4 {
		client := dial(t, listener, patient)
		clients.Add(1)
		go func() {
			defer clients.Done()
			lost := send(t, client, Route{there, silent}, brief)
			answered := send(t, client, Route{there, here.Address}, patient)
			expectResult(t, answered, Result{Verdict: Succeeded})
			expectResult(t, lost, Result{Verdict: NoAnswer})
		}()
	}
	clients.Wait()
}

func TestAHelperOnlySendsOnItsOwnPairs(t *testing.T) {
	_, here := listen(t, "local", "remote")
	remote, there := listen(t, "remote", "local")
	_, stranger := openSocket(t)
	listener := listenTCP(t)
	go serve(Helper{remote.peer, []Candidate{there}, []Candidate{here}}, listener)

	client := dial(t, listener, patient)
	for _, route := range []Route{{there, stranger}, {Candidate{stranger, there.Base}, here.Address}} {
		_, err := client.Send(Request{Route: route, Timeout: brief})
		expectError(t, err, "doesn't have the pair")
	}
}

func TestAHelperSendsToAnAddressOnlyOnceACheckHasComeFromIt(t *testing.T) {
	remote, there := listen(t, "remote", "local")
	nat, natAddress := openSocket(t)
	other, _ := openSocket(t)
	listener := listenTCP(t)
	go serve(Helper{remote.peer, []Candidate{there}, nil}, listener)
	client := dial(t, listener, patient)

	// None of these is a check for the helper's side. The other socket's answer shows they were read.
	for _, packet := range [][]byte{[]byte("noise"), encodeRequest(sampleID, "local"), encodeAnswer(sampleID, natAddress)} {
		nat.WriteToUDPAddrPort(packet, there.Address)
	}
	other.WriteToUDPAddrPort(encodeRequest(sampleID, "remote"), there.Address)
	nextMessage(t, other)
	_, err := client.Send(Request{Route: Route{there, natAddress}, Timeout: brief})
	expectError(t, err, "doesn't have the pair")

	nat.WriteToUDPAddrPort(encodeRequest(sampleID, "remote"), there.Address)
	nextMessage(t, nat)
	await := send(t, client, Route{there, natAddress}, patient)
	nat.WriteToUDPAddrPort(encodeAnswer(nextMessage(t, nat).id, there.Address), there.Address)
	expectResult(t, await, Result{Verdict: Succeeded})
}

func TestAHelperSendsAsAnAddressOnlyOnceItsCheckHasArrivedFromIt(t *testing.T) {
	remote, there := listen(t, "remote", "local")
	target, targetAddress := openSocket(t)
	listener := listenTCP(t)
	go serve(Helper{remote.peer, []Candidate{there}, []Candidate{{targetAddress, targetAddress}}}, listener)
	learned := Candidate{netip.MustParseAddrPort("203.0.113.7:61000"), there.Base}

	// Each run learns for itself, in whichever way the address is written.
	for _, written := range []string{"203.0.113.7:61000", "[::ffff:203.0.113.7]:61000"} {
		client := dial(t, listener, patient)
		_, err := client.Send(Request{Route: Route{learned, targetAddress}, Timeout: brief})
		expectError(t, err, "doesn't have the pair")

		await := send(t, client, Route{there, targetAddress}, patient)
		target.WriteToUDPAddrPort(encodeAnswer(nextMessage(t, target).id, netip.MustParseAddrPort(written)), there.Address)
		expectResult(t, await, Result{SeenAs, written})

		await = send(t, client, Route{learned, targetAddress}, patient)
		target.WriteToUDPAddrPort(encodeAnswer(nextMessage(t, target).id, learned.Address), there.Address)
		expectResult(t, await, Result{Verdict: Succeeded})
	}
}

func TestRunsLearnThroughOneHelperAtTheSameTime(t *testing.T) {
	remote, there := listen(t, "remote", "local")
	listed := Candidate{netip.MustParseAddrPort("203.0.113.7:61000"), there.Base}
	listener := listenTCP(t)
	go serve(Helper{remote.peer, []Candidate{listed}, nil}, listener)

	var runs sync.WaitGroup
	for range 8 {
		local, here := listen(t, "local", "remote")
		client := dial(t, listener, patient)
		runs.Add(1)
		go func() {
			defer runs.Done()
			expectResult(t, send(t, local, Route{here, there.Address}, patient), Result{Verdict: Succeeded})
			expectResult(t, send(t, client, Route{listed, here.Address}, patient), Result{SeenAs, there.Base.String()})
			expectResult(t, send(t, client, Route{there, here.Address}, patient), Result{Verdict: Succeeded})
		}()
	}
	runs.Wait()
}

func TestRunsOfOneHelperGetTheirOwnLateAnswers(t *testing.T) {
	remote, there := listen(t, "remote", "local")
	var runs sync.WaitGroup
	for run := range 8 {
		target, targetAddress := openSocket(t)
		listener := listenTCP(t)
		go serve(Helper{remote.peer, []Candidate{there}, []Candidate{{targetAddress, targetAddress}}}, listener)
		client := dial(t, listener, patient)
		runs.Add(1)
		go func() {
			defer runs.Done()
			defer client.Close()
			expectLate(t, client)

			// Every run uses the same numbers, and a different one of them is answered.
			for number := range 8 {
				await := sendRequest(t, client, Request{number, Route{there, targetAddress}, time.Microsecond})
				expectResult(t, await, Result{Verdict: NoAnswer})
				if id := nextMessage(t, target).id; number == run {
					target.WriteToUDPAddrPort(encodeAnswer(id, there.Address), there.Address)
				}
			}
			expectLate(t, client, run)
		}()
	}
	runs.Wait()

	// The helper keeps nothing for the checks of runs that have ended.
	pending := func() int {
		remote.peer.mutex.Lock()
		defer remote.peer.mutex.Unlock()
		return len(remote.peer.expected)
	}
	for began := time.Now(); pending() > 0; time.Sleep(time.Millisecond) {
		if time.Since(began) > patient {
			t.Fatalf("%d checks are still pending", pending())
		}
	}
}
