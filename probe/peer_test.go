package probe

import (
	"net"
	"net/netip"
	"strings"
	"sync"
	"testing"
	"time"
)

const (
	patient = 20 * time.Second // For a check that should be answered, however busy the machine is.
	brief   = 50 * time.Millisecond
)

func openSocket(t *testing.T) (*net.UDPConn, netip.AddrPort) {
	socket, err := net.ListenUDP("udp", &net.UDPAddr{IP: net.IPv4(127, 0, 0, 1)})
	if err != nil {
		t.Fatal(err)
	}
	t.Cleanup(func() { socket.Close() })
	return socket, socket.LocalAddr().(*net.UDPAddr).AddrPort()
}

// listen starts a side that has one host candidate, on a free port.
func listen(t *testing.T, name, otherName string) (*Peer, Candidate) {
	socket, address := openSocket(t)
	socket.Close()
	candidate := Candidate{address, address}
	peer := Listen(name, otherName, []Candidate{candidate, candidate})
	t.Cleanup(func() { peer.Close() })
	return peer, candidate
}

func send(t *testing.T, sender Sender, route Route, timeout time.Duration) Await {
	await, err := sender.Send(route, timeout)
	if err != nil {
		t.Fatal(err)
	}
	return await
}

func expectResult(t *testing.T, await Await, expected Result) {
	t.Helper()
	if result, err := await(); err != nil || result != expected {
		t.Errorf("expected %+v, but got %+v, %v", expected, result, err)
	}
}

func TestOverlappingChecksInBothDirections(t *testing.T) {
	local, here := listen(t, "local", "remote")
	remote, there := listen(t, "remote", "local")
	_, silent := openSocket(t)

	var checks sync.WaitGroup
	start := func(peer *Peer, route Route, timeout time.Duration, expected Verdict) {
		checks.Add(1)
		go func() {
			defer checks.Done()
			expectResult(t, send(t, peer, route, timeout), Result{Verdict: expected})
		}()
	}
	for range 20 {
		start(local, Route{here, there.Address}, patient, Succeeded)
		start(remote, Route{there, here.Address}, patient, Succeeded)
		start(local, Route{here, silent}, brief, NoAnswer)
	}
	checks.Wait()
}

func TestASideDoesNotAnswerItself(t *testing.T) {
	local, here := listen(t, "local", "remote")
	expectResult(t, send(t, local, Route{here, here.Address}, brief), Result{Verdict: NoAnswer})
}

func TestACheckThatArrivesFromAnotherAddressFails(t *testing.T) {
	local, here := listen(t, "local", "remote")
	_, there := listen(t, "remote", "local")
	reflexive := Candidate{netip.MustParseAddrPort("203.0.113.7:61000"), here.Base}
	await := send(t, local, Route{reflexive, there.Address}, patient)
	expectResult(t, await, Result{SeenAs, here.Base.String()})
}

func TestOnlyTheRightAnswerCounts(t *testing.T) {
	local, here := listen(t, "local", "remote")
	target, targetAddress := openSocket(t)
	stranger, strangerAddress := openSocket(t)
	await := send(t, local, Route{here, targetAddress}, patient)

	buffer := make([]byte, 1500)
	size, _ := target.Read(buffer)
	request, _ := decode(buffer[:size])
	target.WriteToUDPAddrPort([]byte("noise"), here.Address)
	target.WriteToUDPAddrPort(encodeAnswer(sampleID, here.Address), here.Address)
	stranger.WriteToUDPAddrPort(encodeAnswer(request.id, here.Address), here.Address)
	expectResult(t, await, Result{AnsweredFrom, strangerAddress.String()})
}

func TestABaseThatCannotBeBoundSaysWhy(t *testing.T) {
	_, taken := openSocket(t)
	candidate := Candidate{taken, taken}
	local := Listen("local", "remote", []Candidate{candidate})
	result, _ := send(t, local, Route{candidate, taken}, patient)()
	if result.Verdict != NotSent || !strings.Contains(result.Detail, "in use") {
		t.Errorf("got %+v", result)
	}
}
