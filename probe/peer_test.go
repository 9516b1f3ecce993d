package probe

import (
	"net"
	"net/netip"
	"slices"
	"strings"
	"sync"
	"sync/atomic"
	"testing"
	"time"
)

const (
	patient = 20 * time.Second // For a check that should be answered, however busy the machine is.
	brief   = 50 * time.Millisecond
)

func openSocket(t *testing.T) (*net.UDPConn, netip.AddrPort) {
	socket, err := net.ListenUDP("udp", &net.UDPAddr{IP: net.IPv4(127, 0, 0, 1)})
	if err != nil {
		t.Fatal(err)
	}
	t.Cleanup(func() { socket.Close() })
	return socket, socket.LocalAddr().(*net.UDPAddr).AddrPort()
}

// listen starts a side that has one host candidate, on a free port.
func listen(t *testing.T, name, otherName string) (Local, Candidate) {
	socket, address := openSocket(t)
	socket.Close()
	candidate := Candidate{address, address}
	peer := Listen(name, otherName, []Candidate{candidate, candidate})
	t.Cleanup(func() { peer.Close() })
	return NewLocal(peer), candidate
}

var lastNumber atomic.Int32

func send(t *testing.T, sender Sender, route Route, timeout time.Duration) Await {
	return sendRequest(t, sender, Request{int(lastNumber.Add(1)), route, timeout})
}

func sendRequest(t *testing.T, sender Sender, request Request) Await {
	await, err := sender.Send(request)
	if err != nil {
		t.Fatal(err)
	}
	return await
}

func expectResult(t *testing.T, await Await, expected Result) {
	t.Helper()
	if result, err := await(); err != nil || result != expected {
		t.Errorf("expected %+v, but got %+v, %v", expected, result, err)
	}
}

func expectLate(t *testing.T, sender Sender, expected ...int) {
	t.Helper()
	if late, err := sender.AnsweredLate(); err != nil || !slices.Equal(late, expected) {
		t.Errorf("expected %v to be late, but got %v, %v", expected, late, err)
	}
}

// nextMessage returns the next datagram that reaches the socket, which has to be STUN.
func nextMessage(t *testing.T, socket *net.UDPConn) message {
	t.Helper()
	socket.SetReadDeadline(time.Now().Add(patient))
	buffer := make([]byte, 1500)
	size, err := socket.Read(buffer)
	received, isSTUN := decode(buffer[:size])
	if err != nil || !isSTUN {
		t.Fatalf("read %x, %v", buffer[:size], err)
	}
	return received
}

func TestOverlappingChecksInBothDirections(t *testing.T) {
	local, here := listen(t, "local", "remote")
	remote, there := listen(t, "remote", "local")
	_, silent := openSocket(t)

	var checks sync.WaitGroup
	start := func(side Local, route Route, timeout time.Duration, expected Verdict) {
		checks.Add(1)
		go func() {
			defer checks.Done()
			expectResult(t, send(t, side, route, timeout), Result{Verdict: expected})
		}()
	}
	for range 20 {
		start(local, Route{here, there.Address}, patient, Succeeded)
		start(remote, Route{there, here.Address}, patient, Succeeded)
		start(local, Route{here, silent}, brief, NoAnswer)
	}
	checks.Wait()
}

func TestASideDoesNotAnswerItself(t *testing.T) {
	local, here := listen(t, "local", "remote")
	expectResult(t, send(t, local, Route{here, here.Address}, brief), Result{Verdict: NoAnswer})
}

func TestACheckThatArrivesFromAnotherAddressFails(t *testing.T) {
	local, here := listen(t, "local", "remote")
	_, there := listen(t, "remote", "local")
	reflexive := Candidate{netip.MustParseAddrPort("203.0.113.7:61000"), here.Base}
	await := send(t, local, Route{reflexive, there.Address}, patient)
	expectResult(t, await, Result{SeenAs, here.Base.String()})
}

func TestOnlyTheRightAnswerCounts(t *testing.T) {
	local, here := listen(t, "local", "remote")
	target, targetAddress := openSocket(t)
	stranger, strangerAddress := openSocket(t)
	await := send(t, local, Route{here, targetAddress}, patient)

	request := nextMessage(t, target)
	refusal := encodeAnswer(request.id, here.Address)
	refusal[1] = 0x11 // This makes it a Binding error response.
	noCookie := encodeAnswer(request.id, here.Address)
	noCookie[4] = 0
	for _, packet := range [][]byte{
		[]byte("noise"),
		encodeAnswer(sampleID, here.Address),
		encodeRequest(request.id, request.username), // An echo server would send this back.
		encode(bindingSuccess, request.id, attributeUsername, nil),
		refusal,
		noCookie,
	} {
		target.WriteToUDPAddrPort(packet, here.Address)
	}
	stranger.WriteToUDPAddrPort(encodeAnswer(request.id, here.Address), here.Address)
	expectResult(t, await, Result{AnsweredFrom, strangerAddress.String()})
}

func TestBothTheHostAndThePortHaveToMatch(t *testing.T) {
	parse := netip.MustParseAddrPort
	for _, addresses := range [][]string{
		{"192.0.2.1:1", "192.0.2.2:2", "192.0.2.1:9", "192.0.2.9:1", "192.0.2.2:9", "192.0.2.9:2"},
		{"[fd00::1]:1", "[fd00::2]:2", "[fd00::1]:9", "[fd09::1]:1", "[fd00::2]:9", "[fd09::2]:2"},
	} {
		route := Route{Candidate{parse(addresses[0]), parse(addresses[2])}, parse(addresses[1])}
		for _, sender := range addresses {
			for _, mapped := range addresses {
				isRight := mapped == addresses[0] && sender == addresses[1]
				if result := judge(route, parse(sender), parse(mapped)); (result.Verdict == Succeeded) != isRight {
					t.Errorf("got %+v when %s saw the check come from %s", result, sender, mapped)
				}
			}
		}
	}
}

func TestAnAnswerAtAnotherSocketDoesNotCount(t *testing.T) {
	first, here := openSocket(t)
	second, beside := openSocket(t)
	first.Close()
	second.Close()
	local := NewLocal(Listen("local", "remote", []Candidate{{here, here}, {beside, beside}}))
	defer local.Close()

	target, targetAddress := openSocket(t)
	await := send(t, local, Route{Candidate{here, here}, targetAddress}, 10*brief)
	target.WriteToUDPAddrPort(encodeAnswer(nextMessage(t, target).id, here), beside)
	expectResult(t, await, Result{Verdict: NoAnswer})
}

func TestALateAnswerDoesNotCountForTheRetry(t *testing.T) {
	local, here := listen(t, "local", "remote")
	target, targetAddress := openSocket(t)
	expectResult(t, send(t, local, Route{here, targetAddress}, brief), Result{Verdict: NoAnswer})
	late := encodeAnswer(nextMessage(t, target).id, here.Address)

	retry := send(t, local, Route{here, targetAddress}, 10*brief)
	target.WriteToUDPAddrPort(late, here.Address)
	expectResult(t, retry, Result{Verdict: NoAnswer})
}

func TestALateAnswerIsNotedAsSoonAsItHasArrived(t *testing.T) {
	local, here := listen(t, "local", "remote")
	target, targetAddress := openSocket(t)
	var late []int
	for number := range 100 {
		await := sendRequest(t, local, Request{number, Route{here, targetAddress}, time.Microsecond})
		expectResult(t, await, Result{Verdict: NoAnswer})
		answer := encodeAnswer(nextMessage(t, target).id, here.Address)
		expectLate(t, local, late...)

		target.WriteToUDPAddrPort(answer, here.Address)
		target.WriteToUDPAddrPort(answer, here.Address)
		late = append(late, number)
		expectLate(t, local, late...)
	}
}

// A second datagram would get round the pacing.
func TestACheckIsOneDatagram(t *testing.T) {
	local, here := listen(t, "local", "remote")
	target, targetAddress := openSocket(t)
	expectResult(t, send(t, local, Route{here, targetAddress}, 20*brief), Result{Verdict: NoAnswer})
	target.WriteToUDPAddrPort(encodeRequest(sampleID, "the end"), targetAddress)

	if first := nextMessage(t, target); first.kind != bindingRequest || first.username != "remote" {
		t.Errorf("the check was %+v", first)
	}
	if second := nextMessage(t, target); second.id != sampleID {
		t.Errorf("it was followed by %+v", second)
	}
}

func TestOnlyARequestIsAnswered(t *testing.T) {
	_, here := listen(t, "local", "remote")
	asker, askerAddress := openSocket(t)
	asker.WriteToUDPAddrPort(encode(bindingSuccess, transactionID{}, attributeUsername, []byte("local")), here.Address)
	asker.WriteToUDPAddrPort(encodeRequest(sampleID, "local"), here.Address)
	if answer := nextMessage(t, asker); answer != (message{kind: bindingSuccess, id: sampleID, mapped: askerAddress}) {
		t.Errorf("the first answer was %+v", answer)
	}
}

func TestACheckThatTheSystemRefusesSaysWhy(t *testing.T) {
	local, here := listen(t, "local", "remote")
	result, _ := send(t, local, Route{here, netip.MustParseAddrPort("[::1]:9")}, patient)()
	if result.Verdict != NotSent || !strings.Contains(result.Detail, "non-IPv4") {
		t.Errorf("got %+v", result)
	}
}

func TestABaseThatCannotBeBoundSaysWhy(t *testing.T) {
	_, taken := openSocket(t)
	candidate := Candidate{taken, taken}
	local := NewLocal(Listen("local", "remote", []Candidate{candidate}))
	result, _ := send(t, local, Route{candidate, taken}, patient)()
	if result.Verdict != NotSent || !strings.Contains(result.Detail, "in use") {
		t.Errorf("got %+v", result)
	}
}
