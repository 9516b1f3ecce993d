package probe

import (
	"testing"
	"time"
)

func TestALostHelperIsAnErrorAndNotAResult(t *testing.T) {
	listener := listenTCP(t)
	client := dial(t, listener, brief)
	_, err := client.Send(Request{Route: Route{}, Timeout: brief})
	expectError(t, err, "didn't reply in time")
	expectError(t, client.Ping(), "didn't reply in time")

	connection, _ := listener.Accept()
	connection.Close()
	_, err = client.Send(Request{Route: Route{}, Timeout: brief})
	expectError(t, err, "lost the helper")
	expectError(t, client.Ping(), "lost the helper")
	_, err = client.AnsweredLate()
	expectError(t, err, "lost the helper")
}

func TestAHelperThatIsLostDuringACheckIsAnErrorToo(t *testing.T) {
	remote, there := listen(t, "remote", "local")
	_, silent := openSocket(t)
	listener := listenTCP(t)
	client := dial(t, listener, patient)
	connection, _ := listener.Accept()
	go Helper{remote.peer, []Candidate{there}, []Candidate{{silent, silent}}}.Serve(connection)

	await := send(t, client, Route{there, silent}, patient)
	connection.Close()
	_, err := await()
	expectError(t, err, "lost the helper")
}

func TestAHelperIsNotLateWhileItsCheckMayStillBeAnswered(t *testing.T) {
	remote, there := listen(t, "remote", "local")
	target, targetAddress := openSocket(t)
	listener := listenTCP(t)
	go serve(Helper{remote.peer, []Candidate{there}, []Candidate{{targetAddress, targetAddress}}}, listener)

	client := dial(t, listener, patient)
	await := send(t, client, Route{there, targetAddress}, patient)
	client.patience = brief
	answer := encodeAnswer(nextMessage(t, target).id, there.Address)
	time.AfterFunc(5*brief, func() { target.WriteToUDPAddrPort(answer, there.Address) })
	expectResult(t, await, Result{Verdict: Succeeded})
}

func TestTheDeadlineOnlyShortensTheWaitForAReply(t *testing.T) {
	due := time.Now()
	client := &Client{patience: 10 * time.Second}
	if wait := client.lostAt(due).Sub(due); wait != 10*time.Second {
		t.Errorf("with no deadline, the wait is %v", wait)
	}

	deadline := 2 * time.Hour
	client.deadline = &deadline
	for untilDeadline, expected := range map[time.Duration]time.Duration{-3600: 1, 0: 1, 1: 1, 4: 4, 10: 10, 3600: 10} {
		client.CountDeadlineFrom(due.Add(untilDeadline*time.Second - deadline))
		if wait := client.lostAt(due).Sub(due); wait != expected*time.Second {
			t.Errorf("with a deadline in %v, the wait is %v", untilDeadline*time.Second, wait)
		}
	}
}
