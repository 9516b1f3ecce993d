package probe

import (
	"encoding/hex"
	"math/rand"
	"net/netip"
	"testing"
)

var sampleID = transactionID{0xb7, 0xe7, 0xa7, 0x01, 0xbc, 0x34, 0xd6, 0x86, 0xfa, 0x87, 0xdf, 0xae}

// The addresses and their encodings are from RFC 5769, sections 2.2 and 2.3.
func TestAnswersMatchTheRFC(t *testing.T) {
	const cookieAndID = "2112a442b7e7a701bc34d686fa87dfae"
	for address, expected := range map[string]string{
		"192.0.2.1:32853": "0101000c" + cookieAndID + "002000080001a147e112a643",
		"[2001:db8:1234:5678:11:2233:4455:6677]:32853": "01010018" + cookieAndID +
			"002000140002a1470113a9faa5d3f179bc25f4b5bed2b9d9",
	} {
		mapped := netip.MustParseAddrPort(address)
		packet := encodeAnswer(sampleID, mapped)
		if hex.EncodeToString(packet) != expected {
			t.Errorf("%s was encoded as %x", address, packet)
		}
		if got, _ := decode(packet); got != (message{kind: bindingSuccess, id: sampleID, mapped: mapped}) {
			t.Errorf("%s was decoded as %+v", address, got)
		}
	}
}

func TestRequestReadsBack(t *testing.T) {
	got, _ := decode(encodeRequest(sampleID, "local"))
	if got != (message{kind: bindingRequest, id: sampleID, username: "local"}) {
		t.Errorf("decoded %+v", got)
	}
}

func TestDamagedPackets(t *testing.T) {
	whole := encodeAnswer(sampleID, netip.MustParseAddrPort("[2001:db8::1]:1"))
	for size := range len(whole) {
		if _, ok := decode(whole[:size]); ok {
			t.Errorf("accepted the first %d bytes", size)
		}
	}

	// Anyone can send to a candidate, so no packet may cause a panic.
	random := rand.New(rand.NewSource(1))
	for range 100_000 {
		packet := append([]byte(nil), whole[:headerSize+1+random.Intn(len(whole)-headerSize)]...)
		packet[3] = byte(len(packet) - headerSize)
		packet[headerSize+random.Intn(len(packet)-headerSize)] = byte(random.Intn(40))
		decode(packet)
	}
}
