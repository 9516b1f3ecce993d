package probe

import (
	"crypto/rand"
	"crypto/subtle"
	"encoding/binary"
	"net/netip"
)

// A check is a STUN Binding request (RFC 8489), so middleboxes and packet captures treat it as they
// would a real connectivity check. This file has just the parts of STUN that a check needs.
const (
	bindingRequest = 0x0001
	bindingSuccess = 0x0101

	attributeUsername         = 0x0006
	attributeXORMappedAddress = 0x0020

	familyIPv4 = 1
	familyIPv6 = 2

	magicCookie = 0x2112a442
	headerSize  = 20
)

type transactionID [12]byte

func newTransactionID() (id transactionID, err error) {
	_, err = rand.Read(id[:])
	return id, err
}

// A message is a request, which has a username, or an answer, which has a mapped address.
type message struct {
	kind     uint16
	id       transactionID
	username string
	mapped   netip.AddrPort // Where the request seemed to come from.
}

func encodeRequest(id transactionID, username string) []byte {
	return encode(bindingRequest, id, attributeUsername, []byte(username))
}

func encodeAnswer(id transactionID, mapped netip.AddrPort) []byte {
	value := []byte{0, familyIPv6}
	if mapped.Addr().Is4() {
		value[1] = familyIPv4
	}
	value = binary.BigEndian.AppendUint16(value, mapped.Port()^magicCookie>>16)
	value = append(value, mask(id, mapped.Addr().AsSlice())...)
	return encode(bindingSuccess, id, attributeXORMappedAddress, value)
}

// encode builds a message that has one attribute.
func encode(kind uint16, id transactionID, attribute uint16, value []byte) []byte {
	packet := binary.BigEndian.AppendUint16(nil, kind)
	packet = binary.BigEndian.AppendUint16(packet, uint16(4+padded(len(value))))
	packet = binary.BigEndian.AppendUint32(packet, magicCookie)
	packet = append(packet, id[:]...)
	packet = binary.BigEndian.AppendUint16(packet, attribute)
	packet = binary.BigEndian.AppendUint16(packet, uint16(len(value)))
	packet = append(packet, value...)
	return append(packet, make([]byte, padded(len(value))-len(value))...)
}

// decode returns false if the packet isn't STUN. It skips attributes that it doesn't know.
func decode(packet []byte) (message, bool) {
	if len(packet) < headerSize || binary.BigEndian.Uint32(packet[4:]) != magicCookie ||
		int(binary.BigEndian.Uint16(packet[2:])) != len(packet)-headerSize {
		return message{}, false
	}

	decoded := message{kind: binary.BigEndian.Uint16(packet), id: transactionID(packet[8:headerSize])}
	for rest := packet[headerSize:]; len(rest) > 0; {
		if len(rest) < 4 {
			return message{}, false
		}
		size := int(binary.BigEndian.Uint16(rest[2:]))
		if 4+padded(size) > len(rest) {
			return message{}, false
		}
		switch value := rest[4 : 4+size]; binary.BigEndian.Uint16(rest) {
		case attributeUsername:
			decoded.username = string(value)
		case attributeXORMappedAddress:
			decoded.mapped = decodeAddress(decoded.id, value)
		}
		rest = rest[4+padded(size):]
	}
	return decoded, true
}

// decodeAddress returns an invalid address if the value is malformed.
func decodeAddress(id transactionID, value []byte) netip.AddrPort {
	isIPv4 := len(value) == 4+4 && value[1] == familyIPv4
	isIPv6 := len(value) == 4+16 && value[1] == familyIPv6
	if !isIPv4 && !isIPv6 {
		return netip.AddrPort{}
	}
	address, _ := netip.AddrFromSlice(mask(id, value[4:]))
	return netip.AddrPortFrom(address, binary.BigEndian.Uint16(value[2:])^magicCookie>>16)
}

// mask hides an address from NATs that rewrite payloads. Masking it again brings it back.
func mask(id transactionID, address []byte) []byte {
	key := append(binary.BigEndian.AppendUint32(nil, magicCookie), id[:]...)
	masked := make([]byte, len(address))
	subtle.XORBytes(masked, address, key)
	return masked
}

func padded(size int) int { return (size + 3) &^ 3 }
