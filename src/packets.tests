// The tags here were made by another implementation of HMAC.
import codec
import ./orders { Piece }

const key: RadioKey = bytes("000102030405060708090a0b0c0d0e0f")

const wake_body =
  "01 00000007 00000009 0128 0080 1111111111111111 2222222222222222 0005 000b 04 0bb8 06"

fn bytes(hex: Str) -> List<u8> {
  codec.from_hex(hex.replace(" ", "")) else panic("it isn't hex")
}

fn sample() -> List<u8> { bytes("{wake_body} 8d457c70a313f41c") }

fn report_in(datagram: [u8]) -> Report? { (try parse_wake(datagram)).report(key) }

test "a WAKE is read field by field" {
  expect report_in(sample()) == Report {
    waking: 9,
    panel: Panel { width: 296, height: 128 },
    showing: Fingerprint(0x1111111111111111),
    transfer: Fingerprint(0x2222222222222222),
    first_missing: 5,
    later_pieces: 0b1011,
    room: 4,
    millivolts: 3000,
    ghosts: 6,
  }
}

test "a WAKE that's changed, cut short or extended is ignored" {
  for at in 0..wake_size {
    var changed = sample()
    changed[at] ^= 1
    expect report_in(changed) is none and report_in(sample()[..at]) is none
  }

  expect report_in(sample() + [0]) is none
}

test "each order is written as PROTOCOL.md says" {
  wake = parse_wake(sample()) else panic("the sample is a WAKE")
  (transfer, wanted) = (Fingerprint(0xaa), Fingerprint(0xbb))
  expect wake.replies(:receive(transfer, [Piece { index: 258, bytes: [0xfe, 0xed] }]), key)
    == [bytes("02 00000000000000aa 0102 feed 721e8f5f63a08e63")]
  expect wake.replies(:show(transfer, :rectangles, wanted, :quick), key)
    == [bytes("03 00000000000000aa 00000000000000bb 01 00 bf73397f312c972c")]
  expect wake.replies(:clean, key) == [bytes("05 e90a45ac40282108")]
  expect wake.replies(:sleep(60), key) == [bytes("04 003c 78157a60b56ba5bd")]
}
