// Reads and writes the datagrams of PROTOCOL.md.
import sha256
import ./label { LabelId, RadioKey }
import ./orders { Order }
import ./picture { Fingerprint, Panel, Side }
import ./report { Report, Room }

const tag_size = 8
const wake_body_size = 37
pub const wake_size = wake_body_size + tag_size

// Every packet begins with one of these codes.
table Kind | code: u8 {
  wake     | 1
  piece    | 2
  show     | 3
  sleep    | 4
  clean    | 5
}

// A WAKE packet, which may be forged. Its report can only be read with the label's key.
pub type Wake { pub readonly label: LabelId, body: List<u8>, tag: List<u8> }

pub fn parse_wake(datagram: [u8]) -> Wake? {
  if datagram.size != wake_size or datagram[0] != Kind.wake.code { return none }
  Wake {
    label: try datagram.be32(1),
    body: datagram[..wake_body_size],
    tag: datagram[wake_body_size..],
  }
}

// Returns none if the packet wasn't made with this key, or a field is out of range.
pub fn Wake.report(self, key: RadioKey) -> Report? {
  if not sha256.constant_time_eq(tag_of(key, @body), @tag) { return none }
  Report {
    waking: try @body.be32(5),
    panel: Panel { width: try Side.of(try @body.be16(9)), height: try Side.of(try @body.be16(11)) },
    showing: Fingerprint(try @body.be64(13)),
    transfer: Fingerprint(try @body.be64(21)),
    first_missing: try @body.be16(29),
    later_pieces: try @body.be16(31),
    room: try Room.of(try @body.get(33)),
    millivolts: try @body.be16(34),
    ghosts: try @body.get(36),
  }
}

// Each reply's tag covers this packet's, so a label won't obey one that's late or replayed.
pub fn Wake.replies(self, order: Order, key: RadioKey) -> List<List<u8>> {
  bodies(order).map(body => body + tag_of(key, concat([body, @tag])))
}

fn bodies(order: Order) -> List<List<u8>> {
  match order {
    :receive(transfer, pieces) => pieces.map(piece => {
      packet(:piece, [u64(transfer).be_bytes(), u16(piece.index).be_bytes(), piece.bytes])
    })
    :show(transfer, form, picture, refresh) => [
      packet(:show, [u64(transfer).be_bytes(), u64(picture).be_bytes(), [form.code, refresh.code]]),
    ]
    :clean => [packet(:clean, [])]
    :sleep(seconds) => [packet(:sleep, [u16(seconds).be_bytes()])]
  }
}

fn packet(kind: Kind, fields: [[u8]]) -> List<u8> { concat([[kind.code], concat(fields)]) }

fn tag_of(key: RadioKey, message: [u8]) -> List<u8> {
  sha256.hmac(key, message).to_send()[..tag_size]
}
