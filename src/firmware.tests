// A label for the other tests. It's written from PROTOCOL.md, and uses none of the server's code.
import cursor
import sha256

pub data Device {
  id: u32 = 1,
  key: List<u8> = List.filled_by(16, i => u8(i)),
  width: u16 = 296,
  height: u16 = 128,
  room: u8 = 8,
  millivolts: u16 = 3000,
  ghosts: u8 = 0,
  waking: u32 = 0,
  wake_tag: List<u8> = [],
  screen: List<u8> = [],
  transfer: u64 = 0,
  pieces: Map<Int, List<u8>> = Map(),
}

fn Device.tag(self, message: [u8]) -> List<u8> { sha256.hmac_bytes(@key, message)[..8] }

fn Device.first_missing(self) -> Int {
  var index = 0
  while @pieces.has(index) { index += 1 }
  index
}

// A reset loses the pieces, and ends the waking.
pub fn Device.reset(edit self) {
  @pieces = Map()
  @wake_tag = []
}

// Returns the WAKE to send.
pub fn Device.wake(edit self) -> List<u8> {
  @waking += 1
  first_missing = @first_missing()
  var later_pieces = 0
  for bit in 0..16 {
    if @pieces.has(first_missing + 1 + bit) { later_pieces += 1 << bit }
  }

  var packet: List<u8> = [1]
  packet.put_be32(@id)
  packet.put_be32(@waking)
  packet.put_be16(@width)
  packet.put_be16(@height)
  packet.extend(sha256.sha256(@screen)[..8])
  packet.put_be64(@transfer)
  packet.put_be16(u16(first_missing))
  packet.put_be16(u16(later_pieces))
  packet.push(@room)
  packet.put_be16(@millivolts)
  packet.push(@ghosts)
  @wake_tag = @tag(packet)
  packet + @wake_tag
}

// Obeys a reply, and says what it was. Unlike a real label, this one shows whatever it's told to
// without checking the fingerprint, so that a mistake of the server's reaches the screen.
pub fn Device.obey(edit self, reply: [u8]) -> Text {
  body = reply[..reply.size - 8]
  if reply[body.size..] != @tag(concat([body, @wake_tag])) { return "ignored" }

  var input = cursor.new(body)
  kind = input.u8()
  if kind != 2 { @wake_tag = [] }  // Anything but a piece ends the waking.

  match kind {
    2 => {
      transfer = input.be64()
      if transfer != @transfer { @pieces = Map() }
      @transfer = transfer
      index = input.be16()
      @pieces[index] = input.rest
      "piece"
    }
    3 => {
      _ = input.bytes(16)
      joined = @pieces.keys().sorted().flat_map(index => @pieces.get(index) else [])
      is_patch = input.u8() == 1
      @ghosts = if input.u8() == 1 { 0 } else { @ghosts + 1 }
      @screen = if is_patch { patched(@screen, @width, joined) } else { joined }
      @pieces = Map()
      @transfer = 0
      if is_patch { "show patch" } else { "show image" }
    }
    4 => "sleep {input.be16()}"
    5 => {
      @ghosts = 0
      "clean"
    }
    else => panic("there's no such reply")
  }
}

pub fn patched(screen: [u8], screen_width: Int, patch: [u8]) -> List<u8> {
  var pixels = copy screen, input = cursor.new(patch)
  while not input.is_at_end() {
    (left, top) = (Int(input.be16()), Int(input.be16()))
    (width, height) = (Int(input.be16()), Int(input.be16()))
    for row in top..top + height {
      for column in left..left + width {
        pixels[row * screen_width.ceil_div(8) + column] = input.u8()
      }
    }
  }

  pixels
}
