// Black and white pictures, packed as a label's panel takes them: row by row, eight pixels to a
// byte, with the leftmost in the top bit and 1 for black. A "column" is one byte wide.
import sha256

pub const max_side = 1024

pub type Side = Int where 1 <= it <= max_side

// The size of a label's screen, in pixels.
pub data Panel { width: Side, height: Side }

pub fn Panel.columns(self) -> Side {
  claim 8 * (result - 1) < @width <= 8 * result

  (@width + 7) / 8
}

pub fn Panel.byte_count(self) -> Size { @columns() * @height }

pub data Picture { panel: Panel, bytes: List<u8> } where bytes.size == panel.byte_count()

pub fn Picture.byte_at(self, column: Int, row: Int) -> u8 {
  require 0 <= column < @panel.columns(), 0 <= row < @panel.height

  @bytes[row * @panel.columns() + column]
}

// A claim about every column and row leaves out none of a picture's bytes.
pub proof fn every_byte_has_a_place(picture: Picture, at: Size) {
  require at < picture.bytes.size

  spec columns = picture.panel.columns()
  claim at / columns < picture.panel.height
  claim picture.byte_at(at % columns, at / columns) == picture.bytes[at]
}

// Pictures and transfers are named by a hash of what they hold. Unlike a counter, that means the
// same to a label and to the server even after one of them has lost its data.
pub type Fingerprint = distinct u64

pub fn fingerprint_of(bytes: [u8]) -> Fingerprint {
  Fingerprint(sha256.sha256(bytes).be64(0) else panic("a hash has 32 bytes"))
}

pub fn Picture.fingerprint(self) -> Fingerprint { fingerprint_of(@bytes) }
