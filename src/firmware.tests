// A label for the other tests. It's written from PROTOCOL.md, and uses none of the server's code.
import cursor

pub fn patched(screen: [u8], screen_width: Int, patch: [u8]) -> List<u8> {
  var pixels = copy screen, input = cursor.new(patch)
  while not input.is_at_end() {
    (left, top) = (Int(input.be16()), Int(input.be16()))
    (width, height) = (Int(input.be16()), Int(input.be16()))
    for row in top..top + height {
      for column in left..left + width {
        pixels[row * screen_width.ceil_div(8) + column] = input.u8()
      }
    }
  }

  pixels
}
