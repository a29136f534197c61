// Reads the binary PBM files ("P4") that staff upload.
import ./picture { Panel, Picture, Side }

const digits = ascii_set("0123456789")
const line_ends = ascii_set("\r\n")

pub fn parse(file: [u8]) -> Picture? {
  (width, after_width) = try read_side(try file.strip_prefix("P4"))
  (height, after_height) = try read_side(after_width)

  // Exactly one byte of white space ends the header, since the pixels may look like more of it.
  if not (try after_height.first()).is_space() { return none }
  panel = Panel { width, height }
  var bytes = copy after_height[1..]
  if bytes.size != panel.byte_count() { return none }

  // A file may pad its rows with anything. Clear that, so that it's never sent as a change.
  padding_bits = 8 * panel.columns() - width
  for row in 1..=height {
    bytes[row * panel.columns() - 1] &= u8(0xff) <<% padding_bits
  }

  Picture { panel, bytes }
}

// Skips white space and comments, and returns the number after them and the rest of the input.
fn read_side(input: [u8]) -> (Side, [u8])? {
  var rest = input.trim_start()
  while rest.starts_with("#") { rest = rest[(try rest.find_in(line_ends))..].trim_start() }

  end = rest.skip(0, digits)
  (try Side.of(try rest[..end].parse_digits(10)), rest[end..])
}
