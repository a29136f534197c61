import ./drawing { Block, usual_panel, with_blocks }
import ./firmware

test "a patch has each rectangle's place and size, and then its pixels" {
  from = with_blocks(usual_panel, [])
  to = with_blocks(usual_panel, [Block { x: 20, y: 5, width: 6, height: 3 }])
  expect between(from, to) == [0, 2, 0, 5, 0, 2, 0, 3, 0x0f, 0xc0, 0x0f, 0xc0, 0x0f, 0xc0]
}

test "a label that applies a patch gets the wanted picture" (seed: u64) {
  (from, to) = drawing.random_pair(seed)
  expect firmware.patched(from.bytes, from.panel.width, between(from, to)) == to.bytes
}
