// Makes pictures for the other tests.
import random
import ./picture { Panel, Picture }

// The commonest size of label, which is 2.9 inches across.
pub const usual_panel: Panel = Panel { width: 296, height: 128 }

// A block of pixels. Any of it that's off the panel is left out.
pub data Block { x: Int, y: Int, width: Int, height: Int }

// Returns a white picture with these blocks in black.
pub fn with_blocks(panel: Panel, blocks: [Block]) -> Picture {
  var bytes = List.filled(panel.byte_count(), u8(0))
  for block in blocks {
    for y in block.y..min(block.y + block.height, panel.height) {
      for x in block.x..min(block.x + block.width, panel.width) {
        bytes[y * panel.columns() + x / 8] |= u8(0x80) >> (x % 8)
      }
    }
  }

  Picture { panel, bytes }
}

// Returns two pictures of the same random size, which have some of their blocks in common.
pub fn random_pair(seed: u64) -> (Picture, Picture) {
  var rng = random.new(seed)
  panel = Panel { width: 1 + rng.below(200), height: 1 + rng.below(60) }
  blocks = List.filled_by(rng.below(12), _ => Block {
    x: rng.below(panel.width),
    y: rng.below(panel.height),
    width: 1 + rng.below(80),
    height: 1 + rng.below(30),
  })

  (with_blocks(panel, blocks[..2 * blocks.size / 3]), with_blocks(panel, blocks[blocks.size / 3..]))
}
