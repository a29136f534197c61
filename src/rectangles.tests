import random
import ./drawing { Block, usual_panel, with_blocks }

// Returns each rectangle's left, top, right and bottom.
fn rectangles_to_draw(blocks: [Block]) -> List<(Int, Int, Int, Int)> {
  from = with_blocks(usual_panel, [])
  to = with_blocks(usual_panel, blocks)
  Change { from, to }.rectangles().map(it => (it.left, it.top, it.right, it.bottom))
}

fn dot(x: Int, y: Int) -> Block { Block { x, y, width: 1, height: 1 } }

expect rectangles_to_draw([]).is_empty()

test "pixels in opposite corners get a rectangle each" {
  expect rectangles_to_draw([dot(0, 0), dot(295, 127)]) == [(0, 0, 1, 1), (36, 127, 37, 128)]
}

test "a gap is sent along, unless leaving it out saves more than a header" {
  expect rectangles_to_draw([dot(0, 0), dot(0, 9)]) == [(0, 0, 1, 10)]
  expect rectangles_to_draw([dot(0, 0), dot(0, 10)]) == [(0, 0, 1, 1), (0, 10, 1, 11)]
}

test "a large price and a small one beside it each stay in one rectangle" {
  price = Block { x: 80, y: 30, width: 200, height: 80 }
  unit_price = Block { x: 8, y: 100, width: 40, height: 10 }
  expect rectangles_to_draw([price, unit_price]) == [(1, 100, 6, 110), (10, 30, 35, 110)]
}

test "a new border is sent without what's inside it" {
  found = rectangles_to_draw([
    Block { x: 0, y: 0, width: 296, height: 2 },
    Block { x: 0, y: 126, width: 296, height: 2 },
    Block { x: 0, y: 0, width: 2, height: 128 },
    Block { x: 294, y: 0, width: 2, height: 128 },
  ])
  size = found.sum(((left, top, right, bottom)) => header_size + (right - left) * (bottom - top))
  expect size < usual_panel.byte_count() / 5
}

// `cover` without its shortcut.
fn Change.cover_slowly(self, region: Rectangle) -> List<Rectangle> {
  box = @trim(region)
  if box.area() == 0 { return [] }
  if box.area() == 1 { return [box] }
  (first, second) = @split(box)
  parts = @cover_slowly(first) + @cover_slowly(second)
  if parts.sum(found => found.bytes_to_send()) < box.bytes_to_send() { parts } else { [box] }
}

test "the search only stops where going on would find nothing cheaper" (seed: u64) {
  var rng = random.new(seed)
  (from, to) = drawing.random_pair(seed)
  percent_changed = each(0, 20, 90)
  noisy = Picture {
    ..to,
    bytes: to.bytes.map(byte => if rng.below(100) < percent_changed { ~byte } else { byte }),
  }

  change = Change { from, to: noisy }
  whole = Rectangle { left: 0, top: 0, right: to.panel.columns(), bottom: to.panel.height }
  expect change.rectangles() == change.cover_slowly(whole)
}
