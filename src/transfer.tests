import ./drawing { Block, usual_panel, with_blocks }

fn with_black_rows(count: Int) -> Picture {
  with_blocks(usual_panel, [Block { x: 0, y: 0, width: 296, height: count }])
}

fn to_blacken(rows: Int) -> Transfer { cheapest(with_black_rows(0), with_black_rows(rows)) }

test "a small change is sent as rectangles" {
  transfer = to_blacken(3)
  expect transfer.form == :rectangles
  expect transfer.piece_count() == 2
  expect (transfer.piece(0).size, transfer.piece(1).size) == (96, 23)
}

test "a label whose picture isn't known gets a full image" {
  transfer = cheapest(none, with_black_rows(3))
  expect transfer.form == :full_image
  expect transfer.piece_count() == 50
}

// A full image costs 16,972 microjoules. A patch of 124 rows costs 16,866, and one of 125 costs
// 17,090, though it's still fewer bytes and pieces than the image.
test "the choice goes by battery cost, and not by size" {
  expect to_blacken(124).form == :rectangles
  expect to_blacken(125).form == :full_image
}

// The last number of each case was worked out from NOTES.md. It's the most rows that cost less as a
// patch. On the first two panels, one more row is an exact tie.
test "the choice turns at the right size on every kind of panel, and a tie goes to the image" {
  (width, height, rows) =
    each((8, 20, 10), (3, 40, 29), (80, 10, 8), (200, 200, 195), (400, 300, 291))
  panel = Panel { width, height }
  for (count, form) in [(rows, Form.rectangles), (rows + 1, Form.full_image)] {
    wanted = with_blocks(panel, [Block { x: 0, y: 0, width, height: count }])
    expect cheapest(with_blocks(panel, []), wanted).form == form
  }
}

test "a transfer has the same id each time that it's planned, and no other has it" {
  expect to_blacken(3).id == to_blacken(3).id
  expect to_blacken(3).id != to_blacken(4).id
}
