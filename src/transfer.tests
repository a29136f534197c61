import ./drawing { Block, usual_panel, with_blocks }
import ./reports { holds_nothing }

fn with_black_rows(count: Int) -> Picture {
  with_blocks(usual_panel, [Block { x: 0, y: 0, width: 296, height: count }])
}

fn to_blacken(rows: Int, label: Report = holds_nothing) -> Transfer {
  cheapest(with_black_rows(0), with_black_rows(rows), label)
}

test "a small change is sent as rectangles" {
  transfer = to_blacken(3)
  expect transfer.form == :rectangles
  expect transfer.piece_count() == 2
  expect (transfer.piece(0).size, transfer.piece(1).size) == (96, 23)
}

test "a label whose picture isn't known gets a full image" {
  transfer = cheapest(none, with_black_rows(3), holds_nothing)
  expect transfer.form == :full_image
  expect transfer.piece_count() == 50
}

// A full image costs 16,972 microjoules. A patch of 124 rows costs 16,866, and one of 125 costs
// 17,090, though it's still fewer bytes and pieces than the image.
test "the choice goes by battery cost, and not by size" {
  expect to_blacken(124).form == :rectangles
  expect to_blacken(125).form == :full_image
}

// The last number of each case was worked out from NOTES.md. It's the most rows that cost less as a
// patch. On the first two panels, one more row is an exact tie.
test "the choice turns at the right size on every kind of panel, and a tie goes to the image" {
  (width, height, rows) =
    each((8, 20, 10), (3, 40, 29), (80, 10, 8), (200, 200, 195), (400, 300, 291))
  panel = Panel { width, height }
  for (count, form) in [(rows, Form.rectangles), (rows + 1, Form.full_image)] {
    wanted = with_blocks(panel, [Block { x: 0, y: 0, width, height: count }])
    expect cheapest(with_blocks(panel, []), wanted, holds_nothing).form == form
  }
}

// A patch of 3 rows costs 1,012 microjoules. The image's last three pieces cost 898, and its last
// four cost 1,240.
test "the pieces that a label holds cost nothing more" {
  image = cheapest(none, with_black_rows(3), holds_nothing)
  lacks_four = Report { ..holds_nothing, transfer: image.id, first_missing: 46 }
  expect to_blacken(3, lacks_four).form == :rectangles
  expect to_blacken(3, Report { ..lacks_four, first_missing: 47 }) == image
  expect to_blacken(3, Report { ..lacks_four, later_pieces: 0b10 }) == image
}

test "pieces of another transfer, or past the end of this one, save nothing" {
  image = cheapest(none, with_black_rows(3), holds_nothing)
  label = each(
    Report { ..holds_nothing, transfer: Fingerprint(7), first_missing: 50 },
    Report { ..holds_nothing, transfer: image.id, first_missing: 46, later_pieces: 0xfff8 },
  )
  expect to_blacken(3, label) == to_blacken(3)
}

test "a transfer has the same id each time that it's planned, and no other has it" {
  expect to_blacken(3).id == to_blacken(3).id
  expect to_blacken(3).id != to_blacken(4).id
}
