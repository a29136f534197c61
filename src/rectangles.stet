// Finds rectangles that cover all that differs between two pictures, and take few bytes to send.
import ./picture { max_side, Panel, Picture }

// What it takes to say where a rectangle goes, in bytes.
pub const header_size = 8

type Edge = Int where 0 <= it <= max_side

// The sides are in columns of eight pixels. `right` and `bottom` are just outside the rectangle.
pub data Rectangle { left: Edge, top: Edge, right: Edge, bottom: Edge }
  where left <= right and top <= bottom

pub fn Rectangle.width(self) -> Edge { @right - @left }

pub fn Rectangle.height(self) -> Edge { @bottom - @top }

pub fn Rectangle.area(self) -> Size { @width() * @height() }

fn Rectangle.bytes_to_send(self) -> Size { header_size + @area() }

pub fn Rectangle.fits(self, panel: Panel) -> Bool {
  @right <= panel.columns() and @bottom <= panel.height
}

pub spec fn Rectangle.has(self, column: Int, row: Int) -> Bool {
  @left <= column < @right and @top <= row < @bottom
}

spec fn Rectangle.extent(self) -> Int { @right - @left + @bottom - @top }

pub data Change { from: read Picture, to: read Picture } where from.panel == to.panel

pub spec fn Change.is_at(self, column: Int, row: Int) -> Bool {
  opaque
  0 <= column < @to.panel.columns()
    and 0 <= row < @to.panel.height
    and @from.byte_at(column, row) != @to.byte_at(column, row)
}

pub fn Change.rectangles(self) -> List<Rectangle> {
  claim every found in result { found.fits(@to.panel) }
  claim every column: Int, row: Int {
    if @is_at(column, row) { result.any(found => found.has(column, row)) }
  }

  @cover(Rectangle { left: 0, top: 0, right: @to.panel.columns(), bottom: @to.panel.height })
}

// Covers a region's changes with one rectangle, or with those of its two parts if they're cheaper.
fn Change.cover(self, region: Rectangle) -> List<Rectangle> {
  require region.fits(@to.panel)
  decreases region.extent()
  claim terminates
  claim every found in result { found.fits(@to.panel) }
  claim every column: Int, row: Int {
    if region.has(column, row) and @is_at(column, row) {
      result.any(found => found.has(column, row))
    }
  }

  box = @trim(region)
  if box.area() == 0 { return [] }
  if not @spares_more_than_a_header(box) { return [box] }  // A second one wouldn't pay.

  (first, second) = @split(box)

  // allow(deep-input): each level has fewer rows or columns, and a panel has at most 1,152.
  parts = @cover(first) + @cover(second)
  if parts.sum(found => found.bytes_to_send()) < box.bytes_to_send() { parts } else { [box] }
}

// Moves each side of a region inward until it meets a change.
fn Change.trim(self, region: Rectangle) -> Rectangle {
  require region.fits(@to.panel)
  claim result.fits(@to.panel) and result.extent() <= region.extent()
  claim every column: Int, row: Int {
    if region.has(column, row) and @is_at(column, row) { result.has(column, row) }
  }

  var box = region
  while box.area() > 0 {
    decreases box.extent()

    if @spares_row(box, box.top) {
      box.top += 1
    } else if @spares_row(box, box.bottom - 1) {
      box.bottom -= 1
    } else if @spares_column(box, box.left) {
      box.left += 1
    } else if @spares_column(box, box.right - 1) {
      box.right -= 1
    } else {
      break
    }
  }

  box
}

// Cuts along an unchanged row or column if there is one, so that a digit or a word stays in one
// part. Otherwise it halves the longer side.
fn Change.split(self, box: Rectangle) -> (Rectangle, Rectangle) {
  require box.fits(@to.panel), box.area() > 1
  claim result.0.extent() < box.extent() and result.1.extent() < box.extent()
  claim result.0.fits(@to.panel) and result.1.fits(@to.panel)
  claim every column: Int, row: Int {
    if box.has(column, row) { result.0.has(column, row) or result.1.has(column, row) }
  }

  if central_gap(box.top, box.bottom, row => @spares_row(box, row)) is some(gap) {
    box.cut_above(gap)
  } else if central_gap(box.left, box.right, column => @spares_column(box, column)) is some(gap) {
    box.cut_left_of(gap)
  } else if box.height() >= box.width() {
    box.cut_above((box.top + box.bottom) / 2)
  } else {
    box.cut_left_of((box.left + box.right) / 2)
  }
}

// Returns the gap that's nearest the middle, which keeps the recursion shallow.
fn central_gap(start: Edge, end: Edge, is_gap: fn(Edge) -> Bool) -> Edge? {
  claim if result is some(gap) { start < gap < end }

  middle = (start + end) / 2
  for distance in 0..(end - start) / 2 {
    if is_gap(middle + distance) { return middle + distance }
    if is_gap(middle - distance) { return middle - distance }
  }

  none
}

fn Rectangle.cut_above(self, row: Edge) -> (Rectangle, Rectangle) {
  (Rectangle { ..self, bottom: row }, Rectangle { ..self, top: row })
}

fn Rectangle.cut_left_of(self, column: Edge) -> (Rectangle, Rectangle) {
  (Rectangle { ..self, right: column }, Rectangle { ..self, left: column })
}

fn Change.spares_more_than_a_header(self, box: Rectangle) -> Bool {
  require box.fits(@to.panel)
  claim if result { box.area() > header_size }

  if box.area() <= header_size { return false }
  var spared = 0
  for row in box.top..box.bottom {
    for column in box.left..box.right {
      if @from.byte_at(column, row) == @to.byte_at(column, row) { spared += 1 }
    }

    if spared > header_size { return true }
  }

  false
}

fn Change.spares_row(self, box: Rectangle, row: Int) -> Bool {
  require box.fits(@to.panel), box.top <= row < box.bottom
  claim if result {
    every column in box.left..box.right { not @is_at(column, row) }
  }

  for column in box.left..box.right {
    if @from.byte_at(column, row) != @to.byte_at(column, row) { return false }
  }

  true
}

fn Change.spares_column(self, box: Rectangle, column: Int) -> Bool {
  require box.fits(@to.panel), box.left <= column < box.right
  claim if result {
    every row in box.top..box.bottom { not @is_at(column, row) }
  }

  for row in box.top..box.bottom {
    if @from.byte_at(column, row) != @to.byte_at(column, row) { return false }
    prove not @is_at(column, row)
  }

  true
}
