// Chooses between a patch and a full image by what they cost a label's battery, and cuts the one
// that's chosen into pieces.
import ./patch
import ./picture { Fingerprint, Panel, Picture }
import ./report { Report }

// With its header and tag, a piece fits in one frame of a low-power radio.
const piece_size = 96

// What a label spends, in nanojoules.
const cost_per_piece = 150_000  // For a packet's overhead, and its share of a waking.
const cost_per_byte_received = 2_000
const cost_per_byte_copied = 100  // A label copies its old picture before it patches it.

pub table Form | code: u8 {
  full_image   | 0
  rectangles   | 1
}

pub type Transfer {
  pub readonly form: Form,
  pub readonly body: List<u8>,
  pub readonly id: Fingerprint,
}
  claim @id == picture.fingerprint_of(@body)

// What the label that sent this report has still to spend on the transfer. The refresh is left out,
// since it costs the same whichever form brought the picture.
fn Transfer.battery_cost(self, report: Report, panel: Panel) -> Int {
  copied = if @form is :rectangles { panel.byte_count() } else { 0 }
  @piece_count() * cost_per_piece
    + @body.size * cost_per_byte_received
    + copied * cost_per_byte_copied
    - @cost_of_held_pieces(report)
}

fn Transfer.cost_of_held_pieces(self, report: Report) -> Int {
  claim result == 100 * spent_on(@body, report)

  var cost = 0
  for index in 0..@piece_count() {
    if report.has_piece(@id, index) {
      cost += cost_per_piece + @piece(index).size * cost_per_byte_received
    }
  }

  cost
}

// The costs in NOTES.md, in tenths of a microjoule. These share nothing with `battery_cost`, so
// that a slip there breaks the proof.
spec fn image_cost(size: Int) -> Int { 1500 * ((size + 95) / 96) + 20 * size }

spec fn patch_cost(size: Int, picture_size: Int) -> Int { image_cost(size) + picture_size }

// What a label has already spent on the pieces of this body that it holds.
spec fn spent_on(body: [u8], report: Report) -> Int {
  id = picture.fingerprint_of(body)
  range_list(0, (body.size + 95) / 96).sum(index => {
    if report.holds(id, index) { 1500 + 20 * min(96, body.size - 96 * index) } else { 0 }
  })
}

// Whether the transfer gives exactly the wanted picture to a label that shows `confirmed`.
pub spec fn Transfer.delivers(self, confirmed: Picture?, wanted: Picture) -> Bool {
  match @form {
    :full_image => @body == wanted.bytes
    :rectangles => confirmed is some(from) and patch.reproduces(@body, from, wanted)
  }
}

// Whether it leaves the label that sent this report the least to spend. A tie goes to the image.
pub spec fn Transfer.is_cheapest(
  self,
  confirmed: Picture?,
  wanted: Picture,
  report: Report,
) -> Bool {
  from = confirmed else return @form is :full_image
  full_size = wanted.bytes.size
  rest_of_image = image_cost(full_size) - spent_on(wanted.bytes, report)
  match @form {
    :rectangles => patch_cost(@body.size, full_size) - spent_on(@body, report) < rest_of_image
    :full_image => {
      other = patch.between(from, wanted)
      rest_of_image <= patch_cost(other.size, full_size) - spent_on(other, report)
    }
  }
}

// `confirmed` is none if the server doesn't know what the label shows.
pub fn cheapest(confirmed: Picture?, wanted: Picture, report: Report) -> Transfer {
  require if confirmed is some(from) { from.panel == wanted.panel }

  claim result.delivers(confirmed, wanted)

  // **Cost.** A partial update is never chosen when a full one costs less, nor the other way round.
  claim result.is_cheapest(confirmed, wanted, report)

  // There's always something to send, unless the picture is the same.
  claim result.body.size > 0 or confirmed == wanted

  // Whatever the costs are, a partial update is only begun if it's shorter than a full one.
  claim if result.form is :rectangles and report.transfer != result.id {
    result.body.size < wanted.bytes.size
  }

  image = Transfer(:full_image, wanted.bytes)
  from = confirmed else return image
  partial = Transfer(:rectangles, patch.between(from, wanted))
  proof patch.empty_patch_changes_nothing(partial.body, from, wanted)
  image_cost_left = image.battery_cost(report, wanted.panel)
  if partial.battery_cost(report, wanted.panel) < image_cost_left { partial } else { image }
}

fn Transfer.new(form: Form, take body: List<u8>) -> Transfer {
  Transfer { form, id: picture.fingerprint_of(body), body }
}

pub fn Transfer.piece_count(self) -> Size { @body.size.ceil_div(piece_size) }

pub fn Transfer.is_whole_in(self, report: Report) -> Bool {
  report.transfer == @id and report.first_missing >= @piece_count()
}

pub fn Transfer.piece(self, index: Size) -> [u8] {
  require index < @piece_count()

  @body[index * piece_size..min((index + 1) * piece_size, @body.size)]
}

// Every byte of a transfer is in one of its pieces, at the place where a label looks for it.
pub proof fn pieces_make_the_body(transfer: Transfer) {
  claim every at in 0..transfer.body.size {
    at / 96 < transfer.piece_count() and transfer.piece(at / 96)[at % 96] == transfer.body[at]
  }
}
