// Decides what to tell a label that has woken.
import ./ghosting { Conditions, Refresh }
import ./picture { Fingerprint }
import ./report { Report, window }
import ./transfer { Form, Transfer }

// The longest that a new price waits for its label to wake.
const usual_sleep = 60

pub type SleepSeconds = Int where 1 <= it <= usual_sleep

pub data Piece { index: Size, bytes: List<u8> }

pub type Order =
  | receive(transfer: Fingerprint, pieces: List<Piece>)
  | show(transfer: Fingerprint, form: Form, picture: Fingerprint, refresh: Refresh)
  | clean
  | sleep(seconds: SleepSeconds)

// The next picture that a label has to show. `starts_in` is none once its price has started.
pub data Update { picture: Fingerprint, transfer: Transfer, starts_in: Duration? }

spec fn is_safe_to_show(report: Report, update: Update) -> Bool {
  is_whole = 96 * Int(report.first_missing) >= update.transfer.body.size
  is_unmixed = report.transfer == update.transfer.id
  is_whole and is_unmixed and update.starts_in is none and report.millivolts >= 2400
}

// Whether the order takes a label on toward the end of this transfer. It's sent pieces until it has
// them all, and is then told to show them if their price has started.
pub spec fn Order.carries(self, transfer: Transfer, report: Report, has_started: Bool) -> Bool {
  is_whole = report.transfer == transfer.id and 96 * Int(report.first_missing) >= transfer.body.size
  match self {
    :receive(id, pieces) =>
      not is_whole and id == transfer.id and are_worth_sending(pieces, report, transfer)
    :show(id, form, _, _) =>
      is_whole and has_started and id == transfer.id and form == transfer.form
    :clean | :sleep(_) => is_whole and not has_started
  }
}

pub fn choose(report: Report, next: Update?, screen: Conditions) -> Order {
  // **A safe time.** A label is told to show a picture as soon as that's safe, and never before.
  claim (result is :show(..)) == (next is some(update) and is_safe_to_show(report, update))
  claim if result is :show(transfer, form, picture, _) and next is some(update) {
    transfer == update.transfer.id and form == update.transfer.form and picture == update.picture
  }

  // Pieces are sent whenever some are missing, and each is a true piece of the transfer it names.
  claim if next is some(update) and report.millivolts >= 2400 {
    result.carries(update.transfer, report, has_started: update.starts_in is none)
  } else {
    result is :clean | :sleep(_)
  }

  // **Ghosting.** There are never more than eight quick refreshes in a row. A label only flashes
  // without a new picture in the quiet hours, when it shows a known one and has the battery for it.
  claim if result is :show(_, _, _, :quick) { screen.ghosts < 8 and screen.is_confirmed }
  spec may_clean = screen.is_quiet_hour and screen.is_confirmed and report.millivolts >= 2400
  claim if result is :clean { may_clean }
  claim if next is none { (result is :clean) == (may_clean and screen.ghosts >= 3) }

  // Neither cleaning nor sleeping holds up a price that the label has every piece of.
  claim if next?.starts_in is some(delay) and report.millivolts >= 2400 {
    match result {
      :clean => delay >= 60s
      :sleep(seconds) => seconds == 1 or 1s * (seconds - 1) < delay
      else => true
    }
  }

  if report.is_battery_low() { return :sleep(usual_sleep) }
  Update { picture, transfer, starts_in } = next else return rest(forever, screen)

  if not transfer.is_whole_in(report) {
    :receive(transfer.id, missing_pieces(report, transfer))
  } else if starts_in is some(delay) {
    rest(delay, screen)
  } else {
    :show(transfer.id, transfer.form, picture, screen.refresh())
  }
}

// Chooses what a label does while it has nothing to receive or to show.
fn rest(time_to_spare: Duration, screen: Conditions) -> Order {
  if time_to_spare >= 1s * usual_sleep and screen.should_clean() { return :clean }
  :sleep(time_to_spare.micros().ceil_div(1_000_000).clamp(1, usual_sleep))
}

// Whether these are true pieces that the label lacks and can keep track of, each sent once. They
// begin with the first that it lacks, and none is held back while it has room.
spec fn are_worth_sending(pieces: [Piece], report: Report, transfer: Transfer) -> Bool {
  first = if report.transfer == transfer.id { Int(report.first_missing) } else { 0 }
  are_true = every piece in pieces {
    piece.index <= first + 16
      and 96 * piece.index < transfer.body.size
      and piece.bytes
        == transfer.body[96 * piece.index..min(96 * piece.index + 96, transfer.body.size)]
      and not report.holds(transfer.id, piece.index)
  }

  are_in_order = every at in 1..pieces.size { pieces[at - 1].index < pieces[at].index }
  begin_at_first = if 96 * first < transfer.body.size { pieces.first()?.index == first }
  are_all = every index in first..=first + 16 {
    96 * index >= transfer.body.size
      or report.holds(transfer.id, index)
      or pieces.any(piece => piece.index == index)
  }

  are_true
    and are_in_order
    and begin_at_first
    and (pieces.size == report.room or (pieces.size < report.room and are_all))
}

fn missing_pieces(report: Report, transfer: Transfer) -> List<Piece> {
  claim are_worth_sending(result, report, transfer)

  first: Size = if report.transfer == transfer.id { report.first_missing } else { 0 }
  var pieces = List<Piece>()
  for index in first..min(first + 1 + window, transfer.piece_count()) {
    if pieces.size < report.room and not report.has_piece(transfer.id, index) {
      pieces.push(Piece { index, bytes: transfer.piece(index) })
    }
  }

  pieces
}
