import ./drawing { usual_panel }
import ./reports { holds_nothing }

// It has 50 pieces.
const blank: Transfer = transfer.cheapest(none, drawing.with_blocks(usual_panel, []), holds_nothing)

fn update(starts_in: Duration? = none) -> Update {
  Update { picture: Fingerprint(2), transfer: blank, starts_in }
}

fn holding(first_missing: u16, later_pieces: u16 = 0, room: report.Room = 4) -> Report {
  Report { ..holds_nothing, transfer: blank.id, first_missing, later_pieces, room }
}

fn by_day(label: Report, next: Update?) -> Order {
  choose(label, next, Conditions { ghosts: 3, is_confirmed: true, is_quiet_hour: false })
}

fn by_night(label: Report, next: Update?) -> Order {
  choose(label, next, Conditions { ghosts: 3, is_confirmed: true, is_quiet_hour: true })
}

fn sent_to(label: Report) -> List<Int> {
  :receive(_, pieces) = by_day(label, update()) else return []
  pieces.map(piece => piece.index)
}

test "a label gets the first pieces that it lacks, as many as it has room for" {
  expect sent_to(holding(0)) == [0, 1, 2, 3]
  expect sent_to(holding(5, later_pieces: 0b1011)) == [5, 8, 10, 11]
  expect sent_to(holding(49)) == [49]
}

test "a label gets no piece that it couldn't keep track of" {
  expect sent_to(holding(5, later_pieces: 0x7fff)) == [5, 21]
  expect sent_to(holding(0, room: 255)).size == 17
}

test "a label with all of another transfer starts again" {
  expect sent_to(Report { ..holding(50, later_pieces: 0xffff), transfer: Fingerprint(7) })
    == [0, 1, 2, 3]
}

test "a whole picture is shown once its price has started, and the label sleeps till then" {
  expect by_day(holding(0), update(starts_in: 24h)) is :receive(..)
  expect by_day(holding(50), update(starts_in: 24h)) == :sleep(60)
  expect by_day(holding(50), update(starts_in: 7001ms)) == :sleep(8)
  expect by_day(holding(50), update(starts_in: 1us)) == :sleep(1)
  expect by_day(holding(50), update()) == :show(blank.id, :full_image, Fingerprint(2), :quick)
}

test "a label with a weak battery is left to sleep" {
  expect by_day(Report { ..holding(each(0, 50)), millivolts: 2399 }, update()) == :sleep(60)
}

expect by_day(holding(50), none) == :sleep(60)

test "cleaning never holds up a price" {
  expect by_night(holding(0), update()) is :receive(..)
  expect by_night(holding(50), update()) is :show(_, _, _, :full)
  expect by_night(holding(50), update(starts_in: 2s)) == :sleep(2)
  expect by_night(holding(50), update(starts_in: 59_001ms)) == :sleep(60)
  expect by_night(holding(50), update(starts_in: each(60s, 24h))) == :clean
}
