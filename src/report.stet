// What a label says about itself each time that it wakes.
import ./picture { Fingerprint, Panel }

// Below this, a refresh could drain the battery partway, and leave parts of both prices showing.
const min_millivolts = 2400

// How many pieces a label can keep track of beyond the first that it lacks.
pub const window = 16

pub type Room = u8 where it >= 1

pub data Report {
  waking: u32,  // It goes up at each waking.
  panel: Panel,
  showing: Fingerprint,
  transfer: Fingerprint,  // The transfer whose pieces it's collecting.
  first_missing: u16,     // It has all the pieces before this one.
  later_pieces: u16,      // The lowest bit is set if it has the piece after that, and so on.
  room: Room,             // How many pieces it will stay awake for.
  millivolts: u16,
  ghosts: u8,  // How many quick refreshes it has made since its last full one.
}

// Whether the label says that it has a piece. This is written from PROTOCOL.md.
pub spec fn Report.holds(self, transfer: Fingerprint, index: Int) -> Bool {
  if @transfer != transfer { return false }
  if index <= @first_missing { return index < @first_missing }
  index - @first_missing <= 16 and Int(@later_pieces) / (1 << (index - @first_missing - 1)) % 2 == 1
}

// Pieces of another transfer never count, whatever their numbers.
pub fn Report.has_piece(self, transfer: Fingerprint, index: Size) -> Bool {
  claim result == @holds(transfer, index)

  bit = index - @first_missing - 1
  @transfer == transfer
    and (index < @first_missing or (0 <= bit < window and ((@later_pieces >> bit) & 1) == 1))
}

pub fn Report.is_battery_low(self) -> Bool { @millivolts < min_millivolts }
