// A report for the other tests to start from.
import ./drawing { usual_panel }
import ./picture { Fingerprint }
import ./report { Report }

pub const holds_nothing: Report = Report {
  waking: 1,
  panel: usual_panel,
  showing: Fingerprint(1),
  transfer: Fingerprint(0),
  first_missing: 0,
  later_pieces: 0,
  room: 4,
  millivolts: 2400,
  ghosts: 3,
}
