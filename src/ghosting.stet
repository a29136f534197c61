// A quick refresh leaves faint ghosts of the old picture. A full one clears them, but it flashes
// for some seconds and takes more of the battery, so it's best done while the store is closed.
import zone

// These count a label's quick refreshes since its last full one.
const ghosts_worth_cleaning = 3
const max_ghosts = 8

pub table Refresh | code: u8 {
  quick           | 0
  full            | 1
}

pub data Conditions {
  ghosts: u8,
  is_confirmed: Bool,  // Whether the server knows the picture that's on the screen.
  is_quiet_hour: Bool,
}

// Chooses how to show a new picture.
pub fn Conditions.refresh(self) -> Refresh {
  // In the quiet hours, don't make a quick refresh that would have to be cleaned up at once.
  limit = if @is_quiet_hour { ghosts_worth_cleaning - 1 } else { max_ghosts }
  if @is_confirmed and @ghosts < limit { :quick } else { :full }
}

// An unconfirmed picture may be half drawn, so it's never redrawn.
pub fn Conditions.should_clean(self) -> Bool {
  @is_quiet_hour and @is_confirmed and @ghosts >= ghosts_worth_cleaning
}

pub type Hour = Int where 0 <= it <= 23

// They may run past midnight. If `from` and `until` are the same, there are none.
pub data QuietHours { from: Hour, until: Hour, zone: zone.Zone }

pub fn QuietHours.has(self, moment: Moment) -> Bool {
  spec local_hour = @zone.to_local(moment).time.hour
  claim result
    == if @from <= @until {
      @from <= local_hour < @until
    } else {
      local_hour >= @from or local_hour < @until
    }

  hour = @zone.to_local(moment).time.hour
  (hour - @from).floor_mod(24) < (@until - @from).floor_mod(24)
}
