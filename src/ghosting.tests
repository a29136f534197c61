fn by_day(ghosts: u8) -> Conditions {
  Conditions { ghosts, is_confirmed: true, is_quiet_hour: false }
}

fn by_night(ghosts: u8) -> Conditions { Conditions { ..by_day(ghosts), is_quiet_hour: true } }

expect by_day(7).refresh() == :quick and by_day(8).refresh() == :full
expect by_night(1).refresh() == :quick and by_night(2).refresh() == :full
expect Conditions { ..by_day(0), is_confirmed: false }.refresh() == :full

expect by_night(3).should_clean() and not by_night(2).should_clean()
expect not by_day(255).should_clean()

// Returns the hours of a day, in UTC, that are quiet.
fn quiet(from: Hour, until: Hour, zone_name: Str = "UTC0") -> List<Int> {
  hours = QuietHours { from, until, zone: zone.parse_posix(zone_name) else panic("it's a zone") }
  List.filled_by(24, hour => hour).filter(hour => hours.has(Moment.from_seconds(3600 * hour)))
}

expect quiet(2, 5) == [2, 3, 4]
expect quiet(22, 1) == [0, 22, 23]
expect quiet(3, 3).is_empty()
expect quiet(2, 5, "EST5") == [7, 8, 9]
