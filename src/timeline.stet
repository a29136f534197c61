// The prices that one label has to show, from some moment on.
import ./schedule { Price, Schedule }

pub type Timeline { pub readonly current: Price?, pub readonly upcoming: List<Price> }
  // The upcoming prices are in the order that they start.
  claim every later in 0..@upcoming.size, earlier in 0..later {
    @upcoming[earlier].starts <= @upcoming[later].starts
  }

pub fn Timeline.new(regular: Schedule, now: Moment) -> Timeline {
  claim result.current == regular.price_at(now) and result.upcoming == regular.prices_after(now)

  Timeline {
    current: regular.latest_started(now),
    upcoming: regular.upcoming.filter(price => price.starts > now),
  }
}
