// The prices that staff want one label to show, now and later.
import server/store
import ./picture { Fingerprint }
import ./rejection { Rejection }

const max_upcoming = 16

// What staff call a price, such as "1.99" or "2-for-€3". It's only used in listings.
pub type PriceName = Text
  where 1 <= it.size <= 64 and it.char_list().all(c => not (c.is_space() or c.is_unsafe_to_print()))

pub data Price { name: PriceName, picture: Fingerprint, starts: Moment }

// A price is moved to `current` when it starts, so setting the clock back can't revive an old one.
pub type Schedule { pub readonly current: Price? = none, pub readonly upcoming: List<Price> = [] }

pub Schedule is store.Row

pub fn Schedule.new() -> Schedule { Schedule {} }

// Brings the schedule up to date.
pub fn Schedule.advance(edit self, now: Moment) {
  // The latest price to have started is the current one, and no price starts early or is lost.
  claim if (old @upcoming).all(price => price.starts > now) {
    @current == old @current
  } else {
    @current is some(latest)
      and (old @upcoming).has(latest)
      and latest.starts <= now
      and (old @upcoming).all(price => price.starts <= latest.starts or price.starts > now)
  }

  claim @upcoming == (old @upcoming).filter(price => price.starts > now)

  started = @upcoming.filter(price => price.starts <= now)
  if started.max_by(price => price.starts) is some(latest) { @current = latest }
  @upcoming.retain(price => price.starts > now)
}

pub fn Schedule.set_now(edit self, name: PriceName, picture: Fingerprint, now: Moment) {
  @advance(now)
  @current = Price { name, picture, starts: now }
}

// It replaces any price that starts at the same time.
pub fn Schedule.set_later(edit self, price: Price, now: Moment) {
  if price.starts <= now { fail Rejection.past }
  @advance(now)
  @upcoming.retain(other => other.starts != price.starts)
  if @upcoming.size >= max_upcoming { fail Rejection.full }
  @upcoming.push(price)
  @upcoming.sort_by(other => other.starts)
}

pub fn Schedule.cancel_upcoming(edit self, now: Moment) {
  @advance(now)
  @upcoming.clear()
}
