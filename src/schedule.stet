// The prices that staff want one label to show, now and later.
import server/store
import ./picture { Fingerprint }
import ./rejection { Rejection }

const max_upcoming = 16

// What staff call a price, such as "1.99" or "2-for-€3". It's only used in listings.
pub type PriceName = Text
  where 1 <= it.size <= 64 and it.char_list().all(c => not (c.is_space() or c.is_unsafe_to_print()))

pub data Price { name: PriceName, picture: Fingerprint, starts: Moment }

// A price is moved to `current` when it starts, so setting the clock back can't revive an old one.
pub type Schedule { pub readonly current: Price? = none, pub readonly upcoming: List<Price> = [] }
  claim @upcoming.size <= 16

  // The upcoming prices are in the order that they start, and no two start together.
  // allow(slow-guard): there are at most 16.
  claim every later in 0..@upcoming.size, earlier in 0..later {
    @upcoming[earlier].starts < @upcoming[later].starts
  }

pub Schedule is store.Row

pub fn Schedule.new() -> Schedule { Schedule {} }

// The price that's in force at `now`, even if the schedule hasn't been brought up to date.
pub spec fn Schedule.price_at(self, now: Moment) -> Price? {
  @upcoming.last_where(price => price.starts <= now) else @current
}

pub spec fn Schedule.prices_after(self, now: Moment) -> [Price] {
  @upcoming.filter(price => price.starts > now)
}

pub fn Schedule.latest_started(self, now: Moment) -> Price? {
  claim result == @price_at(now)

  @upcoming.filter(price => price.starts <= now).max_by(price => price.starts) else @current
}

// Brings the schedule up to date.
pub fn Schedule.advance(edit self, now: Moment) {
  // The latest price to have started is the current one, and no price starts early or is lost.
  claim if (old @upcoming).all(price => price.starts > now) {
    @current == old @current
  } else {
    @current is some(latest)
      and (old @upcoming).has(latest)
      and latest.starts <= now
      and (old @upcoming).all(price => price.starts <= latest.starts or price.starts > now)
  }

  claim @current == (old self).price_at(now) and @upcoming == (old self).prices_after(now)

  @current = @latest_started(now)
  @upcoming.retain(price => price.starts > now)
}

pub fn Schedule.set_now(edit self, name: PriceName, picture: Fingerprint, now: Moment) {
  claim @current == Price { name, picture, starts: now }
  claim @upcoming == (old self).prices_after(now)

  @advance(now)
  @current = Price { name, picture, starts: now }
}

// Whether a price that starts then would be one too many.
pub spec fn Schedule.is_full_for(self, starts: Moment, now: Moment) -> Bool {
  @prices_after(now).filter(other => other.starts != starts).size >= 16
}

// Whether this is `before` with one more upcoming price, in place of any with the same start.
pub spec fn Schedule.adds_to(self, before: Schedule, added: Price, now: Moment) -> Bool {
  @current == before.price_at(now) and every price: Price {
    @upcoming.has(price)
      == (price == added or (before.prices_after(now).has(price) and price.starts != added.starts))
  }
}

// It replaces any price that starts at the same time.
pub fn Schedule.set_later(edit self, price: Price, now: Moment) {
  claim fails == (price.starts <= now or (old self).is_full_for(price.starts, now))
  claim if succeeds { @adds_to(old self, price, now) }

  if price.starts <= now { fail Rejection.past }
  @advance(now)
  @upcoming.retain(other => other.starts != price.starts)
  if @upcoming.size >= max_upcoming { fail Rejection.full }
  @upcoming.push(price)
  @upcoming.sort_by(other => other.starts)
}

pub fn Schedule.cancel_upcoming(edit self, now: Moment) {
  claim @current == (old self).price_at(now) and @upcoming.is_empty()

  @advance(now)
  @upcoming.clear()
}
