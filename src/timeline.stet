// Lays a label's offers over its regular prices, to give the prices that it has to show.
part proofs/timeline

import ./promotion { Booking }
import ./schedule { Price, Schedule }

// Each price's `starts` is when it last became current, or when it will.
pub type Timeline { pub readonly current: Price?, pub readonly upcoming: List<Price> }
  // The upcoming prices are in the order that they start.
  claim every later in 0..@upcoming.size, earlier in 0..later {
    @upcoming[earlier].starts <= @upcoming[later].starts
  }

// One label's offers, less its drafts. `resumed` is when the last one that's gone stopped running.
pub data LaunchedOffers { bookings: List<Booking>, resumed: Moment? }

fn LaunchedOffers.running_at(self, moment: Moment) -> Price? {
  @bookings.filter_map(it => it.price_at(moment)).first()
}

pub fn LaunchedOffers.price_at(self, regular: Schedule, moment: Moment) -> Price? {
  claim if @bookings.any(it => it.promotion.runs_at(moment)) {
    @bookings.any(it => it.promotion.runs_at(moment) and it.offer.picture == result?.picture)
  } else {
    result?.picture == regular.price_at(moment)?.picture
  }

  if @running_at(moment) is some(offered) { return offered }

  var price = try regular.latest_started(moment)
  last_end = @bookings.map(it => it.promotion.ends).filter(ends => ends <= moment).max()
  if (last_end else @resumed) is some(uncovered) { price.starts = max(price.starts, uncovered) }
  price
}

// The regular price that's in force under a running offer, or none if no offer runs.
pub fn LaunchedOffers.hidden_price_at(self, regular: Schedule, moment: Moment) -> Price? {
  if @running_at(moment) is none { none } else { regular.latest_started(moment) }
}

pub fn LaunchedOffers.timeline(self, regular: Schedule, now: Moment) -> Timeline {
  claim result.current == @price_at(regular, now)

  // A price is only upcoming if it will be current, so one that's wholly hidden is never sent.
  claim every price in result.upcoming {
    price.starts > now and @price_at(regular, price.starts)?.picture == price.picture
  }

  // No change of picture is missed, or late.
  claim every moment: Moment {
    if moment > now and @price_at(regular, moment) is some(due) {
      result.current?.picture == due.picture
        or result.upcoming.any(price => price.starts <= moment and price.picture == due.picture)
    }
  }

  var upcoming = @changes(regular)
    .filter(starts => starts > now)
    .filter_map(starts => @price_at(regular, starts).map(price => Price { ..price, starts }))
  upcoming.sort_by(price => price.starts)
  prove every moment: Moment {
    if moment > now and @price_at(regular, moment) is some(due) {
      @price_at(regular, now)?.picture == due.picture
        or upcoming.any(price => price.starts <= moment and price.picture == due.picture)
    }
  } by {
    latest = @changes(regular).filter(change => now < change <= moment).max() else now
    lasts_between_changes(self, regular, latest, moment)
    prove if latest > now and @price_at(regular, latest) is some(price) {
      upcoming.has(Price { ..price, starts: latest })
    }
  }

  Timeline { current: @price_at(regular, now), upcoming }
}

// The moments at which the price may change.
fn LaunchedOffers.changes(self, regular: Schedule) -> List<Moment> {
  regular.upcoming.map(price => price.starts)
    + @bookings.map(it => it.promotion.starts)
    + @bookings.map(it => it.promotion.ends)
}
