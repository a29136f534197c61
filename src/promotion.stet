// A promotion gives many labels another price for a while.
import ./picture { Fingerprint }
import ./schedule { Price, PriceName }

pub type PromotionName = PriceName

// What a promotion has for one label.
pub data Offer { price: PriceName, picture: Fingerprint }

// `since` is its start, or its launch if that was later. Once that's saved, setting the clock back
// doesn't stop it running.
pub type Phase = draft | scheduled | running(since: Moment)

pub data Promotion { starts: Moment, ends: Moment, phase: Phase = :draft } where starts < ends

pub fn Promotion.has_ended(self, now: Moment) -> Bool { @ends <= now }

pub fn Promotion.is_launched(self) -> Bool { @phase is not :draft }

// A promotion starts on time, even if the saved phase is behind.
pub fn Promotion.phase_at(self, now: Moment) -> Phase {
  if @phase is :scheduled and @starts <= now { :running(@starts) } else { @phase }
}

pub fn Promotion.launched_at(self, now: Moment) -> Promotion {
  Promotion { ..self, phase: if @starts <= now { :running(now) } else { :scheduled } }
}

// When it stops running if it's removed now, or none if it hasn't begun.
pub fn Promotion.stops_at(self, now: Moment) -> Moment? {
  if @phase_at(now) is :running(_) { min(now, @ends) } else { none }
}

// Whether its offers are in force at that moment.
pub spec fn Promotion.runs_at(self, moment: Moment) -> Bool {
  moment < @ends and (@phase is :running(_) or (@phase is :scheduled and @starts <= moment))
}

pub fn Promotion.overlaps(self, other: Promotion) -> Bool {
  claim result == any moment: Moment { @runs_at(moment) and other.runs_at(moment) }

  @starts_before(other.ends) and other.starts_before(@ends)
}

fn Promotion.starts_before(self, moment: Moment) -> Bool {
  match @phase {
    :draft => false
    :scheduled => @starts < moment
    :running(_) => true
  }
}

// An offer whose promotion has been launched.
pub data Booking { name: PromotionName, promotion: Promotion, offer: Offer }

// Returns none unless it's running.
pub fn Booking.price_at(self, moment: Moment) -> Price? {
  claim (result is not none) == @promotion.runs_at(moment)

  if @promotion.has_ended(moment) { return none }
  :running(since) = @promotion.phase_at(moment) else return none
  Price { name: @offer.price, picture: @offer.picture, starts: since }
}
