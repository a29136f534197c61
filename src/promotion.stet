// A promotion gives many labels another price for a while.
import ./schedule { PriceName }

pub type PromotionName = PriceName

pub data Promotion { starts: Moment, ends: Moment } where starts < ends

pub fn Promotion.has_ended(self, now: Moment) -> Bool { @ends <= now }
