// A promotion gives many labels another price for a while.
import ./picture { Fingerprint }
import ./schedule { PriceName }

pub type PromotionName = PriceName

// What a promotion has for one label.
pub data Offer { price: PriceName, picture: Fingerprint }

pub data Promotion { starts: Moment, ends: Moment } where starts < ends

pub fn Promotion.has_ended(self, now: Moment) -> Bool { @ends <= now }
