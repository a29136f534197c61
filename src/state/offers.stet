// Looks up the saved promotions and their offers, and says which are running.
part of state

// Whether the label's offer in that promotion is in force at that moment.
pub spec fn State.is_running(self, name: PromotionName, id: LabelId, moment: Moment) -> Bool {
  @offers.has((id, name)) and @promotions.row(name) is some(it) and it.runs_at(moment)
}

// Whether that's the picture of an offer that's running, or of the regular price if none is.
pub spec fn State.is_due(self, id: LabelId, shown: Fingerprint, moment: Moment) -> Bool {
  is_regular = @labels.row(id) is some(owner) and owner.schedule.price_at(moment)?.picture == shown
  has_no_offer = every name: PromotionName { not @is_running(name, id, moment) }
  (is_regular and has_no_offer) or any name: PromotionName {
    @is_running(name, id, moment) and @offers.row((id, name))?.picture == shown
  }
}

// **One offer at a time.** No label has two running, whatever the clock says.
pub proof fn never_two_running(
  state: State,
  id: LabelId,
  one: PromotionName,
  other: PromotionName,
  moment: Moment,
) {
  require state.is_valid()

  claim if state.is_running(one, id, moment) and state.is_running(other, id, moment) {
    one == other
  }
}

// The lowest id comes first.
pub fn State.labels_in(self, name: PromotionName) -> List<LabelId> {
  claim every id: LabelId { result.has(id) == @offers.has((id, name)) }

  @offers.all_with_key(it => it.promotion, name).keys().map(key => key.0)
}

pub fn State.label_count(self, name: PromotionName) -> Int {
  @offers.count_by(it => it.promotion, name)
}

pub fn State.promotion(self, name: PromotionName) -> Promotion {
  @promotions.get(name) else fail Rejection.missing
}

pub fn State.launched_offers(self, id: LabelId) -> LaunchedOffers {
  LaunchedOffers { bookings: @bookings(id), resumed: @resumed.get(id) }
}

// The prices that a label has to show, given its regular ones.
fn State.timeline(self, id: LabelId, regular: Schedule, now: Moment) -> Timeline {
  claim result == @launched_offers(id).timeline(regular, now)
  spec is_saved = @labels.row(id) is some(owner) and owner.schedule == regular
  claim if is_saved and result.current is some(price) { @is_due(id, price.picture, now) } by {
    price_is_due(self, id, now)
  }

  claim every price in result.upcoming {
    if is_saved { @is_due(id, price.picture, price.starts) }
  }

  @launched_offers(id).timeline(regular, now)
}

fn State.bookings(self, id: LabelId) -> List<Booking> {
  claim every it in result {
    @offers.row((id, it.name)) == it.offer
      and @promotions.row(it.name) == it.promotion
      and it.promotion.phase is not :draft
  }

  claim every name: PromotionName {
    if @offers.row((id, name)) is some(offer) and @promotions.row(name) is some(promotion) {
      promotion.phase is :draft or result.has(Booking { name, promotion, offer })
    }
  }

  @offers.all().under(id).keys().filter_map(((_, name)) => @booking(id, name))
}

// Returns none unless that promotion is launched, and has an offer for the label.
fn State.booking(self, id: LabelId, name: PromotionName) -> Booking? {
  promotion = try @promotions.get(name)
  if not promotion.is_launched() { return none }
  Booking { name, promotion, offer: try @offers.get((id, name)) }
}
