// The changes that promotions make to the saved data. Staff make theirs through `calendar.change`,
// so those never find a promotion that has ended.
part of state

const max_promotions = 200

data OfferIndexes {
  promotion: store.Index<PromotionName>,
  picture: store.Index<(LabelId, Fingerprint)>,
}

OfferIndexes is store.Indexes<(LabelId, PromotionName), Offer> {
  fn add_keys(edit self, key: (LabelId, PromotionName), offer: Offer) {
    @promotion.add(key.1)
    @picture.add((key.0, offer.picture))
  }
}

// Every offer belongs to a label and a promotion that exist.
spec fn State.has_valid_offers(self) -> Bool {
  every id: LabelId, name: PromotionName {
    if @offers.has((id, name)) { @labels.has(id) and @promotions.has(name) }
  }
}

spec fn State.is_offered(self, id: LabelId, offered: Fingerprint) -> Bool {
  any name: PromotionName { @offers.row((id, name))?.picture == offered }
}

fn State.has_offer_of(self, id: LabelId, offered: Fingerprint) -> Bool {
  claim result == @is_offered(id, offered)

  @offers.count_by(it => it.picture, (id, offered)) > 0
}

// The lowest id comes first.
pub fn State.labels_in(self, name: PromotionName) -> List<LabelId> {
  claim every id: LabelId { result.has(id) == @offers.has((id, name)) }

  @offers.all_with_key(it => it.promotion, name).keys().map(key => key.0)
}

pub fn State.label_count(self, name: PromotionName) -> Int {
  @offers.count_by(it => it.promotion, name)
}

pub fn State.promotion(self, name: PromotionName) -> Promotion {
  @promotions.get(name) else fail Rejection.missing
}

// Whether nothing differs but this promotion's own row.
spec fn State.differs_only_in_promotion(self, before: State, name: PromotionName) -> Bool {
  identical(self, State { ..before, promotions: @promotions })
    and @promotions.differs_only_at(before.promotions, name)
}

// ## What staff do

pub fn State.check_draft(self, name: PromotionName, starts: Moment, ends: Moment, now: Moment) {
  if ends <= starts { fail Rejection.bad }
  if ends <= now { fail Rejection.past }
  if @promotions.has(name) { fail Rejection.exists }
  if @promotions.size() >= max_promotions { fail Rejection.full }
}

pub fn State.add_draft(edit self, name: PromotionName, starts: Moment, ends: Moment, now: Moment) {
  claim succeeds
    == (starts < ends
      and now < ends
      and not (old @promotions).has(name)
      and (old @promotions).size() < 200)
  claim if fails {
    identical(self, old self)
  } else {
    @promotions.row(name) == Promotion { starts, ends }
  }

  claim @differs_only_in_promotion(old self, name)

  @check_draft(name, starts, ends, now)
  @promotions.insert(name, Promotion { starts, ends })
}

pub fn State.put_offer(
  edit self,
  name: PromotionName,
  id: LabelId,
  price: PriceName,
  wanted: Picture,
) {
  claim succeeds == ((old @promotions).has(name) and (old @labels).row(id)?.panel == wanted.panel)
  claim if fails {
    identical(self, old self)
  } else {
    @offers.row((id, name)) == Offer { price, picture: wanted.fingerprint() }
      and @pictures.row((id, wanted.fingerprint())) == wanted
  }

  claim @differs_only_for(old self, id) and @offers.differs_only_at(old @offers, (id, name))
  claim identical(@labels, old @labels)

  (_, label) = (@promotion(name), @label(id))
  if wanted.panel != label.panel { fail Rejection.size }

  offer = Offer { price, picture: wanted.fingerprint() }
  @remove_offer(name, id)
  @offers.put((id, name), offer)
  @pictures.put((id, offer.picture), wanted)
}

pub fn State.drop_offer(edit self, name: PromotionName, id: LabelId) {
  claim fails == not (old @offers).has((id, name))
  claim if fails { identical(self, old self) } else { not @offers.has((id, name)) }
  claim @differs_only_for(old self, id) and @offers.differs_only_at(old @offers, (id, name))
  claim identical(@labels, old @labels)

  if not @offers.has((id, name)) { fail Rejection.missing }
  @remove_offer(name, id)
}

pub fn State.drop_promotion(edit self, name: PromotionName) {
  claim fails == not (old @promotions).has(name)
  claim if fails { identical(self, old self) } else { @lacks_only(old self, name) }

  if not @promotions.has(name) { fail Rejection.missing }
  @remove_promotion(name)
}

// ## What time does

// A promotion whose end has come, but hasn't been saved.
pub fn State.due_promotion(self, now: Moment) -> PromotionName? {
  due = @promotions.all().to_list().filter(((_, it)) => it.has_ended(now))
  (try due.min_by(((_, it)) => it.ends)).0
}

// Brings one promotion up to date, or returns false if they all are. Many together could be too
// large for one change.
pub fn State.advance_a_promotion(edit self, now: Moment) -> Bool {
  claim identical(@labels, old @labels)
  claim if not result {
    identical(self, old self) and every name: PromotionName {
      if @promotions.row(name) is some(it) { now < it.ends }
    }
  }

  name = @due_promotion(now) else return false
  @remove_promotion(name)
  true
}

// ## Removing

// Whether this has the labels, the promotions and the offers of `before`, less that promotion's.
spec fn State.lacks_only(self, before: State, name: PromotionName) -> Bool {
  identical(@labels, before.labels)
    and not @promotions.has(name)
    and @promotions.differs_only_at(before.promotions, name)
    and every id: LabelId, other: PromotionName {
      @offers.row((id, other)) == if other == name { none } else { before.offers.row((id, other)) }
    }
}

fn State.remove_promotion(edit self, name: PromotionName) {
  claim @lacks_only(old self, name)

  for id in @labels_in(name) { @remove_offer(name, id) }
  @promotions.remove(name)
}

// Its picture goes too, unless the label still needs that.
fn State.remove_offer(edit self, name: PromotionName, id: LabelId) {
  offer = @offers.get((id, name)) else return
  @offers.remove((id, name))
  is_needed = @labels.get(id) is some(owner) and owner.pictures().has(offer.picture)
  if not (is_needed or @has_offer_of(id, offer.picture)) { @pictures.remove((id, offer.picture)) }
}
