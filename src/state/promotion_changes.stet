// The changes that promotions make to the saved data. Staff make theirs through `calendar.change`,
// so those never find a promotion whose start or end has still to be saved.
part of state

const max_promotions = 200

// Whether nothing differs but this promotion's own row.
spec fn State.differs_only_in_promotion(self, before: State, name: PromotionName) -> Bool {
  identical(self, State { ..before, promotions: @promotions })
    and @promotions.differs_only_at(before.promotions, name)
}

// ## What staff do

pub fn State.check_draft(self, name: PromotionName, starts: Moment, ends: Moment, now: Moment) {
  if ends <= starts { fail Rejection.bad }
  if ends <= now { fail Rejection.past }
  if @promotions.has(name) { fail Rejection.exists }
  if @promotions.size() >= max_promotions { fail Rejection.full }
}

pub fn State.add_draft(edit self, name: PromotionName, starts: Moment, ends: Moment, now: Moment) {
  claim succeeds
    == (starts < ends
      and now < ends
      and not (old @promotions).has(name)
      and (old @promotions).size() < 200)
  claim if fails {
    identical(self, old self)
  } else {
    @promotions.row(name) == Promotion { starts, ends }
  }

  claim @differs_only_in_promotion(old self, name)
  claim if (old self).is_valid() { @is_valid() }

  @check_draft(name, starts, ends, now)
  @promotions.insert(name, Promotion { starts, ends })
}

pub fn State.put_offer(
  edit self,
  name: PromotionName,
  id: LabelId,
  price: PriceName,
  wanted: Picture,
) {
  claim succeeds
    == ((old @promotions).row(name)?.phase == :draft
      and (old @labels).row(id)?.panel == wanted.panel)
  claim if fails {
    identical(self, old self)
  } else {
    @offers.row((id, name)) == Offer { price, picture: wanted.fingerprint() }
      and @pictures.row((id, wanted.fingerprint())) == wanted
  }

  claim @differs_only_for(old self, id) and @offers.differs_only_at(old @offers, (id, name))
  claim identical(@labels, old @labels)
  claim if (old self).is_valid() { @is_valid() }

  (draft, label) = (@promotion(name), @label(id))
  if wanted.panel != label.panel { fail Rejection.size }
  if draft.is_launched() { fail Rejection.launched }

  offer = Offer { price, picture: wanted.fingerprint() }
  @remove_offer(name, id, stopped: none)
  @offers.put((id, name), offer)
  @pictures.put((id, offer.picture), wanted)
}

pub fn State.launch(edit self, name: PromotionName, now: Moment) {
  claim succeeds == (old self).can_launch(name, now)
  claim if (old self).is_valid() { @is_valid() }

  // **All or none.** A launch writes just one row, which every one of its offers goes by.
  claim @differs_only_in_promotion(old self, name)
  claim if fails { identical(self, old self) }
  claim if succeeds and (old @promotions).row(name) is some(before) {
    @promotions.row(name)
      == Promotion { ..before, phase: if now < before.starts { :scheduled } else { :running(now) } }
  }

  draft = @promotion(name)
  if draft.is_launched() { fail Rejection.launched }
  ids = @labels_in(name)
  if ids.is_empty() { fail Rejection.empty }

  launched = draft.launched_at(now)
  for id in ids {
    if @fault(id, launched, now) is some(fault) { fail LabelAtFault { id, fault } }
  }

  @promotions.put(name, launched)
}

// Whether it's a draft with labels, each of which has a regular price and no offer that overlaps.
spec fn State.can_launch(self, name: PromotionName, now: Moment) -> Bool {
  draft = @promotions.row(name) else return false
  has_labels = any id: LabelId { @offers.has((id, name)) }
  draft.phase is :draft and has_labels and every id: LabelId {
    if @offers.has((id, name)) { @is_free_for(id, draft.launched_at(now), now) }
  }
}

spec fn State.is_free_for(self, id: LabelId, launched: Promotion, now: Moment) -> Bool {
  @labels.row(id) is some(owner)
    and owner.schedule.price_at(now) is not none
    and every other: PromotionName {
      if @offers.has((id, other)) and @promotions.row(other) is some(it) {
        not it.overlaps(launched)
      }
    }
}

fn State.fault(self, id: LabelId, launched: Promotion, now: Moment) -> Fault? {
  claim (result is none) == @is_free_for(id, launched, now)

  if @labels.get(id)?.schedule.latest_started(now) is none { return :unpriced }
  if @bookings(id).any(it => it.promotion.overlaps(launched)) { :overlap } else { none }
}

pub fn State.move_end(edit self, name: PromotionName, ends: Moment, now: Moment) {
  claim succeeds == (old self).can_end_at(name, ends, now)
  claim if (old self).is_valid() { @is_valid() }

  // **All or none.** Like a launch, it writes just one row, and so no regular price.
  claim @differs_only_in_promotion(old self, name)
  claim if fails { identical(self, old self) }
  claim if succeeds and (old @promotions).row(name) is some(before) {
    @promotions.row(name) == Promotion { ..before, ends }
  }

  // No offer is interrupted before the new end, or outlasts it.
  claim if succeeds {
    every id: LabelId, moment: Moment {
      if moment >= ends {
        not @is_running(name, id, moment)
      } else if moment >= now and (old self).is_running(name, id, now) {
        @is_running(name, id, moment)
      }
    }
  }

  // No other promotion ever stands in the way of a draft, or of an end that's no later.
  claim if (old self).is_valid() and (old @promotions).row(name) is some(before) {
    if before.starts < ends and now < ends and (before.phase is :draft or ends <= before.ends) {
      succeeds
    }
  }

  promotion = @promotion(name)
  if ends <= promotion.starts { fail Rejection.bad }
  if ends <= now { fail Rejection.past }

  moved = Promotion { ..promotion, ends }
  if @first_overlap(name, moved) is some(id) { fail LabelAtFault { id, fault: :overlap } }
  @promotions.put(name, moved)
}

// The lowest of a promotion's labels that would have two offers at once, if it became `moved`.
// This has to work when memory is short, so it makes no list of them.
fn State.first_overlap(self, name: PromotionName, moved: Promotion) -> LabelId? {
  claim if result is some(id) {
    @would_overlap(id, name, moved)
  } else {
    every id: LabelId { not @would_overlap(id, name, moved) }
  }

  for row in @offers.all_with_key(it => it.promotion, name) {
    invariant every id: LabelId {
      if @would_overlap(id, name, moved) { _rest.rows_left().has((id, name)) }
    }

    (id, _) = row.key()
    if @bookings(id).any(it => it.name != name and it.promotion.overlaps(moved)) { return id }
  }

  none
}

// Whether that's after its start and still to come, and would give no label two offers at once.
spec fn State.can_end_at(self, name: PromotionName, ends: Moment, now: Moment) -> Bool {
  promotion = @promotions.row(name) else return false
  promotion.starts < ends and now < ends and every id: LabelId {
    not @would_overlap(id, name, Promotion { ..promotion, ends })
  }
}

spec fn State.would_overlap(self, id: LabelId, name: PromotionName, moved: Promotion) -> Bool {
  @offers.has((id, name)) and any other: PromotionName {
    other != name
      and @offers.has((id, other))
      and @promotions.row(other) is some(it)
      and it.overlaps(moved)
  }
}

pub fn State.drop_offer(edit self, name: PromotionName, id: LabelId, now: Moment) {
  claim succeeds == ((old @promotions).has(name) and (old @offers).has((id, name)))
  claim if fails { identical(self, old self) } else { not @offers.has((id, name)) }
  claim @differs_only_for(old self, id) and @offers.differs_only_at(old @offers, (id, name))
  claim identical(@labels, old @labels)
  claim if (old self).is_valid() { @is_valid() }

  if not @offers.has((id, name)) { fail Rejection.missing }
  @remove_offer(name, id, @promotion(name).stops_at(now))
}

pub fn State.drop_promotion(edit self, name: PromotionName, now: Moment) {
  claim fails == not (old @promotions).has(name)
  claim if fails { identical(self, old self) } else { @lacks_only(old self, name) }
  claim if (old self).is_valid() { @is_valid() }

  @remove_promotion(name, @promotion(name).stops_at(now))
}

// ## What time does

// A promotion whose start or end has come, but hasn't been saved. They come in the order of their
// ends, so that `resumed` is left with each label's latest.
pub fn State.due_promotion(self, now: Moment) -> (PromotionName, Promotion)? {
  due = @promotions.all()
    .to_list()
    .filter(((_, it)) => it.has_ended(now) or it.phase_at(now) != it.phase)
  due.min_by(((_, it)) => it.ends)
}

// Brings one promotion up to date, or returns false if they all are. Many together could be too
// large for one change.
pub fn State.advance_a_promotion(edit self, now: Moment) -> Bool {
  claim identical(@labels, old @labels)
  claim if (old self).is_valid() { @is_valid() }
  claim if not result {
    identical(self, old self) and every name: PromotionName {
      if @promotions.row(name) is some(it) { now < it.ends }
    }
  }

  // It never starts or ends an offer early.
  claim every name: PromotionName, id: LabelId, moment: Moment {
    if moment >= now {
      @is_running(name, id, moment) == (old self).is_running(name, id, moment)
    }
  }

  (name, due) = @due_promotion(now) else return false
  if due.has_ended(now) {
    @remove_promotion(name, due.stops_at(now))
  } else {
    @promotions.put(name, Promotion { ..due, phase: due.phase_at(now) })
  }

  true
}

// ## Removing

// Whether this has the labels, the promotions and the offers of `before`, less that promotion's.
spec fn State.lacks_only(self, before: State, name: PromotionName) -> Bool {
  identical(@labels, before.labels)
    and not @promotions.has(name)
    and @promotions.differs_only_at(before.promotions, name)
    and every id: LabelId, other: PromotionName {
      @offers.row((id, other)) == if other == name { none } else { before.offers.row((id, other)) }
    }
}

fn State.remove_promotion(edit self, name: PromotionName, stopped: Moment?) {
  claim @lacks_only(old self, name)
  claim if (old self).has_valid_pictures() { @has_valid_pictures() }

  ids = @labels_in(name)
  for done, id in ids {
    invariant every owner: LabelId, other: PromotionName {
      is_gone = other == name and ids[..done].has(owner)
      @offers.row((owner, other)) == if is_gone { none } else { (old @offers).row((owner, other)) }
    }

    @remove_offer(name, id, stopped)
  }

  @promotions.remove(name)
}

// Its picture goes too, unless the label still needs that. `stopped` is none if it never ran.
fn State.remove_offer(edit self, name: PromotionName, id: LabelId, stopped: Moment?) {
  claim not @offers.has((id, name)) and @offers.differs_only_at(old @offers, (id, name))
  claim if (old self).has_valid_pictures() { @has_valid_pictures() }

  offer = @offers.get((id, name)) else return
  @offers.remove((id, name))
  if stopped is some(moment) { @resumed.put(id, moment) }

  is_needed = @labels.get(id) is some(owner) and owner.pictures().has(offer.picture)
  if not (is_needed or @has_offer_of(id, offer.picture)) { @pictures.remove((id, offer.picture)) }
}
