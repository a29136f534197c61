// The changes that promotions make to the saved data. Staff make theirs through `calendar.change`,
// so those never find a promotion that has ended.
part of state

const max_promotions = 200

pub fn State.promotion(self, name: PromotionName) -> Promotion {
  @promotions.get(name) else fail Rejection.missing
}

// Whether nothing differs but this promotion's own row.
spec fn State.differs_only_in_promotion(self, before: State, name: PromotionName) -> Bool {
  identical(self, State { ..before, promotions: @promotions })
    and @promotions.differs_only_at(before.promotions, name)
}

// ## What staff do

pub fn State.check_draft(self, name: PromotionName, starts: Moment, ends: Moment, now: Moment) {
  if ends <= starts { fail Rejection.bad }
  if ends <= now { fail Rejection.past }
  if @promotions.has(name) { fail Rejection.exists }
  if @promotions.size() >= max_promotions { fail Rejection.full }
}

pub fn State.add_draft(edit self, name: PromotionName, starts: Moment, ends: Moment, now: Moment) {
  claim succeeds
    == (starts < ends
      and now < ends
      and not (old @promotions).has(name)
      and (old @promotions).size() < 200)
  claim if fails {
    identical(self, old self)
  } else {
    @promotions.row(name) == Promotion { starts, ends }
  }

  claim @differs_only_in_promotion(old self, name)

  @check_draft(name, starts, ends, now)
  @promotions.insert(name, Promotion { starts, ends })
}

pub fn State.drop_promotion(edit self, name: PromotionName) {
  claim fails == not (old @promotions).has(name)
  claim not @promotions.has(name) and @promotions.differs_only_at(old @promotions, name)

  if not @promotions.has(name) { fail Rejection.missing }
  @promotions.remove(name)
}

// ## What time does

// A promotion whose end has come, but hasn't been saved.
pub fn State.due_promotion(self, now: Moment) -> PromotionName? {
  due = @promotions.all().to_list().filter(((_, it)) => it.has_ended(now))
  (try due.min_by(((_, it)) => it.ends)).0
}

// Brings one promotion up to date, or returns false if they all are. Many together could be too
// large for one change.
pub fn State.advance_a_promotion(edit self, now: Moment) -> Bool {
  claim if not result {
    identical(self, old self) and every name: PromotionName {
      if @promotions.row(name) is some(it) { now < it.ends }
    }
  }

  name = @due_promotion(now) else return false
  @promotions.remove(name)
  true
}
