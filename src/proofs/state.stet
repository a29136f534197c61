part of state

// The price that the code works out for a label is that of its running offer, or else its regular
// one.
pub proof fn price_is_due(state: State, id: LabelId, moment: Moment) {
  claim if state.labels.row(id) is some(owner)
      and state.launched_offers(id).price_at(owner.schedule, moment) is some(price) {
    state.is_due(id, price.picture, moment)
  }
}
