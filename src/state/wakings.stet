// Answers a label that has woken.
part of state

pub fn State.key_of(self, id: LabelId) -> RadioKey? { @labels.get(id)?.key }

// Records a waking, and returns what to tell the label, or none if the report has to be ignored.
pub fn State.answer(
  edit self,
  id: LabelId,
  report: Report,
  now: Moment,
  quiet_hours: QuietHours,
) -> Order? {
  // Just the new reports of known labels are answered.
  spec known = (old @labels).row(id)
  claim (result is not none) == (known is some(before) and before.is_news(report))
  claim if result is none { identical(self, old self) }
  claim if (old self).is_valid() { @is_valid() }
  claim @differs_only_for(old self, id) and identical(@offers, old @offers)

  // Each answer keeps all the rules in waking_rules.stet.
  claim if result is some(order) and known is some(label) {
    prices = (old self).timeline(id, label.schedule, now)
    it = Exchange { state: old self, id, label, prices, report, order, now }
    it.is_recorded_in(self)
      and it.raises_the_count_in(self)
      and it.confirms_its_price_in(self)
      and it.shows_at_a_safe_time()
      and it.limits_ghosting(quiet_hours.has(now))
      and it.cleans_when_due(quiet_hours.has(now))
      and it.wakes_on_time()
      and if (old self).is_valid() { it.carries_the_cheapest_transfer() and it.makes_progress() }
  }

  var label = try @labels.get(id)
  ahead = @timeline(id, label.schedule, now)
  prove if @is_valid() and ahead.current is some(price) { @pictures.has((id, price.picture)) }
  if not label.hear(report, ahead.current, now) { return none }

  screen = Conditions {
    ghosts: report.ghosts,
    is_confirmed: label.confirmed is not none,
    is_quiet_hour: quiet_hours.has(now),
  }

  order = orders.choose(report, @next_update(id, label, ahead, report, now), screen)
  if order is :show(..) { label.note_told_to_show(ahead.current) }
  if order is :receive(..) { label.note_sent_pieces() }
  prove every name: Fingerprint {
    if @is_valid() and label.needs(name) { @pictures.has((id, name)) }
  }

  @save_label(id, label)
  order
}

// A transfer is planned afresh at each waking, so there's no old plan to cancel when a price
// changes.
fn State.next_update(
  self,
  id: LabelId,
  label: Label,
  prices: Timeline,
  report: Report,
  now: Moment,
) -> Update? {
  claim (result is none) == (label.next_price(prices) is none)
  claim if result is some(update) and label.next_price(prices) is some((price, starts)) {
    confirmed = if label.confirmed is some(shown) {
      @pictures.row((id, shown.picture))
    } else {
      none
    }

    @pictures.row((id, price.picture)) is some(wanted)
      and update.picture == price.picture
      and update.transfer == transfer.cheapest(confirmed, wanted, report)
      and update.starts_in == starts.map(later => later - now)
  }

  (price, starts) = try label.next_price(prices)
  Update {
    picture: price.picture,
    transfer: @transfer_to(price.picture, id, label, report),
    starts_in: starts.map(later => later - now),
  }
}
