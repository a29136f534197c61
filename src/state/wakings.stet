// Answers a label that has woken.
part of state

pub fn State.key_of(self, id: LabelId) -> RadioKey? { @labels.get(id)?.key }

// Records a waking, and returns what to tell the label, or none if the report has to be ignored.
pub fn State.answer(
  edit self,
  id: LabelId,
  report: Report,
  now: Moment,
  quiet_hours: QuietHours,
) -> Order? {
  // Just the new reports of known labels are answered. Each is recorded, along with its order.
  spec known = (old @labels).row(id)
  spec prices = (old self).timeline(id, known?.schedule else Schedule(), now)
  claim (result is not none) == (known is some(before) and before.is_news(report))
  claim if result is none { identical(self, old self) }
  claim if (old self).is_valid() { @is_valid() }
  claim @differs_only_for(old self, id) and identical(@offers, old @offers)
  claim if result is some(order) and known is some(before) {
    @labels.row(id) is some(after)
      and after.has_heard(before, report, prices.current, now)
      and after.told == if order is :show(..) { prices.current } else { none }
      and after.was_sent_no_pieces == (order is not :receive(..))
  }

  // **Old WAKEs.** An answer raises the count to the WAKE's number, so it's never answered again.
  claim if result is not none and known is some(before) {
    key = picture.fingerprint_of(before.key)
    (old self).last_answered(id, key) < report.waking and @last_answered(id, key) == report.waking
  }

  // **A safe time.** A label is only told to show its current price, on a good battery.
  claim if result is some(:show(_, _, shown, _)) {
    prices.current?.picture == shown and report.millivolts >= 2400
  }

  // **No offer out of its time.** That's a running offer, or the regular price if it has none.
  claim if result is some(:show(_, _, shown, _)) { (old self).is_due(id, shown, now) }

  // **Whole and unmixed.** Pieces and SHOWs belong to the cheapest transfer that turns the picture
  // which the label reported into the one that it needs next.
  claim if (old self).is_valid() and result is some(order) and known is some(before) {
    if before.price_to_send(report, prices) is some(price) and report.millivolts >= 2400 {
      reported = if before.recognizes(report, prices.current) {
        (old @pictures).row((id, report.showing))
      } else {
        none
      }

      has_started = prices.current?.picture == price.picture
      (old @pictures).row((id, price.picture)) is some(wanted)
        and order.carries(transfer.cheapest(reported, wanted, report), report, has_started)
        and transfer.cheapest(reported, wanted, report).delivers(reported, wanted)
        and transfer.cheapest(reported, wanted, report).is_cheapest(reported, wanted, report)
    } else {
      order is :clean | :sleep(_)
    }
  }

  // **No label is left behind.** One with an old price gets at least a piece, or is told to show.
  claim if (old self).is_valid() and result is some(order) and known is some(before) {
    is_behind = prices.current is some(price) and price.picture != report.showing
    if is_behind and report.panel == before.panel and report.millivolts >= 2400 {
      order is :show(..) or (order is :receive(_, pieces) and not pieces.is_empty())
    }
  }

  // A label that reports its current price's picture is no longer stale.
  claim if result is not none and known is some(before) and report.panel == before.panel {
    if prices.current?.picture == report.showing {
      @labels.row(id)?.is_stale_for(prices.current) == false
    }
  }

  // The ghosting rules go by the label's own count, and by the time of this waking.
  claim if result is some(:show(_, _, _, refresh)) and known is some(before) {
    limit = if quiet_hours.has(now) { 2 } else { 8 }
    (refresh is :quick) == (report.ghosts < limit and before.recognizes(report, prices.current))
  }

  claim if result is some(order) and known is some(before) {
    is_due = quiet_hours.has(now)
      and report.ghosts >= 3
      and before.recognizes(report, prices.current)
      and report.millivolts >= 2400
    match before.price_to_send(report, prices) {
      none => (order is :clean) == is_due
      some(price) => order is :receive(..) | :show(..)
        or (order is :clean) == (is_due and price.starts - now >= 60s)
    }
  }

  // A label that has collected a price wakes within a second of its start.
  claim if result is some(:sleep(seconds)) and known is some(before) and report.millivolts >= 2400 {
    if before.price_to_send(report, prices) is some(price) {
      1s * (seconds - 1) < price.starts - now
    }
  }

  var label = try @labels.get(id)
  ahead = @timeline(id, label.schedule, now)
  prove if @is_valid() and ahead.current is some(price) { @pictures.has((id, price.picture)) }
  if not label.hear(report, ahead.current, now) { return none }

  screen = Conditions {
    ghosts: report.ghosts,
    is_confirmed: label.confirmed is not none,
    is_quiet_hour: quiet_hours.has(now),
  }

  order = orders.choose(report, @next_update(id, label, ahead, report, now), screen)
  if order is :show(..) { label.note_told_to_show(ahead.current) }
  if order is :receive(..) { label.note_sent_pieces() }
  prove every name: Fingerprint {
    if @is_valid() and label.needs(name) { @pictures.has((id, name)) }
  }

  @save_label(id, label)
  order
}

// A transfer is planned afresh at each waking, so there's no old plan to cancel when a price
// changes.
fn State.next_update(
  self,
  id: LabelId,
  label: Label,
  prices: Timeline,
  report: Report,
  now: Moment,
) -> Update? {
  claim (result is none) == (label.next_price(prices) is none)
  claim if result is some(update) and label.next_price(prices) is some((price, starts)) {
    confirmed = if label.confirmed is some(shown) {
      @pictures.row((id, shown.picture))
    } else {
      none
    }

    @pictures.row((id, price.picture)) is some(wanted)
      and update.picture == price.picture
      and update.transfer == transfer.cheapest(confirmed, wanted, report)
      and update.starts_in == starts.map(later => later - now)
  }

  (price, starts) = try label.next_price(prices)
  Update {
    picture: price.picture,
    transfer: @transfer_to(price.picture, id, label, report),
    starts_in: starts.map(later => later - now),
  }
}
