// The saved data, and the changes that can be made to it.
part promoting, proofs/state

import server/saved_state
import server/store
import ./ghosting { Conditions, QuietHours }
import ./label { Label, LabelId, RadioKey }
import ./orders { Order, Update }
import ./picture { Fingerprint, Panel, Picture }
import ./promotion { Booking, Offer, Promotion, PromotionName }
import ./rejection { Fault, LabelAtFault, Rejection }
import ./report { Report }
import ./schedule { Price, PriceName, Schedule }
import ./timeline { Offers, Timeline }
import ./transfer { Transfer }

const max_labels = 50_000

pub type State {
  pub readonly labels: store.Table<LabelId, Label> = store.Table(max_rows: max_labels),
  // These are apart from the labels, whose rows are saved again at every waking.
  pictures: store.Table<(LabelId, Fingerprint), Picture> = store.Table(),
  // Each label's count of wakings under a key that it no longer has, by that key's fingerprint.
  // Without it, an old WAKE would be believed once the label had that key again.
  counts: store.Table<(LabelId, Fingerprint), u32> = store.Table(),
  pub readonly promotions: store.Table<PromotionName, Promotion> = store.Table(),
  // These are apart from the labels too, so a promotion never writes a regular price's row.
  pub readonly offers: store.Table<(LabelId, PromotionName), Offer, store.InMemory, OfferIndexes> =
    store.Table(),
  // When each label last went back to its regular price, after an offer that's now gone.
  resumed: store.Table<LabelId, Moment> = store.Table(),
}

pub State is store.Tables

pub State is saved_state.Stored {
  fn rules(before: State, after: State, edit tx: saved_state.Tx) {
    has_pictures = after.labels.all_changes(before.labels, (id, _, row) => {
      (row?.pictures() else []).all(needed => after.pictures.has((id, needed)))
    })

    offers_have_pictures = after.offers.all_changes(before.offers, (key, _, row) => {
      if row is some(offer) { after.pictures.has((key.0, offer.picture)) } else { true }
    })

    tx.guard_rule(
      "every picture that a label needs is saved",
      has_pictures and offers_have_pictures,
    )
    if not tx.skips_proof {
      proved require if before.is_valid() { after.is_valid() }

      // **Old WAKEs.** No change of any kind lowers a count, under any key that a label has had.
      proved require every id: LabelId, key: Fingerprint {
        after.last_answered(id, key) >= before.last_answered(id, key)
      }
    }
  }
}

spec fn State.is_valid(self) -> Bool {
  @has_valid_pictures() and @has_valid_offers() and @has_no_overlaps()
}

// The saved pictures are just those that the labels and their offers need. Each is the size of its
// label's screen, and is under its own fingerprint.
spec fn State.has_valid_pictures(self) -> Bool {
  every id: LabelId, name: Fingerprint {
    match @pictures.row((id, name)) {
      some(saved) => @labels.row(id) is some(owner)
        and @needs(id, name)
        and saved.panel == owner.panel
        and saved.fingerprint() == name
      none => not @needs(id, name)
    }
  }
}

spec fn State.needs(self, id: LabelId, name: Fingerprint) -> Bool {
  @labels.row(id) is some(owner) and (owner.needs(name) or @is_offered(id, name))
}

// The number of the last waking that was answered for this id, under the key with this fingerprint.
spec fn State.last_answered(self, id: LabelId, key: Fingerprint) -> u32 {
  if @labels.row(id) is some(owner) and picture.fingerprint_of(owner.key) == key {
    owner.count()
  } else {
    @counts.row((id, key)) else 0
  }
}

pub proof fn new_state_is_valid() { claim State {}.is_valid() }

pub const database = saved_state.Database<State>.new()

pub fn State.new() -> State { State {} }

pub fn State.label(self, id: LabelId) -> Label { @labels.get(id) else fail Rejection.missing }

// Whether every label but this one has the row, the offers and the pictures that it had. The only
// saved count that may differ is the one for the key that this label had.
spec fn State.differs_only_for(self, before: State, id: LabelId) -> Bool {
  keeps_offers = identical(@promotions, before.promotions)
    and @resumed.differs_only_at(before.resumed, id)
    and every other: LabelId, name: PromotionName {
      other == id or @offers.row((other, name)) == before.offers.row((other, name))
    }

  keeps_offers
    and @labels.differs_only_at(before.labels, id)
    and every other: LabelId, name: Fingerprint {
      is_its_key = other == id
        and before.labels.row(id) is some(owner)
        and name == picture.fingerprint_of(owner.key)
      (other == id or @pictures.row((other, name)) == before.pictures.row((other, name)))
        and (is_its_key or @counts.row((other, name)) == before.counts.row((other, name)))
    }
}

// ## What staff do

pub fn State.add_label(edit self, id: LabelId, panel: Panel, key: RadioKey) {
  claim fails == ((old @labels).has(id) or (old @labels).size() >= 50_000)
  spec earlier_count = (old @counts).row((id, picture.fingerprint_of(key))) else 0
  claim if fails {
    identical(self, old self)
  } else {
    @labels.row(id) == Label(panel, key, earlier_count)
  }

  claim @differs_only_for(old self, id)

  if @labels.has(id) { fail Rejection.exists }
  if @labels.size() >= max_labels { fail Rejection.full }
  @labels.insert(id, Label(panel, key, @counts.get((id, picture.fingerprint_of(key))) else 0))
}

pub fn State.remove_label(edit self, id: LabelId) {
  claim fails == not (old @labels).has(id)
  claim not @labels.has(id)
  claim if succeeds {
    every name: PromotionName { not @offers.has((id, name)) }
  }

  claim if succeeds {
    every name: Fingerprint { not @pictures.has((id, name)) }
  }

  claim @differs_only_for(old self, id)

  label = @label(id)
  for key in @offers.all().under(id).keys() { @offers.remove(key) }
  for key in @pictures.all().under(id).keys() { @pictures.remove(key) }
  @counts.put((id, picture.fingerprint_of(label.key)), label.count())
  @resumed.remove(id)
  @labels.remove(id)
}

// **Old WAKEs.** Removing a label and adding it again doesn't change which reports are new.
pub fn keeps_its_count(
  edit state: State,
  id: LabelId,
  panel: Panel,
  report: Report,
) -> ProofOnly<Bool> fails nothing {
  claim result

  before = state.labels.get(id) else return proof_only(true)
  state.remove_label(id) catch _ { return proof_only(false) }
  state.add_label(id, panel, before.key) catch _ { return proof_only(true) }
  proof_only(state.labels.row(id)?.is_news(report) == before.is_news(report))
}

// The label is as good as new to the radio, and has all of its prices and offers.
pub fn State.change_key(edit self, id: LabelId, key: RadioKey) {
  spec known = (old @labels).row(id)
  claim fails == (known is none)
  claim if fails or known?.key == key { identical(self, old self) }
  claim if (old self).is_valid() { @is_valid() }

  // **Nothing is lost.** The label keeps its size, its regular prices, its offers and its `since`.
  claim @differs_only_for(old self, id)
    and identical(@offers, old @offers)
    and identical(@resumed, old @resumed)
  claim if known is some(before) {
    @labels.row(id) is some(after)
      and after.key == key
      and after.panel == before.panel
      and after.schedule == before.schedule
  }

  // What it reported and was told under another key is forgotten.
  claim if known?.key != key and @labels.row(id) is some(after) {
    after.last_waking is none and after.confirmed is none and after.told is none
  }

  // **Old WAKEs.** Each key's count stays where it was, so a new key's starts again.
  claim every owner: LabelId, name: Fingerprint {
    @last_answered(owner, name) == (old self).last_answered(owner, name)
  }

  before = @label(id)
  if before.key == key { return }

  @counts.put((id, picture.fingerprint_of(before.key)), before.count())
  var label = Label(before.panel, key, @counts.get((id, picture.fingerprint_of(key))) else 0)
  label.schedule = before.schedule
  @save(id, label)
}

// If `starts` is none, the price starts now.
pub fn State.set_price(
  edit self,
  id: LabelId,
  name: PriceName,
  wanted: Picture,
  starts: Moment?,
  now: Moment,
) {
  claim succeeds
    == ((old @labels).row(id) is some(before)
      and wanted.panel == before.panel
      and if starts is some(later) { later > now and not before.schedule.is_full_for(later, now) })

  claim if fails { identical(self, old self) }
  claim @differs_only_for(old self, id) and identical(@offers, old @offers)

  // The label gets this price and this picture, and keeps its other prices.
  spec added = Price { name, picture: wanted.fingerprint(), starts: starts else now }
  claim if succeeds and (old @labels).row(id) is some(before) {
    @labels.row(id) is some(after)
      and after.differs_only_in_schedule(before)
      and @pictures.row((id, added.picture)) == wanted
      and if starts is none {
        after.schedule.current == added
          and after.schedule.upcoming == before.schedule.prices_after(now)
      } else {
        after.schedule.adds_to(before.schedule, added, now)
      }
  }

  var label = @label(id)
  if wanted.panel != label.panel { fail Rejection.size }

  fingerprint = wanted.fingerprint()
  match starts {
    some(later) =>
      label.schedule.set_later(Price { name, picture: fingerprint, starts: later }, now)
    none => {
      label.schedule.set_now(name, fingerprint, now)
      @resumed.remove(id)  // That came before this price, even if the clock has been set back.
    }
  }

  @pictures.put((id, fingerprint), wanted)
  @save(id, label)
}

pub fn State.cancel_upcoming(edit self, id: LabelId, now: Moment) {
  claim fails == not (old @labels).has(id)
  claim if fails { identical(self, old self) }
  claim @differs_only_for(old self, id) and identical(@offers, old @offers)
  claim if (old @labels).row(id) is some(before) {
    @labels.row(id) is some(after)
      and after.differs_only_in_schedule(before)
      and after.schedule.current == before.schedule.price_at(now)
      and after.schedule.upcoming.is_empty()
  }

  var label = @label(id)
  label.schedule.cancel_upcoming(now)
  @save(id, label)
}

// ## What labels do

pub fn State.key_of(self, id: LabelId) -> RadioKey? { @labels.get(id)?.key }

// Records a waking, and returns what to tell the label, or none if the report has to be ignored.
pub fn State.answer(
  edit self,
  id: LabelId,
  report: Report,
  now: Moment,
  quiet_hours: QuietHours,
) -> Order? {
  // Just the new reports of known labels are answered. Each is recorded, along with its order.
  spec known = (old @labels).row(id)
  spec prices = (old self).timeline(id, known?.schedule else Schedule(), now)
  claim (result is not none) == (known is some(before) and before.is_news(report))
  claim if result is none { identical(self, old self) }
  claim if (old self).is_valid() { @is_valid() }
  claim @differs_only_for(old self, id) and identical(@offers, old @offers)
  claim if result is some(order) and known is some(before) {
    @labels.row(id) is some(after)
      and after.has_heard(before, report, prices.current, now)
      and after.told == if order is :show(..) { prices.current } else { none }
      and after.was_sent_no_pieces == (order is not :receive(..))
  }

  // **Old WAKEs.** An answer raises the count to the WAKE's number, so it's never answered again.
  claim if result is not none and known is some(before) {
    key = picture.fingerprint_of(before.key)
    (old self).last_answered(id, key) < report.waking and @last_answered(id, key) == report.waking
  }

  // **A safe time.** A label is only told to show its current price, on a good battery.
  claim if result is some(:show(_, _, shown, _)) {
    prices.current?.picture == shown and report.millivolts >= 2400
  }

  // **No offer out of its time.** That's a running offer, or the regular price if it has none.
  claim if result is some(:show(_, _, shown, _)) { (old self).is_due(id, shown, now) }

  // **Whole and unmixed.** Pieces and SHOWs belong to the cheapest transfer that turns the picture
  // which the label reported into the one that it needs next.
  claim if (old self).is_valid() and result is some(order) and known is some(before) {
    if before.price_to_send(report, prices) is some(price) and report.millivolts >= 2400 {
      reported = if before.recognizes(report, prices.current) {
        (old @pictures).row((id, report.showing))
      } else {
        none
      }

      has_started = prices.current?.picture == price.picture
      (old @pictures).row((id, price.picture)) is some(wanted)
        and order.carries(transfer.cheapest(reported, wanted, report), report, has_started)
        and transfer.cheapest(reported, wanted, report).delivers(reported, wanted)
        and transfer.cheapest(reported, wanted, report).is_cheapest(reported, wanted, report)
    } else {
      order is :clean | :sleep(_)
    }
  }

  // **No label is left behind.** One with an old price gets at least a piece, or is told to show.
  claim if (old self).is_valid() and result is some(order) and known is some(before) {
    is_behind = prices.current is some(price) and price.picture != report.showing
    if is_behind and report.panel == before.panel and report.millivolts >= 2400 {
      order is :show(..) or (order is :receive(_, pieces) and not pieces.is_empty())
    }
  }

  // A label that reports its current price's picture is no longer stale.
  claim if result is not none and known is some(before) and report.panel == before.panel {
    if prices.current?.picture == report.showing {
      @labels.row(id)?.is_stale_for(prices.current) == false
    }
  }

  // The ghosting rules go by the label's own count, and by the time of this waking.
  claim if result is some(:show(_, _, _, refresh)) and known is some(before) {
    limit = if quiet_hours.has(now) { 2 } else { 8 }
    (refresh is :quick) == (report.ghosts < limit and before.recognizes(report, prices.current))
  }

  claim if result is some(order) and known is some(before) {
    is_due = quiet_hours.has(now)
      and report.ghosts >= 3
      and before.recognizes(report, prices.current)
      and report.millivolts >= 2400
    match before.price_to_send(report, prices) {
      none => (order is :clean) == is_due
      some(price) => order is :receive(..) | :show(..)
        or (order is :clean) == (is_due and price.starts - now >= 60s)
    }
  }

  // A label that has collected a price wakes within a second of its start.
  claim if result is some(:sleep(seconds)) and known is some(before) and report.millivolts >= 2400 {
    if before.price_to_send(report, prices) is some(price) {
      1s * (seconds - 1) < price.starts - now
    }
  }

  var label = try @labels.get(id)
  ahead = @timeline(id, label.schedule, now)
  prove if @is_valid() and ahead.current is some(price) { @pictures.has((id, price.picture)) }
  if not label.hear(report, ahead.current, now) { return none }

  screen = Conditions {
    ghosts: report.ghosts,
    is_confirmed: label.confirmed is not none,
    is_quiet_hour: quiet_hours.has(now),
  }

  order = orders.choose(report, @next_update(id, label, ahead, report, now), screen)
  if order is :show(..) { label.note_told_to_show(ahead.current) }
  if order is :receive(..) { label.note_sent_pieces() }
  prove every name: Fingerprint {
    if @is_valid() and label.needs(name) { @pictures.has((id, name)) }
  }

  @save(id, label)
  order
}

// A transfer is planned afresh at each waking, so there's no old plan to cancel when a price
// changes.
fn State.next_update(
  self,
  id: LabelId,
  label: Label,
  prices: Timeline,
  report: Report,
  now: Moment,
) -> Update? {
  claim (result is none) == (label.next_price(prices) is none)
  claim if result is some(update) and label.next_price(prices) is some((price, starts)) {
    confirmed = if label.confirmed is some(shown) {
      @pictures.row((id, shown.picture))
    } else {
      none
    }

    @pictures.row((id, price.picture)) is some(wanted)
      and update.picture == price.picture
      and update.transfer == transfer.cheapest(confirmed, wanted, report)
      and update.starts_in == starts.map(later => later - now)
  }

  (price, starts) = try label.next_price(prices)
  Update {
    picture: price.picture,
    transfer: @transfer_to(price.picture, id, label, report),
    starts_in: starts.map(later => later - now),
  }
}

// ## Pictures

// The transfer that takes a label from the picture that it has confirmed to the wanted one.
pub fn State.transfer_to(
  self,
  wanted: Fingerprint,
  id: LabelId,
  label: Label,
  report: Report,
) -> Transfer {
  confirmed = label.confirmed.map(shown => @picture_of(id, shown.picture))
  transfer.cheapest(confirmed, @picture_of(id, wanted), report)
}

fn State.picture_of(self, id: LabelId, name: Fingerprint) -> Picture {
  @pictures.get((id, name)) else panic("State.rules keeps every picture that's needed")
}

// Saves a label, and drops the pictures that it no longer needs.
fn State.save(edit self, id: LabelId, take label: Label) {
  claim @labels.row(id) == old label and @differs_only_for(old self, id)
  claim every name: Fingerprint {
    @pictures.row((id, name))
      == if (old label).needs(name) or (old self).is_offered(id, name) {
        (old @pictures).row((id, name))
      } else {
        none
      }
  }

  needed = label.pictures()
  keys = @pictures.all().under(id).keys()
  for done, key in keys {
    invariant every owner: LabelId, name: Fingerprint {
      is_gone = keys[..done].has((owner, name))
        and not needed.has(name)
        and not (old self).is_offered(id, name)
      @pictures.row((owner, name))
        == if is_gone { none } else { (old @pictures).row((owner, name)) }
    }

    if not (needed.has(key.1) or @has_offer_of(id, key.1)) { @pictures.remove(key) }
  }

  @labels.put(id, label)
}
