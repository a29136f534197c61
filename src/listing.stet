// Tells staff what the labels show, and why one may be behind.
import ./label { Label, LabelId }
import ./picture { Fingerprint }
import ./promotion { Phase, Promotion, PromotionName }
import ./rejection { Rejection }
import ./schedule { Price, Schedule }
import ./state { State, price_is_due }
import ./timeline { LaunchedOffers }

const silent_after = 10m  // A label should have woken ten times by then.
const early_beyond = 60s  // A clock is often put back by less.

type Standing = current | stale | early | unpriced  // STALE has them in this order.
type Health = ok | silent | wrong_size | low_battery
type Stage = waiting | loaded | showing

pub data Entry { id: LabelId, label: Label, current: Price? }

fn entry(id: LabelId, take label: Label, offers: LaunchedOffers, now: Moment) -> Entry {
  claim result.id == id
    and result.label.is_stale(result.current) == (old label).is_stale_for(result.current)
  claim result.current == offers.price_at((old label).schedule, now)

  current = offers.price_at(label.schedule, now)
  Entry { id, label, current }
}

pub fn all_labels(state: State, now: Moment) -> List<Entry> {
  claim result.map(it => it.id) == state.labels.entries().map(row => row.0)
  claim every listed in result {
    state.labels.row(listed.id) is some(saved)
      and listed.label.is_stale(listed.current) == saved.is_stale_for(listed.current)
      and listed.current == state.launched_offers(listed.id).price_at(saved.schedule, now)
  }

  claim every listed in result {
    if listed.current is some(price) { state.is_due(listed.id, price.picture, now) }
  }

  // A listing holds just one copy of each label, since that's all that memory is kept free for.
  var entries = List<Entry>()
  for (id, label) in take state.labels.all().to_list() {
    entries.push(entry(id, label, state.launched_offers(id), now))
    proof price_is_due(state, id, now)
  }

  entries
}

// The labels that may show a wrong price, which STALE lists. The stale ones come first, from the
// one whose price started longest ago. The early and then the unpriced ones follow, by id.
pub fn labels_in_doubt(state: State, now: Moment) -> List<Entry> {
  // The list has every label that's stale, early or unpriced at this moment, and no others.
  claim every id: LabelId {
    result.any(listed => listed.id == id)
      == (state.labels.row(id) is some(saved)
        and match state.launched_offers(id).price_at(saved.schedule, now) {
          some(price) => saved.is_stale_for(price) or price.starts > now + 60s
          none => true
        })
  }

  // **Old prices.** A label is only left off if its own latest report was of its current price's
  // picture, and it hasn't since been told to show another.
  claim every id: LabelId {
    if state.labels.row(id) is some(saved) and not result.any(listed => listed.id == id) {
      state.launched_offers(id).price_at(saved.schedule, now) is some(price)
        and state.is_due(id, price.picture, now)
        and saved.last_waking?.report.showing == price.picture
        and (saved.told is none or saved.told?.picture == price.picture)
    }
  }

  var in_doubt = all_labels(state, now)
  in_doubt.retain(it => it.standing(now) is not :current)
  in_doubt.sort_by(it => {
    standing = it.standing(now)
    since = if standing is :stale { it.current?.starts } else { none }
    (Int(standing), since else now, it.id)
  })

  in_doubt
}

fn Entry.standing(self, now: Moment) -> Standing {
  price = @current else return :unpriced
  if @label.is_stale(price) { return :stale }
  if price.starts - now > early_beyond { :early } else { :current }
}

pub fn format(entries: [Entry], now: Moment) -> Text { reply(entries.map(it => it.line(now))) }

// Describes one label, then its regular prices but for a current one, and then its launched
// promotions.
pub fn status(state: State, id: LabelId, now: Moment) -> Text {
  describe(id, state.label(id), state.launched_offers(id), now)
}

fn describe(id: LabelId, take label: Label, offers: LaunchedOffers, now: Moment) -> Text {
  details = regular_lines(label.schedule, offers, now) + promo_lines(offers, now)
  reply([entry(id, label, offers, now).line(now)] + details)
}

// A price starts on time even if its label never wakes, so the saved schedule may be behind.
fn regular_lines(regular: Schedule, offers: LaunchedOffers, now: Moment) -> List<Text> {
  var lines = List<Text>()
  if offers.hidden_price_at(regular, now) is some(price) {
    lines.push(price_line("regular", price))
  }

  for price in regular.upcoming {
    if price.starts > now { lines.push(price_line("next", price)) }
  }

  lines
}

fn price_line(role: Str, price: Price) -> Text { "{role}={price.name} starts={price.starts}" }

fn promo_lines(offers: LaunchedOffers, now: Moment) -> List<Text> {
  offers.bookings
    .filter(it => not it.promotion.has_ended(now))
    .sorted_by(it => it.promotion.starts)
    .map(it => "promo={it.name} price={it.offer.price} {times(it.promotion)}")
}

fn reply(lines: [Text]) -> Text { (["OK {lines.size}"] + lines).join("\n") }

// A field is left out if it has no value.
fn Entry.line(self, now: Moment) -> Text {
  var line = "{@id} {@standing(now).name} {health(@label, now).name}"
  if @label.confirmed is some(price) { line.add(" shows={price.name}") }
  if @label.told is some(price) { line.add(" told={price.name}") }
  if @current is some(price) { line.add(" wants={price.name} since={price.starts}") }
  if @label.last_waking is some(last) { line.add(" heard={last.at}") }
  line
}

fn health(label: Label, now: Moment) -> Health {
  last = label.last_waking else return :silent
  if now - last.at >= silent_after { return :silent }
  if label.has_wrong_panel() { return :wrong_size }
  if last.report.is_battery_low() { :low_battery } else { :ok }
}

// ## Promotions

pub fn promotions(state: State, now: Moment) -> Text {
  var found = state.promotions.all().to_list()
  found.retain(((_, it)) => not it.has_ended(now))
  found.sort_by(((name, it)) => (it.starts, name[..]))
  reply(found.map(((name, it)) => {
    "{name} {phase_name(it.phase_at(now))} labels={state.label_count(name)} {times(it)}"
  }))
}

table phase_name(phase: Phase) -> Str {
  :draft      => "draft"
  :scheduled  => "scheduled"
  :running(_) => "running"
}

fn times(promotion: Promotion) -> Text { "starts={promotion.starts} ends={promotion.ends}" }

// Says how far each of a promotion's labels has got with its offer.
pub fn readiness(state: State, name: PromotionName, now: Moment) -> Text {
  if state.promotion(name).has_ended(now) { fail Rejection.missing }
  reply(state.labels_in(name).map(id => {
    label = state.labels.get(id) else panic("a label's offers are removed with it")
    offer = state.offers.get((id, name)) else panic("it's in the promotion")
    "{id} {offer.price} {stage(state, id, label, offer.picture).name} {health(label, now).name}"
  }))
}

fn stage(state: State, id: LabelId, label: Label, offered: Fingerprint) -> Stage {
  spec latest = label.last_waking?.report
  claim (result is :showing)
    == (latest?.panel == label.panel
      and latest?.showing == offered
      and (label.told is none or label.told?.picture == offered))
  claim if result is not :showing
      and latest is some(report)
      and report.panel == label.panel
      and label.was_sent_no_pieces {
    needed = state.transfer_to(offered, id, label, report)
    (result is :loaded)
      == (report.transfer == needed.id and 96 * Int(report.first_missing) >= needed.body.size)
  } else {
    result is not :loaded
  }

  report = label.last_waking?.report else return :waiting
  if label.has_wrong_panel() { return :waiting }

  was_told_another = label.told is some(told) and told.picture != offered
  if report.showing == offered and not was_told_another { return :showing }

  // A label that has a whole transfer is only sent pieces of another, which displace it.
  is_loaded =
    label.was_sent_no_pieces and state.transfer_to(offered, id, label, report).is_whole_in(report)
  if is_loaded { :loaded } else { :waiting }
}

// ## Keys are secret

// A label's line, in any listing, is the same whatever its key is.
pub proof fn line_hides_the_key(
  id: LabelId,
  one: Label,
  other: Label,
  offers: LaunchedOffers,
  now: Moment,
) {
  require one.differs_only_in_key(other)

  claim entry(id, one, offers, now).line(now) == entry(id, other, offers, now).line(now)
}

// So is the reply to STATUS, or its refusal.
pub proof fn status_hides_the_key(one: State, other: State, id: LabelId, now: Moment) {
  require match (one.labels.row(id), other.labels.row(id)) {
    (some(first), some(second)) => first.differs_only_in_key(second)
    (first, second) => first is none and second is none
  }

  require one.launched_offers(id) == other.launched_offers(id)

  claim status_outcome(one, id, now) == status_outcome(other, id, now)
}

type Outcome = replied(Text) | refused(Rejection)

fn status_outcome(state: State, id: LabelId, now: Moment) -> Outcome {
  :replied(status(state, id, now) catch reason { return :refused(reason) })
}
