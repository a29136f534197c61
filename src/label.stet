// What the server knows about one label.
import server/store
import ./picture { Fingerprint, Panel }
import ./report { Report }
import ./schedule { Price, Schedule }
import ./timeline { Timeline }

pub type LabelId = u32

// The secret that a label shares with the server.
pub type RadioKey = List<u8> where it.size == 16

pub data Waking { at: Moment, report: Report }

pub type Label {
  pub readonly panel: Panel,
  pub readonly key: RadioKey,
  pub schedule: Schedule = Schedule(),
  pub readonly last_waking: Waking? = none,
  // What it showed at that waking, or none if the server doesn't know that picture.
  pub readonly confirmed: Price? = none,
  // What it was then told to show. Only its next waking says whether it did.
  pub readonly told: Price? = none,
  // The number of the last waking that was heard under this key, when it had it before.
  pub readonly earlier_count: u32 = 0,
  // Whether it has been sent no pieces since that waking. Older data doesn't say.
  pub readonly was_sent_no_pieces: Bool = false,
}
  // Only the label's own latest word confirms a picture.
  claim if @confirmed is some(price) { @last_waking?.report.showing == price.picture }

pub Label is store.Row

pub fn Label.new(panel: Panel, key: RadioKey, earlier_count: u32) -> Label {
  Label { panel, key, earlier_count }
}

// The number of the last waking that was answered under its key.
pub spec fn Label.last_answered(self) -> u32 { @last_waking?.report.waking else @earlier_count }

pub spec fn Label.is_news(self, report: Report) -> Bool { report.waking > @last_answered() }

pub fn Label.count(self) -> u32 { @last_waking?.report.waking else @earlier_count }

// Whether the report is late or repeated, so that it may no longer be true.
pub fn Label.is_outdated(self, report: Report) -> Bool {
  claim result == not @is_news(report)

  report.waking <= @count()
}

pub spec fn Label.differs_only_in_schedule(self, before: Label) -> Bool {
  self == Label { ..before, schedule: @schedule }
}

pub spec fn Label.differs_only_in_key(self, other: Label) -> Bool {
  self == Label { ..other, key: @key }
}

pub spec fn Label.needs(self, name: Fingerprint) -> Bool {
  @schedule.current?.picture == name
    or @told?.picture == name
    or @confirmed?.picture == name
    or @schedule.upcoming.any(price => price.picture == name)
}

// The pictures that have to be kept for this label.
pub fn Label.pictures(self) -> List<Fingerprint> {
  claim every name: Fingerprint { result.has(name) == @needs(name) }

  (@recognized_prices(@schedule.current) + @schedule.upcoming).map(price => price.picture)
}

// The newest comes first, since two prices may have the same picture.
fn Label.recognized_prices(self, current: Price?) -> List<Price> {
  [current, @told, @confirmed].filter_map(price => price)
}

// Whether the server can tell what's on the screen. That's the current price's picture, the one
// that the label last confirmed, or the one that it was then told to show.
pub spec fn Label.recognizes(self, report: Report, current: Price?) -> Bool {
  report.panel == @panel
    and (current?.picture == report.showing
      or @confirmed?.picture == report.showing
      or @told?.picture == report.showing)
}

// Whether this is `before`, with that waking recorded and its regular prices brought up to date.
pub spec fn Label.has_heard(
  self,
  before: Label,
  report: Report,
  current: Price?,
  now: Moment,
) -> Bool {
  @panel == before.panel
    and @key == before.key
    and @last_waking == Waking { at: now, report }
    and (@confirmed is not none) == before.recognizes(report, current)
    and @schedule.current == before.schedule.price_at(now)
    and @schedule.upcoming == before.schedule.prices_after(now)
}

// Records a waking. Returns false if the report is outdated.
pub fn Label.hear(edit self, report: Report, current: Price?, now: Moment) -> Bool {
  claim result == (old self).is_news(report)
  claim if result {
    @has_heard(old self, report, current, now) and @told is none and @was_sent_no_pieces
  } else {
    identical(self, old self)
  }

  if @is_outdated(report) { return false }
  @schedule.advance(now)
  @confirmed = @recognized_prices(current)
    .first_where(price => price.picture == report.showing and report.panel == @panel)
  @told = none
  @was_sent_no_pieces = true
  @last_waking = Waking { at: now, report }
  true
}

// The price that a label needs next, if it wakes with this report.
pub spec fn Label.price_to_send(self, report: Report, prices: Timeline) -> Price? {
  if report.panel != @panel { return none }
  if prices.current is some(current) and current.picture != report.showing { return current }

  is_known = @recognizes(report, prices.current)
  prices.upcoming.first_where(price => price.picture != report.showing or not is_known)
}

// Returns the first price whose picture the label doesn't show, and when it starts if it hasn't
// yet.
pub fn Label.next_price(self, prices: Timeline) -> (Price, Moment?)? {
  spec fits = @last_waking is none or @last_waking?.report.panel == @panel
  spec shown = @confirmed?.picture
  spec is_behind = prices.current is some(current) and current.picture != shown
  claim match result {
    none => not fits or (not is_behind and prices.upcoming.all(it => it.picture == shown))
    some((price, none)) => fits and is_behind and price == prices.current
    some((price, some(starts))) => fits
      and not is_behind
      and starts == price.starts
      and price.picture != shown
      and prices.upcoming.has(price)
      and prices.upcoming.all(it => it.picture == shown or it.starts >= starts)
  }

  if @has_wrong_panel() { return none }
  showing = @confirmed?.picture
  if prices.current is some(current) and current.picture != showing { return (current, none) }
  upcoming = try prices.upcoming.first_where(price => price.picture != showing)
  (upcoming, upcoming.starts)
}

pub fn Label.note_told_to_show(edit self, price: Price?) { @told = price }

pub fn Label.note_sent_pieces(edit self) { @was_sent_no_pieces = false }

// Whether staff gave a size that isn't the label's own, so that its pictures would come out
// garbled.
pub fn Label.has_wrong_panel(self) -> Bool {
  @last_waking is some(last) and last.report.panel != @panel
}

// Whether it has a current price, and the server can't be sure that it shows it.
pub spec fn Label.is_stale_for(self, current: Price?) -> Bool {
  price = current else return false
  is_sure =
    @confirmed?.picture == price.picture and (@told is none or @told?.picture == price.picture)
  not is_sure
}

// Whether it has a current price, and may be showing anything else.
pub fn Label.is_stale(self, current: Price?) -> Bool {
  // **Old prices.** A label with a price is stale until it has said that it shows that picture, and
  // also while it may be obeying an order to show another.
  claim if not result and current is some(price) {
    @last_waking?.report.showing == price.picture
      and (@told is none or @told?.picture == price.picture)
  }

  wanted = current?.picture else return false
  @confirmed?.picture != wanted or (@told is some(other) and other.picture != wanted)
}
