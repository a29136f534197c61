// Tells staff what the labels show, and why one may be behind.
import ./label { Label, LabelId }
import ./state { State }

const silent_after = 10m  // A label should have woken ten times by then.

type Health = ok | silent | wrong_size | low_battery

pub data Entry { id: LabelId, label: Label }

// A price starts on time even if its label never wakes, so the saved schedule may be behind.
fn entry(id: LabelId, take label: Label, now: Moment) -> Entry {
  label.schedule.advance(now)
  Entry { id, label }
}

pub fn all_labels(state: State, now: Moment) -> List<Entry> {
  state.labels.all().to_list().map(((id, label)) => entry(id, label, now))
}

// The label whose price started longest ago comes first.
pub fn only_stale(entries: [Entry]) -> List<Entry> {
  claim every listed in result { listed.label.is_stale() }
  claim every each in entries { result.has(each) or not each.label.is_stale() }

  stale = entries.filter(it => it.label.is_stale())
  stale.sorted_by(it => it.label.schedule.current?.starts else panic("a stale label has a price"))
}

pub fn format(entries: [Entry], now: Moment) -> Text { reply(entries.map(it => it.line(now))) }

// Describes one label, and then each of its upcoming prices.
pub fn status(state: State, id: LabelId, now: Moment) -> Text {
  found = entry(id, state.label(id), now)
  upcoming = found.label.schedule.upcoming.map(price => "next={price.name} starts={price.starts}")
  reply([found.line(now)] + upcoming)
}

fn reply(lines: [Text]) -> Text { (["OK {lines.size}"] + lines).join("\n") }

// A field is left out if it has no value.
fn Entry.line(self, now: Moment) -> Text {
  wanted = @label.schedule.current
  standing = if @label.is_stale() {
    "stale"
  } else if wanted is none {
    "unpriced"
  } else {
    "current"
  }

  var line = "{@id} {standing} {health(@label, now).name}"
  if @label.confirmed is some(price) { line.add(" shows={price.name}") }
  if @label.told is some(price) { line.add(" told={price.name}") }
  if wanted is some(price) { line.add(" wants={price.name} since={price.starts}") }
  if @label.last_waking is some(last) { line.add(" heard={last.at}") }
  line
}

fn health(label: Label, now: Moment) -> Health {
  last = label.last_waking else return :silent
  if now - last.at >= silent_after { return :silent }
  if label.has_wrong_panel() { return :wrong_size }
  if last.report.is_battery_low() { :low_battery } else { :ok }
}
