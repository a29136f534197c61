// The saved data, and the changes that can be made to it.
import server/saved_state
import server/store
import ./label { Label, LabelId, RadioKey }
import ./picture { Fingerprint, Panel, Picture }
import ./rejection { Rejection }
import ./schedule { Price, PriceName }

const max_labels = 50_000

pub type State {
  pub readonly labels: store.Table<LabelId, Label> = store.Table(max_rows: max_labels),
  // These are apart from the labels, whose rows are saved again at every waking.
  pictures: store.Table<(LabelId, Fingerprint), Picture> = store.Table(),
}

pub State is store.Tables

pub State is saved_state.Stored {
  fn rules(before: State, after: State, edit tx: saved_state.Tx) {
    has_pictures = after.labels.all_changes(before.labels, (id, _, row) => {
      (row?.pictures() else []).all(needed => after.pictures.has((id, needed)))
    })

    tx.guard_rule("every picture that a label needs is saved", has_pictures)
  }
}

pub const database = saved_state.Database<State>.new()

pub fn State.label(self, id: LabelId) -> Label { @labels.get(id) else fail Rejection.missing }

pub fn State.add_label(edit self, id: LabelId, panel: Panel, key: RadioKey) {
  if @labels.has(id) { fail Rejection.exists }
  if @labels.size() >= max_labels { fail Rejection.full }
  @labels.insert(id, Label(panel, key))
}

pub fn State.remove_label(edit self, id: LabelId) {
  for unneeded in @label(id).pictures() { @pictures.remove((id, unneeded)) }
  @labels.remove(id)
}

// If `starts` is none, the price starts now.
pub fn State.set_price(
  edit self,
  id: LabelId,
  name: PriceName,
  wanted: Picture,
  starts: Moment?,
  now: Moment,
) {
  var label = @label(id)
  if wanted.panel != label.panel { fail Rejection.size }

  fingerprint = wanted.fingerprint()
  match starts {
    some(later) =>
      label.schedule.set_later(Price { name, picture: fingerprint, starts: later }, now)
    none => label.schedule.set_now(name, fingerprint, now)
  }

  @pictures.put((id, fingerprint), wanted)
  @save(id, label)
}

pub fn State.cancel_upcoming(edit self, id: LabelId, now: Moment) {
  var label = @label(id)
  label.schedule.cancel_upcoming(now)
  @save(id, label)
}

// Saves a label, and drops the pictures that it no longer needs.
fn State.save(edit self, id: LabelId, take label: Label) {
  needed = label.pictures()
  for key in @pictures.all().under(id).keys() {
    if not needed.has(key.1) { @pictures.remove(key) }
  }

  @labels.put(id, label)
}
