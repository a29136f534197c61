// The saved data, and the changes that can be made to it.
import server/saved_state
import server/store
import ./label { Label, LabelId, RadioKey }
import ./picture { Panel }
import ./rejection { Rejection }

const max_labels = 50_000

pub type State {
  pub readonly labels: store.Table<LabelId, Label> = store.Table(max_rows: max_labels),
}

pub State is store.Tables

pub State is saved_state.Stored {
  fn rules(_before: State, _after: State, edit _tx: saved_state.Tx) {}
}

pub const database = saved_state.Database<State>.new()

pub fn State.add_label(edit self, id: LabelId, panel: Panel, key: RadioKey) {
  if @labels.has(id) { fail Rejection.exists }
  if @labels.size() >= max_labels { fail Rejection.full }
  @labels.insert(id, Label(panel, key))
}
