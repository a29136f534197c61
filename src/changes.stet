// Saves the changes that staff ask for.
import server/config
import server/rules
import server/saved_state
import ./calendar
import ./label { LabelId, RadioKey }
import ./memory
import ./picture { Panel, Picture }
import ./promotion { PromotionName }
import ./schedule { PriceName }
import ./state { State, database }

pub type Change =
  | add(Addition)
  | remove_label(id: LabelId)
  | cancel_upcoming(id: LabelId)
  | launch(name: PromotionName)
  | move_end(name: PromotionName, ends: Moment)
  | drop_offer(name: PromotionName, id: LabelId)
  | drop_promotion(name: PromotionName)

// New data, which there may be no memory for. A new key leaves the old one's count behind.
pub type Addition =
  | label(id: LabelId, panel: Panel, key: RadioKey)
  | key(id: LabelId, key: RadioKey)
  | price(id: LabelId, price: PriceName, wanted: Picture, starts: Moment?)
  | draft(name: PromotionName, starts: Moment, ends: Moment)
  | offer(name: PromotionName, id: LabelId, price: PriceName, wanted: Picture)

// Returns once the change is on disk.
pub fn save(change: Change) {
  memory.reject_if_short(() => match change {
    :add(addition) => add(addition)
    :remove_label(id) => change_a_label((state, _) => state.remove_label(id))
    :cancel_upcoming(id) => change_a_label((state, tx) => state.cancel_upcoming(id, tx.now))
    :launch(name) => calendar.change((state, tx) => state.launch(name, tx.now))
    :move_end(name, ends) => change_though_full((state, tx) => state.move_end(name, ends, tx.now))
    :drop_offer(name, id) => change_though_full((state, tx) => state.drop_offer(name, id, tx.now))
    :drop_promotion(name) => change_though_full((state, tx) => state.drop_promotion(name, tx.now))
  })
}

fn add(addition: Addition) {
  // Whichever way it's saved, there was memory to spare.
  claim before calendar.change(_) { last config.has_memory_for_growth(_) returned true }
  claim before saved_state.Database<State>.change<()>(_, _, _) {
    last config.has_memory_for_growth(_) returned true
  }

  calendar.catch_up()  // A promotion that has just ended may still hold its memory and its name.

  // A draft's other refusals come before `full`.
  if addition is :draft(name, starts, ends) {
    database.state().check_draft(name, starts, ends, Clock.now())
  }

  memory.check_room(database.state().labels.size())
  match addition {
    :label(id, panel, key) => change_a_label((state, _) => state.add_label(id, panel, key))
    :key(id, key) => change_a_label((state, _) => state.change_key(id, key))
    :price(id, price, wanted, starts) =>
      change_a_label((state, tx) => state.set_price(id, price, wanted, starts, tx.now))
    :draft(name, starts, ends) =>
      calendar.change((state, tx) => state.add_draft(name, starts, ends, tx.now))
    :offer(name, id, price, wanted) =>
      calendar.change((state, _) => state.put_offer(name, id, price, wanted))
  }
}

inline fn change_a_label<E: Copy + Owned>(make: saved_state.Edit<State, (), E>) {
  database.change(rules.no_caller(), make)
}

// A full store may refuse a change that writes rows, as UNTIL and DROP do. But staff have to be
// able to stop a promotion then, since that gives its memory back, so these may use the store's
// reserve.
inline fn change_though_full<E: Copy + Owned>(make: saved_state.Edit<State, (), E>) {
  calendar.change((state, tx) => {
    tx.allow_when_full()
    make(edit state, edit tx)
  })
}
