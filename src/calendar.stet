// Keeps the saved promotions up with the clock, whether or not any label wakes.
import tasks
import server/rules
import server/saved_state
import ./state { State, database }

// Runs until it's canceled. Wakings and listings go by the clock, so they don't wait for this.
pub fn keep_up() {
  while tasks.sleep(1s) is :woke {
    tasks.isolated(catch_up) catch e { Log.line("can't bring the promotions up to date: {e}") }
  }
}

pub fn catch_up() {
  while database.state().due_promotion(Clock.now()) is not none {
    _ = database.change(rules.no_caller(), (state, tx) => advance(edit state, edit tx))
  }
}

// Makes a change to a state whose promotions are all up to date, as of that change's own time.
// Updating them is saved first, so it lasts even if the change is refused.
pub inline fn change<E: Copy + Owned>(make: saved_state.Edit<State, (), E>) {
  var is_made = false
  while not is_made {
    is_made = database.change(rules.no_caller(), (state, tx) => {
      if advance(edit state, edit tx) { return false }
      make(edit state, edit tx)
      true
    })
  }
}

// Returns false if no promotion was due.
fn advance(edit state: State, edit tx: saved_state.Tx) -> Bool {
  was_due = state.advance_a_promotion(tx.now)
  if was_due { tx.allow_when_full() }  // An end gives memory back, and commands wait for this.
  was_due
}
