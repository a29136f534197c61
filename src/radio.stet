// Answers the labels' datagrams.
import net
import tasks
import server/rules
import server/saved_state
import ./ghosting { QuietHours }
import ./inbox { Datagram, Inbox }
import ./orders { Order }
import ./packets { Wake }
import ./state { State, database }

// Runs until it's canceled, or the socket fails.
pub fn serve(socket: net.Socket, quiet_hours: QuietHours) {
  var inbox = Inbox()
  while not tasks.is_canceled() and inbox.fill(socket) {
    batch = inbox.next_batch(Clock.monotonic())
    tasks.each_index(batch.size, at => {
      tasks.isolated(tasks.request_limits, () => answer(socket, batch[at], quiet_hours)) catch e {
        Log.line("can't answer label {batch[at].wake.label}: {e}")
      }
    })
  }
}

// A reply that can't be sent in time is like one that's lost, which the next waking makes up for.
fn answer(socket: net.Socket, datagram: Datagram, quiet_hours: QuietHours) {
  claim before Udp.reply(_, _, _) { last Datagram.time_to_send(_, _) returned some(_) }

  for reply in replies_to(datagram, quiet_hours) {
    time_left = datagram.time_to_send(Clock.monotonic()) else return
    _ = tasks.limit_waits(time_left, () => Udp.reply(socket, datagram.sender, reply))
  }
}

// An order is saved before it's sent, so a crash can't make the server forget what a label may
// show.
fn replies_to(datagram: Datagram, quiet_hours: QuietHours) -> List<List<u8>> {
  // Only a report that passed with the label's present key reaches the saved data.
  claim before State.answer(state, id, heard, _, _) {
    id == datagram.wake.label
      and state.key_of(id) is some(present)
      and datagram.wake.report(present) == heard
  }

  // The replies are of the order that was saved.
  claim before Wake.replies(_, sent, _) {
    any saved_state.Database<State>.change<Order?>(_, _) returned saved { saved == sent }
  }

  Datagram { wake, key, report, .. } = datagram
  order = database.change(rules.no_caller(), (state, tx) => {
    // Other changes may have held this one up, or replaced the key since the tag was checked.
    if datagram.is_worth_beginning(Clock.monotonic()) and state.key_of(wake.label) == key {
      state.answer(wake.label, report, tx.now, quiet_hours)
    } else {
      none
    }
  }) catch e {
    Log.line("can't save a waking of label {wake.label}: {e}")
    return []
  }

  wake.replies(order else return [], key)
}
