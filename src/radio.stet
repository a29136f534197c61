// Answers the labels' datagrams.
import net
import tasks
import server/rules
import server/saved_state
import ./ghosting { QuietHours }
import ./orders { Order }
import ./packets { Wake }
import ./state { State, database }

data Datagram { sender: net.Peer, wake: Wake }

// Runs until it's canceled, or the socket fails.
pub fn serve(socket: net.Socket, quiet_hours: QuietHours) {
  tasks.workers<Datagram>(
    limits: tasks.request_limits,
    () => next_datagram(socket),
    datagram => {
      // A reply that can't be sent is like one that's lost, which the next waking makes up for.
      for reply in replies_to(datagram.wake, quiet_hours) {
        _ = Udp.reply(socket, datagram.sender, reply)
      }
    },
  )
}

fn next_datagram(socket: net.Socket) -> tasks.Next<Datagram> {
  var bytes = List<u8>()
  match Udp.receive(socket, edit bytes, packets.wake_size) {
    :ok(_, sender) => :ok(Datagram { sender, wake: packets.parse_wake(bytes) else return :not_yet })
    :refused | :timed_out => :not_yet
    :closed | :canceled | :malformed => :done
  }
}

// An order is saved before it's sent, so a crash can't make the server forget what a label may
// show.
fn replies_to(wake: Wake, quiet_hours: QuietHours) -> List<List<u8>> {
  // Only a report that passed with the label's present key reaches the saved data.
  claim before State.answer(state, id, heard, _, _) {
    id == wake.label and state.key_of(id) is some(present) and wake.report(present) == heard
  }

  // The replies are of the order that was saved.
  claim before Wake.replies(_, sent, _) {
    any saved_state.Database<State>.change<Order?>(_, _) returned saved { saved == sent }
  }

  key = database.state().key_of(wake.label) else return []
  report = wake.report(key) else return []

  order = database.change(rules.no_caller(), (state, tx) => {
    // Staff may have replaced the label since its key was read.
    if state.key_of(wake.label) == key {
      state.answer(wake.label, report, tx.now, quiet_hours)
    } else {
      none
    }
  }) catch e {
    Log.line("can't save a waking of label {wake.label}: {e}")
    return []
  }

  wake.replies(order else return [], key)
}
