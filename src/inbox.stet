// Holds the WAKEs that are waiting for an answer. When there are more than the server can answer
// while their labels listen, the labels take turns and the other WAKEs are dropped.
import net
import tasks
import ./label { RadioKey }
import ./packets { Wake }
import ./report { Report }
import ./state { database }

// A label listens for a second, of which a tenth is left for the reply to travel.
const send_within = 900ms

// A WAKE may wait for one batch, and then be in another that takes as long. If it could wait for
// over half of its time, every reply from a slow disk could be late.
const begin_within = send_within / 2

// How often an idle socket is checked, which is how much older than it is a WAKE may seem.
const check_every = 100ms

const max_in_socket = (1 << 20) / packets.wake_size  // A socket's buffer is 1 MiB.
const max_waiting = 8192                             // No more can be begun in time.
const batch_size = 128                               // These share their writes to the disk.

// A WAKE whose tag was right for the key that its label had when it was admitted.
pub type Datagram {
  pub readonly sender: net.Peer,
  pub readonly wake: Wake,
  pub readonly key: RadioKey,
  pub readonly report: Report,
  arrived_after: MonotonicTime,
  last_heard: Moment,
}
  claim @wake.report(@key) == @report

pub fn Datagram.is_worth_beginning(self, now: MonotonicTime) -> Bool {
  now - @arrived_after <= begin_within
}

// Returns none once it's too late.
pub fn Datagram.time_to_send(self, now: MonotonicTime) -> Duration? {
  claim if result is some(left) { now - @arrived_after + left < 1s }

  age = now - @arrived_after
  if age < send_within { send_within - age } else { none }
}

// A socket doesn't say how long it has held a datagram, as it may have while the server was busy.
// So each is taken to be as old as it can be: it wasn't there at `emptied_at`.
pub type Inbox { waiting: List<Datagram> = [], emptied_at: MonotonicTime }

pub fn Inbox.new() -> Inbox { Inbox { emptied_at: Clock.monotonic() } }

// Takes all that the socket holds. Returns false if it has failed.
pub fn Inbox.fill(edit self, socket: net.Socket) -> Bool {
  var bytes = List<u8>()
  if @waiting.is_empty() {
    match tasks.limit_waits(check_every, () => Udp.receive(socket, edit bytes, packets.wake_size)) {
      :ok(_, sender) => @admit(sender, bytes)
      :refused | :timed_out | :canceled => {}
      :closed | :malformed => return false
    }
  }

  began = Clock.monotonic()
  for _ in 0..max_in_socket {
    bytes.clear()
    match Udp.receive_now(socket, edit bytes, packets.wake_size) {
      :ok(_, sender) => @admit(sender, bytes)
      :empty => break
      :refused => {}
      :closed => return false
    }
  }

  @emptied_at = began
  true
}

// A WAKE that's forged or repeated is left out, so that it can't take a label's turn.
fn Inbox.admit(edit self, sender: net.Peer, bytes: [u8]) {
  wake = packets.parse_wake(bytes) else return
  label = database.state().labels.get(wake.label) else return
  key = label.key
  report = wake.report(key) else return
  if label.is_outdated(report) { return }

  // A time that a fast clock gave mustn't keep a label at the back.
  var last_heard = label.last_waking?.at else Moment.epoch()
  if last_heard > Clock.now() { last_heard = Moment.epoch() }
  @waiting.push(Datagram { sender, wake, key, report, arrived_after: @emptied_at, last_heard })
}

// The labels that have gone longest without an answer come first.
pub fn Inbox.next_batch(edit self, now: MonotonicTime) -> List<Datagram> {
  @waiting.retain(it => it.is_worth_beginning(now))
  @waiting.sort_by(it => it.last_heard)
  @waiting.truncate(max_waiting)
  rest = @waiting.split_off(min(batch_size, @waiting.size))
  replace(edit @waiting, rest)
}
