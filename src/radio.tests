// Runs labels against the server over a bad radio link. Their batteries come and go, while staff
// keep changing their prices, and removing them and adding them again.
import random
import zone
import ./drawing { Block }
import ./firmware { Device }
import ./listing
import ./picture { Panel, Picture }
import ./state { State }

const price_count = 4

// A WAKE, with what was true of its label when it was sent.
data SentWake { datagram: List<u8>, key: List<u8>, waking: u32, screen: List<u8>, millivolts: u16 }

// A reply, with the picture that staff wanted when it was sent.
data SentReply { datagram: List<u8>, wanted: List<u8>? }

// One label, and the model of it.
type Shelf {
  device: Device,
  is_added: Bool = false,
  // What staff have asked for since they added it, as a start and a price, in the order they asked.
  requests: List<(Moment, Int)> = [],
  last_heard: u32 = 0,  // The number of the latest WAKE that was answered.
  old_wakes: List<SentWake> = [],
  old_replies: List<SentReply> = [],
}

type Server { state: State = State.new(), now: Moment = Moment.epoch() }

fn Server.stale_ids(self) -> List<u32> { listing.stale_labels(@state, @now).map(it => it.id) }

fn Shelf.panel(self) -> Panel { Panel { width: @device.width, height: @device.height } }

// Neighboring prices differ by a patch of a few pieces, and the first and last in every pixel.
fn Shelf.picture_for(self, price: Int) -> Picture {
  drawing.with_blocks(@panel(), [Block { x: 0, y: 0, width: @device.width, height: 20 * price }])
}

fn Shelf.wanted(self, now: Moment) -> List<u8>? {
  started = @requests.filter(it => it.0 <= now).sorted_by(it => it.0)
  @picture_for((try started.last()).1).bytes
}

// ## What staff do

fn Shelf.add(edit self, edit server: Server) {
  server.state.add_label(@device.id, @panel(), @device.key)
  @is_added = true
}

fn Shelf.remove(edit self, edit server: Server) {
  server.state.remove_label(@device.id)
  @is_added = false
  @requests = []
}

fn Shelf.set_price(edit self, edit server: Server, price: Int, starts: Moment?) {
  server.state.set_price(@device.id, "{price}", @picture_for(price), starts, server.now)
  @requests.push((starts else server.now, price))
}

fn Shelf.cancel(edit self, edit server: Server) {
  server.state.cancel_upcoming(@device.id, server.now)
  @requests.retain(it => it.0 <= server.now)
}

// ## The radio link

fn Server.replies_to(edit self, datagram: [u8]) -> List<List<u8>> {
  wake = packets.parse_wake(datagram) else panic("it's a WAKE")
  key = @state.key_of(wake.label) else return []
  report = wake.report(key) else return []
  quiet_hours = QuietHours { from: 2, until: 5, zone: zone.Zone.new_utc() }
  wake.replies(@state.answer(wake.label, report, @now, quiet_hours) else return [], key)
}

fn Shelf.deliver_wake(edit self, edit server: Server, wake: SentWake) -> List<SentReply> {
  replies = server.replies_to(wake.datagram)
  is_news = @is_added and wake.key == @device.key and wake.waking > @last_heard
  expect replies.is_empty() == not is_news
  if not is_news { return [] }

  @last_heard = wake.waking
  wanted = @wanted(server.now)
  is_behind = wanted is not none and wake.screen != wanted
  expect server.stale_ids().has(@device.id) == (wake.screen != wanted)
  match replies[0][0] {
    2 => expect wake.millivolts >= 2400 and replies.size <= @device.room
    3 => expect wake.millivolts >= 2400 and is_behind
    4 => expect wake.millivolts < 2400 or not is_behind
    else =>
      expect wake.millivolts >= 2400 and not is_behind and 2 <= server.now.seconds() / 3600 % 24 < 5
  }

  sent = replies.map(datagram => SentReply { datagram, wanted })
  @old_replies.extend(sent)
  sent
}

fn Shelf.deliver_reply(edit self, reply: SentReply) {
  if @device.obey(reply.datagram).starts_with("show") {
    expect @device.screen == reply.wanted and @device.ghosts <= 8
  }
}

fn Shelf.wake(edit self, edit server: Server, edit rng: random.Rng, percent_lost: Int) {
  datagram = @device.wake()
  Device { key, waking, screen, millivolts, .. } = @device
  wake = SentWake { datagram, key, waking, screen, millivolts }
  @old_wakes.push(wake)
  if rng.below(100) < percent_lost { return }

  var replies = @deliver_wake(edit server, wake)
  rng.shuffle(edit replies)
  for reply in replies {
    if rng.below(100) >= percent_lost { @deliver_reply(reply) }
  }
}

fn Shelf.deliver_old_packet(edit self, edit server: Server, edit rng: random.Rng) {
  if rng.below(2) == 0 {
    if rng.choice(@old_wakes.last_items(3)) is some(late) { _ = @deliver_wake(edit server, late) }
  } else if rng.choice(@old_replies.last_items(6)) is some(late) {
    @deliver_reply(late)
  }
}

// ## Random runs

const voltages: List<u16> = [0, 2399, 2400, 2400, 3000, 3000, 3000, 65_535]

fn Shelf.take_random_step(edit self, edit server: Server, edit rng: random.Rng) {
  match rng.below(54) {
    0..=3 if @is_added => @set_price(edit server, rng.below(price_count), none)
    4 | 5 if @is_added =>
      @set_price(edit server, rng.below(price_count), server.now + 1h * (1 + rng.below(3)))
    6 | 7 if @is_added => @cancel(edit server)
    8 if @is_added => @remove(edit server)
    0..=8 => {
      if rng.below(2) == 0 { @device.key = List.filled_by(16, _ => u8(rng.below(256))) }
      @add(edit server)
    }
    9 | 10 => server.now += 1h
    11 | 12 => @device.reset()
    13..=16 => @device.millivolts = voltages[rng.below(voltages.size)]
    17..=24 => @deliver_old_packet(edit server, edit rng)
    25 if @is_added => {  // Staff do all this while the packets of a waking are still in the air.
      @wake(edit server, edit rng, percent_lost: 50)
      @remove(edit server)
      @add(edit server)
      @set_price(edit server, rng.below(price_count), none)
      for _ in 0..3 { @deliver_old_packet(edit server, edit rng) }
    }
    else => @wake(edit server, edit rng, percent_lost: 25)
  }
}

// The first two have the same pictures, and so the same fingerprints. A full image is seven pieces.
fn three_shelves() -> List<Shelf> {
  [(u32(1), u16(75), u8(2)), (2, 75, 3), (3, 80, 17)].map(((id, width, room)) => Shelf {
    device: Device { id, key: List.filled(16, u8(id)), width, height: 60, room },
  })
}

test "a label only ever changes to the wanted price, is listed until then, and gets there" (
  seed: u64,
) {
  set_time_limit(120s)
  var server = Server {}, shelves = three_shelves(), rng = random.new(seed)
  for edit shelf in shelves {
    shelf.add(edit server)
    shelf.set_price(edit server, 0, none)
  }

  for _ in 0..600 {
    shelves[rng.below(shelves.size)].take_random_step(edit server, edit rng)
    stale = server.stale_ids()
    for shelf in shelves {
      is_listed = stale.has(shelf.device.id)
      match shelf.wanted(server.now) {
        some(wanted) => expect is_listed or shelf.device.screen == wanted
        none => expect is_listed == shelf.is_added
      }
    }
  }

  // It takes at most four wakings for the pieces, one to show them and one to say so.
  for edit shelf in shelves {
    shelf.device.millivolts = 2400
    expected = shelf.wanted(server.now) else copy shelf.device.screen
    for _ in 0..6 { shelf.wake(edit server, edit rng, percent_lost: 0) }
    expect shelf.device.screen == expected
  }

  unpriced = shelves.filter(shelf => shelf.is_added and shelf.wanted(server.now) is none)
  expect server.stale_ids() == unpriced.map(shelf => shelf.device.id)
}
