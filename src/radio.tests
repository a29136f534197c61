// Runs labels against the server over a bad radio link. Their batteries come and go, while staff
// keep changing their prices and keys, running promotions, and removing them and adding them again.
import random
import sha256
import zone
import ./drawing { Block }
import ./firmware { Device }
import ./listing
import ./patch
import ./picture { Panel, Picture }
import ./rejection { LabelAtFault, Rejection }
import ./state { State }

const price_count = 4

// A WAKE, with what was true of its label when it was sent.
data SentWake { datagram: List<u8>, key: List<u8>, waking: u32, screen: List<u8>, millivolts: u16 }

// A reply, with the picture that staff wanted when it was sent.
data SentReply { datagram: List<u8>, wanted: List<u8>? }

// A launched promotion, which has just one label. It runs from `starts`, which is never before its
// launch, and dropping it cuts `ends` short.
data Sale { name: Text, price: Int, starts: Moment, ends: Moment }

// One label, and the model of it.
type Shelf {
  device: Device,
  is_added: Bool = false,
  // What staff have asked for since they added it, as a start and a price, in the order they asked.
  requests: List<(Moment, Int)> = [],
  sales: List<Sale> = [],
  last_heard: Map<List<u8>, u32> = Map(),  // The latest WAKE that was answered under each key.
  old_wakes: List<SentWake> = [],
  old_replies: List<SentReply> = [],
}

type Server { state: State = State.new(), now: Moment = Moment.epoch() }

fn Server.stale_ids(self) -> List<u32> { listing.labels_in_doubt(@state, @now).map(it => it.id) }

fn Shelf.panel(self) -> Panel { Panel { width: @device.width, height: @device.height } }

// Neighboring prices differ by a patch of a few pieces, and the first and last in every pixel.
fn Shelf.picture_for(self, price: Int) -> Picture {
  drawing.with_blocks(@panel(), [Block { x: 0, y: 0, width: @device.width, height: 20 * price }])
}

// Returns when the regular price that's in force started, and that price.
fn Shelf.regular(self, now: Moment) -> (Moment, Int)? {
  @requests.filter(it => it.0 <= now).sorted_by(it => it.0).last()
}

// Returns when the current price became so, and that price.
fn Shelf.current(self, now: Moment) -> (Moment, Int)? {
  if @sales.first_where(it => it.starts <= now < it.ends) is some(sale) {
    return (sale.starts, sale.price)
  }

  (starts, price) = try @regular(now)
  ends = @sales.filter(it => it.starts <= it.ends <= now).map(it => it.ends)
  (try (ends + [starts]).max(), price)
}

fn Shelf.wanted(self, now: Moment) -> List<u8>? { @picture_for((try @current(now)).1).bytes }

// The first picture from now on that isn't on the screen. Prices only change on the hour.
fn Shelf.next_different(self, screen: [u8], now: Moment) -> List<u8>? {
  for hours in 0..=6 {
    if @wanted(now + 1h * hours) is some(wanted) and wanted != screen { return wanted }
  }

  none
}

// STATUS has a line for each regular price that may yet be shown, unless it's the current price.
fn Shelf.check_status(self, server: Server) {
  now = server.now
  var expected = List<Text>()
  if @sales.any(it => it.starts <= now < it.ends) and @regular(now) is some((starts, price)) {
    expected.push("regular={price} starts={starts}")
  }

  for hours in 1..=3 {
    if @regular(now + 1h * hours) is some((starts, price)) and starts == now + 1h * hours {
      expected.push("next={price} starts={starts}")
    }
  }

  status = listing.status(server.state, @device.id, now)
  found = status.lines()[2..].filter(line => not line.starts_with("promo="))
  expect found.join("\n") == expected.join("\n")
}

// ## What staff do

fn Shelf.add(edit self, edit server: Server) {
  server.state.add_label(@device.id, @panel(), @device.key)
  @is_added = true
}

fn Shelf.remove(edit self, edit server: Server) {
  server.state.remove_label(@device.id)
  @is_added = false
  @requests = []
  @sales = []
}

// The label gets a new key or goes back to one that it has woken with, and keeps counting.
fn Shelf.change_key(edit self, edit server: Server, edit rng: random.Rng) {
  @device.key = if rng.below(2) == 0 and rng.choice(@old_wakes) is some(earlier) {
    earlier.key
  } else {
    List.filled_by(16, _ => u8(rng.below(256)))
  }

  server.state.change_key(@device.id, @device.key)
}

fn Shelf.set_price(edit self, edit server: Server, price: Int, starts: Moment?) {
  server.state.set_price(@device.id, "{price}", @picture_for(price), starts, server.now)
  @requests.push((starts else server.now, price))
}

fn Shelf.cancel(edit self, edit server: Server) {
  server.state.cancel_upcoming(@device.id, server.now)
  @requests.retain(it => it.0 <= server.now)
}

fn Server.catch_up(edit self) {
  while @state.advance_a_promotion(@now) {}
}

fn Shelf.promote(edit self, edit server: Server, edit rng: random.Rng) {
  (name, price, now) = ("{rng.below(1 << 60)}", rng.below(price_count), server.now)
  starts = now + 1h * (rng.below(4) - 1)
  sale = Sale {
    name,
    price,
    starts: max(starts, now),
    ends: max(starts, now) + 1h * (1 + rng.below(2)),
  }

  server.catch_up()
  server.state.add_draft(name, starts, sale.ends, now)
  server.state.put_offer(name, @device.id, "{price}", @picture_for(price))
  if @current(now) is none {
    expect server.state.launch(name, now) fails LabelAtFault { fault: :unpriced, .. }
  } else if @sales.any(it => max(it.starts, sale.starts) < min(it.ends, sale.ends)) {
    expect server.state.launch(name, now) fails LabelAtFault { fault: :overlap, .. }
  } else {
    server.state.launch(name, now)
    @sales.push(sale)
  }
}

fn Shelf.move_an_end(edit self, edit server: Server, edit rng: random.Rng) {
  now = server.now
  sale = rng.choice(@sales.filter(it => it.ends > now)) else return
  (name, starts, ends) = (copy sale.name, sale.starts, now + 1h * (1 + rng.below(5)))
  server.catch_up()
  if ends <= starts {
    expect server.state.move_end(name, ends, now) fails Rejection.bad
  } else if @sales.any(it => it.name != name and max(it.starts, starts) < min(it.ends, ends)) {
    expect server.state.move_end(name, ends, now) fails LabelAtFault { fault: :overlap, .. }
  } else {
    server.state.move_end(name, ends, now)
    if edit @sales.first_where(it => it.name == name) is some(moved) { moved.ends = ends }
  }
}

fn Shelf.drop_a_sale(edit self, edit server: Server, is_whole: Bool) {
  now = server.now
  edit sale = @sales.first_where(it => it.ends > now) else return
  sale.ends = now
  server.catch_up()
  if is_whole {
    server.state.drop_promotion(sale.name, now)
  } else {
    server.state.drop_offer(sale.name, @device.id, now)
  }
}

// ## The radio link

fn Server.replies_to(edit self, datagram: [u8]) -> List<List<u8>> {
  wake = packets.parse_wake(datagram) else panic("it's a WAKE")
  key = @state.key_of(wake.label) else return []
  report = wake.report(key) else return []
  quiet_hours = QuietHours { from: 2, until: 5, zone: zone.Zone.new_utc() }
  wake.replies(@state.answer(wake.label, report, @now, quiet_hours) else return [], key)
}

// The full image, and the patch if there's a picture on the screen.
fn Shelf.transfers_to(self, wanted: List<u8>, screen: List<u8>) -> List<List<u8>> {
  if screen.is_empty() { return [wanted] }
  panel = @panel()
  [wanted, patch.between(Picture { panel, bytes: screen }, Picture { panel, bytes: wanted })]
}

fn Shelf.deliver_wake(edit self, edit server: Server, wake: SentWake) -> List<SentReply> {
  replies = server.replies_to(wake.datagram)
  is_news =
    @is_added and wake.key == @device.key and wake.waking > (@last_heard.get(wake.key) else 0)
  expect replies.is_empty() == not is_news
  if not is_news { return [] }

  @last_heard[wake.key] = wake.waking
  wanted = @wanted(server.now)
  is_behind = wanted is not none and wake.screen != wanted
  expect server.stale_ids().has(@device.id) == (wake.screen != wanted)
  match replies[0][0] {
    2 => expect wake.millivolts >= 2400 and replies.size <= @device.room
    3 => expect wake.millivolts >= 2400 and is_behind
    4 => expect wake.millivolts < 2400 or not is_behind
    else =>
      expect wake.millivolts >= 2400 and not is_behind and 2 <= server.now.seconds() / 3600 % 24 < 5
  }

  // Pieces are of the next different picture. An unpriced label's screen may not be known.
  if replies[0][0] == 2 and wanted is not none {
    next = @next_different(wake.screen, server.now) else panic("it needs no picture")
    expect @transfers_to(next, wake.screen)
      .any(body => sha256.sha256(body)[..8] == replies[0][1..9])
  }

  sent = replies.map(datagram => SentReply { datagram, wanted })
  @old_replies.extend(sent)
  sent
}

fn Shelf.deliver_reply(edit self, reply: SentReply) {
  if @device.obey(reply.datagram).starts_with("show") {
    expect @device.screen == reply.wanted and @device.ghosts <= 8
  }
}

fn Shelf.wake(edit self, edit server: Server, edit rng: random.Rng, percent_lost: Int) {
  datagram = @device.wake()
  Device { key, waking, screen, millivolts, .. } = @device
  wake = SentWake { datagram, key, waking, screen, millivolts }
  @old_wakes.push(wake)
  if rng.below(100) < percent_lost { return }

  var replies = @deliver_wake(edit server, wake)
  rng.shuffle(edit replies)
  for reply in replies {
    if rng.below(100) >= percent_lost { @deliver_reply(reply) }
  }
}

fn Shelf.deliver_old_packet(edit self, edit server: Server, edit rng: random.Rng) {
  if rng.below(2) == 0 {
    if rng.choice(@old_wakes.last_items(3)) is some(late) { _ = @deliver_wake(edit server, late) }
  } else if rng.choice(@old_replies.last_items(6)) is some(late) {
    @deliver_reply(late)
  }
}

// ## Random runs

const voltages: List<u16> = [0, 2399, 2400, 2400, 3000, 3000, 3000, 65_535]

fn Shelf.take_random_step(edit self, edit server: Server, edit rng: random.Rng) {
  match rng.below(60) {
    0..=3 if @is_added => @set_price(edit server, rng.below(price_count), none)
    4 | 5 if @is_added =>
      @set_price(edit server, rng.below(price_count), server.now + 1h * (1 + rng.below(3)))
    6 | 7 if @is_added => @cancel(edit server)
    8 if @is_added => @remove(edit server)
    0..=8 => {
      if rng.below(2) == 0 { @device.key = List.filled_by(16, _ => u8(rng.below(256))) }
      @add(edit server)
    }
    9 | 10 => server.now += 1h
    11 | 12 => @device.reset()
    13..=16 => @device.millivolts = voltages[rng.below(voltages.size)]
    17..=24 => @deliver_old_packet(edit server, edit rng)
    25 if @is_added => {  // Staff do all this while the packets of a waking are still in the air.
      @wake(edit server, edit rng, percent_lost: 50)
      @remove(edit server)
      @add(edit server)
      @set_price(edit server, rng.below(price_count), none)
      for _ in 0..3 { @deliver_old_packet(edit server, edit rng) }
    }
    26..=29 if @is_added => @promote(edit server, edit rng)
    30 => @drop_a_sale(edit server, is_whole: rng.below(2) == 0)
    31 => server.catch_up()
    32 | 33 => @move_an_end(edit server, edit rng)
    34 | 35 if @is_added => @change_key(edit server, edit rng)
    else => @wake(edit server, edit rng, percent_lost: 25)
  }
}

// The first two have the same pictures, and so the same fingerprints. A full image is seven pieces.
fn three_shelves() -> List<Shelf> {
  [(u32(1), u16(75), u8(2)), (2, 75, 3), (3, 80, 17)].map(((id, width, room)) => Shelf {
    device: Device { id, key: List.filled(16, u8(id)), width, height: 60, room },
  })
}

test "a label only ever changes to the wanted price, is listed until then, and gets there" (
  seed: u64,
) {
  set_time_limit(120s)
  var server = Server {}, shelves = three_shelves(), rng = random.new(seed)
  for edit shelf in shelves {
    shelf.add(edit server)
    shelf.set_price(edit server, 0, none)
  }

  for _ in 0..600 {
    shelves[rng.below(shelves.size)].take_random_step(edit server, edit rng)
    stale = server.stale_ids()
    entries = listing.all_labels(server.state, server.now)
    for shelf in shelves {
      current = entries.first_where(it => it.id == shelf.device.id)?.current
      expect current.map(it => (it.starts, "{it.name}"))
        == shelf.current(server.now).map(it => (it.0, "{it.1}"))

      if shelf.is_added { shelf.check_status(server) }

      is_listed = stale.has(shelf.device.id)
      match shelf.wanted(server.now) {
        some(wanted) => expect is_listed or shelf.device.screen == wanted
        none => expect is_listed == shelf.is_added
      }
    }
  }

  // It takes at most four wakings for the pieces, one to show them and one to say so.
  for edit shelf in shelves {
    shelf.device.millivolts = 2400
    expected = shelf.wanted(server.now) else copy shelf.device.screen
    for _ in 0..6 { shelf.wake(edit server, edit rng, percent_lost: 0) }
    expect shelf.device.screen == expected
  }

  unpriced = shelves.filter(shelf => shelf.is_added and shelf.wanted(server.now) is none)
  expect server.stale_ids() == unpriced.map(shelf => shelf.device.id)
}
