// Runs a label against the server over a bad radio link, while staff keep changing its price.
import random
import zone
import ./drawing { Block }
import ./firmware { Device }
import ./listing
import ./picture { Panel, Picture }
import ./state { State }

const panel: Panel = Panel { width: 75, height: 60 }  // A full image is seven pieces.
const price_count = 4

// Neighboring prices differ by a patch of a few pieces, and the first and last in every pixel.
fn picture_for(price: Int) -> Picture {
  drawing.with_blocks(panel, [Block { x: 0, y: 0, width: 75, height: 20 * price }])
}

type Shop {
  server: State = State.new(),
  device: Device = Device { width: 75, height: 60, room: 2 },
  now: Moment = Moment.epoch(),
  // The model is just what staff have asked for, as a start and a price, in the order they asked.
  requests: List<(Moment, Int)> = [],
  wanted_when_answered: List<u8>? = none,
  old_wakes: List<List<u8>> = [],
  old_replies: List<List<u8>> = [],
}

fn Shop.wanted(self) -> List<u8>? {
  started = @requests.filter(it => it.0 <= @now).sorted_by(it => it.0)
  picture_for((try started.last()).1).bytes
}

fn Shop.set_price(edit self, price: Int, starts: Moment?) {
  @server.set_price(1, "{price}", picture_for(price), starts, @now)
  @requests.push((starts else @now, price))
}

fn Shop.deliver_wake(edit self, datagram: [u8]) -> List<List<u8>> {
  wake = packets.parse_wake(datagram) else panic("it's a WAKE")
  report = wake.report(firmware.key) else panic("its tag is right")
  quiet_hours = QuietHours { from: 2, until: 5, zone: zone.Zone.new_utc() }
  replies = wake.replies(@server.answer(1, report, @now, quiet_hours) else return [], firmware.key)
  @wanted_when_answered = @wanted()
  @old_replies.extend(replies)
  replies
}

fn Shop.deliver_reply(edit self, reply: [u8]) {
  if @device.obey(reply).starts_with("show") {
    expect @device.screen == @wanted_when_answered and @device.ghosts <= 8
  }
}

fn Shop.wake(edit self, edit rng: random.Rng, percent_lost: Int) {
  datagram = @device.wake()
  @old_wakes.push(datagram)
  if rng.below(100) < percent_lost { return }

  var replies = @deliver_wake(datagram)
  rng.shuffle(edit replies)
  for reply in replies {
    if rng.below(100) >= percent_lost { @deliver_reply(reply) }
  }
}

fn Shop.take_random_step(edit self, edit rng: random.Rng) {
  match rng.below(24) {
    0 | 1 => @set_price(rng.below(price_count), none)
    2 => @set_price(rng.below(price_count), @now + 1h * (1 + rng.below(3)))
    3 => {
      @server.cancel_upcoming(1, @now)
      now = @now
      @requests.retain(it => it.0 <= now)
    }
    4 | 5 => @now += 1h
    6 => @device.reset()
    7 | 8 => if rng.choice(@old_wakes.last_items(3)) is some(late) { _ = @deliver_wake(late) }
    9 | 10 => if rng.choice(@old_replies.last_items(6)) is some(late) { @deliver_reply(late) }
    else => @wake(edit rng, percent_lost: 25)
  }
}

test "a label only ever changes to the wanted price, is listed until then, and gets there" (
  seed: u64,
) {
  var shop = Shop {}, rng = random.new(seed)
  shop.server.add_label(1, panel, firmware.key)
  shop.set_price(0, none)
  for _ in 0..200 {
    shop.take_random_step(edit rng)
    is_listed = listing.stale_labels(shop.server, shop.now).size == 1
    expect is_listed or shop.device.screen == shop.wanted()
  }

  // It takes at most four wakings for the pieces, one to show them and one to say so.
  for _ in 0..6 { shop.wake(edit rng, percent_lost: 0) }
  expect shop.device.screen == shop.wanted()
  expect listing.stale_labels(shop.server, shop.now).is_empty()
}
