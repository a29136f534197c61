// What the scenes share. Each runs the real main on a simulated network, disk and clock, and plays
// the shop's staff and its labels.
import codec
import time
import server/scenarios { checkpoint, move_clock, udp_connect_to, write_bytes }
import ../drawing { Block, usual_panel }
import ../firmware { Device }

pub const token = "0123456789abcdefghij"
pub const key = "000102030405060708090a0b0c0d0e0f"
pub const other_key = "f0e1d2c3b4a5968778695a4b3c2d1e0f"

// ## The clock

pub fn server_time() -> Moment { Moment.from_ms(checkpoint().at) }

pub fn skip_to(moment: Moment) { move_clock(moment - server_time()) }

// Moves the server's clock to that hour of the next day.
pub fn skip_to_hour(hour: Int) {
  now = server_time()
  move_clock(now.round_down(24h) + 1h * (24 + hour) - now)
}

// ## Pictures

// Each price's picture is a block with that many rows.
pub fn pixels(price: Int) -> List<u8> {
  drawing.with_blocks(usual_panel, [Block { x: 80, y: 0, width: 160, height: price }]).bytes
}

pub fn upload(price: Int) -> Text { codec.base64(concat(["P4 296 128\n", pixels(price)])) }

// ## Commands

pub fn send(connection: Str, line: Str) -> Text {
  write_bytes(connection, "{line}\n", 10s).bytes().utf8_lossy().trim_end()
}

// Signs in, runs one command and hangs up. The reply is empty if there wasn't one.
pub fn command(line: Str, connection: Str = "staff") -> Text {
  reply = if send(connection, "AUTH {token}") == "OK" { send(connection, line) } else { "" }
  scenarios.close(connection)
  reply
}

// Runs the commands together, which takes less of a scene's time, and expects each to get OK.
pub fn run_all(lines: [Text]) {
  expected = "OK\n".repeat(1 + lines.size)
  sent = "AUTH {token}\n{lines.join("\n")}\n"
  replies = scenarios.write_bytes_until("staff", sent, 10s, it => it.bytes().size >= expected.size)
  expect replies.bytes().utf8_lossy() == expected
  scenarios.close("staff")
}

pub fn set_price(id: u32, price: Int) { expect command("SET {id} {price} {upload(price)}") == "OK" }

pub fn offer(name: Str, id: u32, price: Int) -> Text { "OFFER {name} {id} {price} {upload(price)}" }

// The commands that make a draft, and offer each of the labels that price.
pub fn draft(name: Str, starts: Moment, ends: Moment, ids: [u32], price: Int) -> List<Text> {
  ["PROMO {name} {starts} {ends}"] + ids.map(id => offer(name, id, price))
}

pub fn launch(name: Str, starts: Moment, ends: Moment, ids: [u32], price: Int) {
  run_all(draft(name, starts, ends, ids, price) + ["LAUNCH {name}"])
}

// ## Listings

// Returns the lines of a listing, just as they were sent.
pub fn listed(line: Str) -> List<Text> {
  reply = command(line)
  lines = reply.lines()
  expect lines[0] == "OK {lines.size - 1}"
  lines[1..].map(it => "{it}")
}

// Returns the lines of a listing, without any of their times.
pub fn untimed(line: Str) -> List<Text> {
  listed(line).map(it => it.split(' ').filter(field => not is_time(field)).join(" "))
}

fn is_time(field: Str) -> Bool { field.cut('=').0 is "since" | "heard" | "starts" | "ends" }

pub fn price_since(id: u32) -> Moment {
  status = command("STATUS {id}")
  field = status.words().filter_map(word => word.strip_prefix("since="))[0]
  time.parse(field) else panic("it's a time")
}

// ## Wakings

// Sends a datagram from a label's address, and returns the replies.
pub fn transmit(id: u32, datagram: [u8]) -> List<List<u8>> {
  udp_connect_to("label-{id}", 8091)
  var replies = List<List<u8>>(), reply = write_bytes("label-{id}", datagram, 200ms).bytes()
  while not reply.is_empty() {
    replies.push(reply)
    reply = write_bytes("label-{id}", [], 10ms).bytes()
  }

  replies
}

// Wakes a label once, and returns what each reply told it.
pub fn wake(edit device: Device) -> List<Text> {
  replies = transmit(device.id, device.wake())
  replies.map(reply => device.obey(reply))
}

pub fn wake_numbered(edit device: Device, number: u32) -> List<Text> {
  device.waking = number - 1
  wake(edit device)
}

// Wakes a label until it gets something other than pieces, and returns that.
pub fn download(edit device: Device) -> Text {
  for _ in 0..100 {
    if wake(edit device) is [order] and order != "piece" { return order }
  }

  panic("the transfer doesn't end")
}

// Wakes a label until it's told to sleep, and returns for how long.
pub fn settle(edit device: Device) -> Duration {
  for _ in 0..10 {
    if download(edit device).strip_prefix("sleep ") is some(seconds) {
      return 1s * (seconds.to_int() else panic("it's a number"))
    }
  }

  panic("it never sleeps")
}

pub fn confirm(edit device: Device, price: Int) {
  _ = settle(edit device)
  expect device.screen == pixels(price)
}

// What the label would show if it applied the patch that it holds.
pub fn held_picture(device: Device) -> List<u8> {
  firmware.patched(device.screen, 296, device.pieces.values().flat_map(piece => piece))
}

// ## Places to start from

pub fn add_unpriced(ids: [u32]) { run_all(ids.map(id => "ADD {id} 296 128 {key}")) }

// Adds labels with a price that they have yet to collect.
pub fn add_priced(ids: [u32], price: Int) {
  run_all(ids.flat_map(id => ["ADD {id} 296 128 {key}", "SET {id} {price} {upload(price)}"]))
}

// Adds a label, and has it show and confirm a price.
pub fn showing(price: Int, id: u32 = 1) -> Device {
  expect command("ADD {id} 296 128 {key}") == "OK"
  set_price(id, price)
  var device = Device { id }
  expect download(edit device) == "show image"
  expect wake(edit device) == ["sleep 60"] and device.screen == pixels(price)
  device
}

// Sets up labels whose regular price is 19, and that have confirmed the 14 of `week`. It began a
// minute before the moment that's returned, and ends that long after it.
pub fn running_week(ids: [u32], lasts: Duration) -> (List<Device>, Moment) {
  var devices = ids.map(id => showing(19, id))
  t = server_time() + 30s
  launch("week", t - 60s, t + lasts, ids, 14)
  for edit device in devices { confirm(edit device, 14) }
  skip_to(t)
  (devices, t)
}
