// These tests run the real main on a simulated network, disk and clock.
import codec
import json
import random
import runtime
import tasks
import server/scenarios {
  checkpoint, move_clock, power_loss, send_sigterm, set_disk_fault, start, udp_connect_to, wait,
  write_bytes,
}
import ./firmware { Device }
import ./scenes/shop {
  add_priced, add_unpriced, command, confirm, download, draft, key, launch, listed, offer,
  other_key, pixels, price_since, run_all, send, server_time, set_price, showing, skip_to,
  skip_to_hour, token, transmit, untimed, upload, wake, wake_numbered,
}

with scenarios

pub fn with_server(scenario: fn(), flags: [Text] = []) {
  scenarios.run(
    main,
    settings: [
      "TOKENS=ann:{token}",
      "--radio",
      "127.0.0.1:8091",
      "--staff",
      "127.0.0.1:8090",
      "--data",
      "data",
    ] + flags,
    () => {
      skip_to_hour(12)
      scenario()
    },
  )
}

// ## Settings

// Starts the server again with this setting, and expects it to refuse. Returns what it logged.
fn refusal(setting: Str) -> Text {
  send_sigterm()
  since = checkpoint()
  start([setting])
  expect since.exit_codes() == [2]
  since.log_lines().join("\n")
}

test "an unknown time zone is a bad setting" {
  with_server(() => { expect refusal("TZ=Europe/Lundon").contains("TZ") })
}

test "the server doesn't start with a token of two words, or of over 500 bytes" {
  with_server(() => {
    bad_token = each("0123456789 abcdefghij", "z".repeat(501), "z".repeat(600))
    message = refusal("TOKENS=ann:{token},bob:{bad_token}")
    expect message.contains("TOKENS")
    expect not ["0123456789", "abcdefghij", "zzz"].any(part => message.contains(part))
  })
}

test "two people can sign in, though one has a token of 500 bytes" {
  with_server(() => {
    longest = "z".repeat(500)
    start(["TOKENS=ann:{token},bob:{longest}"])
    expect send("ann", "AUTH {token}") == "OK" and send("bob", "AUTH {longest}\r") == "OK"
  })
}

const token_parts: List<Text> = [
  "",
  "/",
  ":",
  "é",
  "\u{a0}",
  "\{",
  "}",
  "\\",
  "HTTP/1.1",
  " ",
  "\t",
  "\r",
  "\n",
  "\u{c}",
]

// Half are about as long as a token may be. The filler keeps one person's apart from another's.
fn draw_token(edit rng: random.Rng, filler: Str, is_for_json: Bool) -> Text {
  parts = if is_for_json { token_parts + [",", "\""] } else { token_parts }
  (first, second) = (parts[rng.below(9)], parts[rng.below(parts.size)])
  size = [20, 20, 20, 20, 499, 500, 500, 501][rng.below(8)]
  front = "{first}{filler}{second}"
  front + filler.repeat(size - front.size)
}

test "the server starts just when each token is a word of up to 500 bytes, and then all sign in" (
  seed: u64,
  is_json: Bool,
) {
  var rng = random.new(seed), names = Map<Text, Text>()
  for name in ["ann", "bob lee", "cy"].first_items(1 + rng.below(3)) {
    names[draw_token(edit rng, name[..1], is_json)] = name
  }

  pairs = names.map((secret, name) => "{name}:{secret}").join(",")
  setting = "TOKENS={if is_json { json.encode(names) } else { pairs }}"
  with_server(() => {
    if names.all((secret, _) => secret.size <= 500 and secret.bytes.all(byte => byte > ' ')) {
      start([setting])
      for secret, name in names { expect send(name, "AUTH {secret}") == "OK" }
    } else {
      message = refusal(setting)
      expect message.contains("TOKENS")
      expect not ["aaaa", "bbbb", "cccc"].any(part => message.contains(part))
    }
  })
}

// ## Staff

test "a label is added once, and survives a power failure" {
  with_server(() => {
    expect command("ADD 1 296 128 {key}") == "OK"
    power_loss()
    start([])
    expect command("ADD 1 296 128 {key}") == "ERR exists"
  })
}

test "a malformed command is rejected" {
  with_server(() => {
    for arguments in [
      "x 8 8 {key}",
      "4294967296 8 8 {key}",
      "1 0 8 {key}",
      "1 8 1025 {key}",
      "1 8 8 00",
      "1 8 8 not-hex",
    ] {
      expect command("ADD {arguments}") == "ERR bad"
    }

    for line in ["", "ADD 1", "HELLO"] { expect command(line) == "ERR unknown" }
  })
}

test "nothing runs without a good token" {
  with_server(() => {
    first_line = each("AUTH wrong", "AUTH", "ADD 1 8 8 {key}")
    reply = write_bytes("stranger", "{first_line}\nADD 1 8 8 {key}\n", 10s)
    expect reply.bytes() == "ERR denied\n" and reply.is_closed()
    expect command("ADD 1 8 8 {key}") == "OK"
  })
}

test "a price needs a label, a picture of its size, and a start that's still to come" {
  with_server(() => {
    expect command("ADD 1 296 128 {key}") == "OK"
    expect command("ADD 2 128 296 {key}") == "OK"
    expect command("SET 1 2-for-€3 {upload(10)}") == "OK"
    expect command("SET 1 10 {upload(10)} 9999-12-31T23:59:59Z") == "OK"
    expect command("SET 1 10 {upload(10)} 1970-01-01T00:00:00Z") == "ERR past"
    expect command("SET 1 10 {upload(10)} tomorrow") == "ERR bad"
    expect command("SET 1 1\0 {upload(10)}") == "ERR bad"
    expect command("SET 1 10 {upload(10)[..400]}") == "ERR bad"
    expect command("SET 1 10 not*base64") == "ERR bad"
    expect command("SET 2 10 {upload(10)}") == "ERR size"

    expect command("CANCEL 1") == "OK"
    expect command("REMOVE 1") == "OK"
    for line in ["SET 1 10 {upload(10)}", "CANCEL 1", "REMOVE 1"] {
      expect command(line) == "ERR missing"
    }
  })
}

test "a price replaces one that starts at the same moment, though it's written in another zone" {
  with_server(() => {
    _ = showing(19)
    expect command("SET 1 2.19 {upload(21)} 2099-01-01T09:00:00+01:00") == "OK"
    expect command("SET 1 2.29 {upload(22)} 2099-01-01T08:00:00Z") == "OK"
    expect listed("STATUS 1")[1..] == ["next=2.29 starts=2099-01-01T08:00:00.000Z"]
  })
}

// ## Labels

test "a changed price arrives as a patch, over several wakings" {
  with_server(() => {
    var device = showing(10)
    set_price(1, 60)
    expect wake(edit device).size == 8
    expect wake(edit device).size == 3 and device.screen == pixels(10)
    expect wake(edit device) == ["show patch"] and device.screen == pixels(60)
    expect wake(edit device) == ["sleep 60"]
  })
}

test "a label that has lost its picture gets a full image" {
  with_server(() => {
    var device = showing(10)
    device.screen[0] ^= 1
    expect download(edit device) == "show image" and device.screen == pixels(10)
  })
}

test "a label that holds most of a full image finishes it, though its picture becomes known" {
  with_server(() => {
    var device = Device { screen: pixels(10) }
    add_unpriced([1])
    expect command("SET 1 60 {upload(60)} {server_time() + 2m}") == "OK"
    for _ in 0..6 { expect wake(edit device).size == 8 }

    // It lacks two pieces of the image, and the patch has eleven.
    set_price(1, 10)
    expect wake(edit device).size == 2
    wait(2m)
    expect wake(edit device) == ["show image"] and device.screen == pixels(60)
  })
}

test "a label that was added with the wrong size gets no picture" {
  with_server(() => {
    add_priced([1], 10)
    var device = Device { width: 128, height: 296 }
    expect wake(edit device) == ["sleep 60"]
    expect untimed("STALE") == ["1 stale wrong_size wants=10"]
  })
}

test "a SHOW that arrives twice is obeyed once" {
  with_server(() => {
    var device = showing(10)
    set_price(1, 11)
    expect wake(edit device) == ["piece"]
    show = transmit(1, device.wake())[0]
    expect device.obey(show) == "show patch"
    expect device.obey(show) == "ignored" and device.screen == pixels(11)
  })
}

test "a label that's reset just before its SHOW arrives gets the pieces again" {
  with_server(() => {
    var device = showing(10)
    set_price(1, 11)
    expect wake(edit device) == ["piece"]
    show = transmit(1, device.wake())[0]
    device.reset()
    expect device.obey(show) == "ignored" and wake(edit device) == ["piece"]
  })
}

test "a WAKE gets no reply if it's forged, repeated, late or from an unknown label" {
  with_server(() => {
    var device = showing(10), stranger = Device { id: 2 }
    late = device.wake()
    latest = device.wake()
    expect transmit(1, concat([latest[..latest.size - 8], "12345678"])).is_empty()
    expect transmit(1, latest + [0]).is_empty()
    expect transmit(1, latest).size == 1
    for ignored in [latest, late, stranger.wake(), [1]] { expect transmit(1, ignored).is_empty() }
  })
}

test "a WAKE with a good tag and a field out of range is ignored, and its number isn't used up" {
  with_server(() => {
    var device = showing(19)
    expect wake_numbered(edit device, 20) == ["sleep 60"]
    status = command("STATUS 1")
    var faulty: List<Device> = [
      Device { ..device, room: 0 },
      Device { ..device, width: 0 },
      Device { ..device, height: 1025 },
    ]
    for edit sender in faulty { expect wake_numbered(edit sender, 21).is_empty() }
    expect command("STATUS 1") == status
    expect wake_numbered(edit device, 21) == ["sleep 60"]
  })
}

// ## Ghosting

test "by day, every ninth change gets a full refresh" {
  with_server(() => {
    var device = showing(10), ghosts = List<u8>()
    for price in 11..=20 {
      set_price(1, price)
      expect download(edit device) == "show patch"
      ghosts.push(device.ghosts)
    }

    expect ghosts == [1, 2, 3, 4, 5, 6, 7, 8, 0, 1]
  })
}

test "a ghosted label is cleaned once, in the quiet hours" {
  with_server(() => {
    var device = showing(10)
    device.ghosts = 3
    for hour in [1, 5] {
      skip_to_hour(hour)
      expect wake(edit device) == ["sleep 60"]
    }

    skip_to_hour(2)
    expect wake(edit device) == ["clean"]
    expect wake(edit device) == ["sleep 60"]
  })
}

test "the quiet hours can be moved, and may run past midnight" {
  with_server(flags: ["--quiet-from", "22", "--quiet-until", "1"], () => {
    var device = showing(10)
    for (hour, order) in [
      (21, "sleep 60"),
      (22, "clean"),
      (0, "clean"),
      (1, "sleep 60"),
      (2, "sleep 60"),
    ] {
      device.ghosts = 3
      skip_to_hour(hour)
      expect wake(edit device) == [order]
    }
  })
}

// ## Listings

test "a label is stale until it confirms the new picture" {
  with_server(() => {
    var device = showing(10)
    expect listed("STALE").is_empty()
    set_price(1, 20)
    expect untimed("STALE") == ["1 stale ok shows=10 wants=20"]
    expect download(edit device) == "show patch"
    expect untimed("STALE") == ["1 stale ok shows=10 told=20 wants=20"]
    expect wake(edit device) == ["sleep 60"]
    expect listed("STALE").is_empty()
  })
}

test "a price that's put back just after a SHOW is stale, whether or not the label heard it" {
  with_server(() => {
    var device = showing(10)
    set_price(1, 11)
    expect wake(edit device) == ["piece"]
    show = transmit(1, device.wake())[0]
    was_heard = each(true, false)
    if was_heard { expect device.obey(show) == "show patch" }

    set_price(1, 10)
    expect untimed("STALE") == ["1 stale ok shows=10 told=11 wants=10"]
    expect download(edit device) == if was_heard { "show patch" } else { "sleep 60" }
    expect device.obey(show) == "ignored" and device.screen == pixels(10)
  })
}

test "a SHOW that's on its way when the price changes is obeyed, and the label stays stale" {
  with_server(() => {
    var device = showing(10)
    set_price(1, 11)
    expect wake(edit device) == ["piece"]
    show = transmit(1, device.wake())[0]
    set_price(1, 12)
    expect device.obey(show) == "show patch" and device.screen == pixels(11)
    expect wake(edit device) == ["piece"]
    expect untimed("STALE") == ["1 stale ok shows=11 wants=12"]
    expect wake(edit device) == ["show patch"] and device.screen == pixels(12)
  })
}

test "stale labels are listed oldest first, with what holds them up" {
  with_server(() => {
    var weak = showing(10, id: 1)
    _ = showing(10, id: 2)
    expect command("ADD 3 8 8 {key}") == "OK"
    expect command("SET 2 20 {upload(20)} {server_time() + 1m}") == "OK"
    move_clock(10m)
    set_price(1, 30)
    weak.millivolts = 2300
    expect wake(edit weak) == ["sleep 60"]

    (one, two) = ("1 stale low_battery shows=10 wants=30", "2 stale silent shows=10 wants=20")
    expect untimed("STALE") == [two, one, "3 unpriced silent"]
    expect untimed("LIST") == [one, two, "3 unpriced silent"]
  })
}

test "a label with the right picture is stale if it's the wrong size, but not for a low battery" {
  with_server(() => {
    var device = Device { ..showing(19), width: 295, millivolts: 2399 }
    expect wake(edit device) == ["sleep 60"] and untimed("STALE") == ["1 stale wrong_size wants=19"]
    device.width = 296
    expect wake(edit device) == ["sleep 60"] and listed("STALE").is_empty()
    expect untimed("LIST") == ["1 current low_battery shows=19 wants=19"]
  })
}

test "unpriced labels come after the stale ones, with the lowest id first" {
  with_server(() => {
    add_unpriced([9, 3, 5, 7])
    set_price(7, 10)
    wait(1s)
    set_price(5, 10)
    stale: List<Text> = ["7 stale silent wants=10", "5 stale silent wants=10"]
    expect untimed("STALE") == stale + ["3 unpriced silent", "9 unpriced silent"]

    // That holds even if the clock is set back to before those prices started.
    move_clock(-1h)
    for id in [4_294_967_295, 256, 10] { expect command("ADD {id} 8 8 {key}") == "OK" }
    unpriced = [3, 9, 10, 256, 4_294_967_295].map(id => "{id} unpriced silent")
    expect untimed("STALE") == stale + unpriced
  })
}

test "a label whose only price is upcoming is unpriced, and then stale until it confirms it" {
  with_server(() => {
    var device = Device { id: 4, room: 17 }
    add_unpriced([4])
    expect command("SET 4 10 {upload(10)} {server_time() + 5s}") == "OK"
    expect download(edit device).starts_with("sleep") and device.pieces.size == 50
    expect untimed("STALE") == ["4 unpriced ok"]
    wait(5s)
    expect untimed("STALE") == ["4 stale ok wants=10"]
    expect wake(edit device) == ["show image"]
    expect wake(edit device) == ["sleep 60"] and listed("STALE").is_empty()
  })
}

test "a spare label comes off the stale list once it's blank, or removed" {
  with_server(() => {
    var device = Device { id: 6 }
    white = List.filled(37 * 128, u8(0))
    add_unpriced([6])
    expect command("SET 6 spare {codec.base64(concat(["P4 296 128\n", white]))}") == "OK"
    expect download(edit device) == "show image" and device.screen == white
    expect wake(edit device) == ["sleep 60"] and listed("STALE").is_empty()

    add_unpriced([8])
    expect command("REMOVE 8") == "OK"
    expect listed("STALE").is_empty()
    expect untimed("LIST") == ["6 current ok shows=spare wants=spare"]
  })
}

test "an upcoming price is sent ahead, and shown when it starts unless it's canceled" {
  with_server(() => {
    var device = showing(10)
    starts = server_time() + 2m
    expect command("SET 1 60 {upload(60)} {starts}") == "OK"
    expect download(edit device) == "sleep 60"
    expect untimed("STATUS 1") == ["1 current ok shows=10 wants=10", "next=60"]
    expect listed("STATUS 1")[1] == "next=60 starts={starts}"

    is_canceled = each(true, false)
    if is_canceled { expect command("CANCEL 1") == "OK" }
    wait(2m)
    expect wake(edit device) == [if is_canceled { "sleep 60" } else { "show patch" }]
    expect device.screen == pixels(if is_canceled { 10 } else { 60 })
  })
}

test "a price starts on time for the label and for each command, though the label is asleep" {
  with_server(() => {
    var device = showing(10)
    starts = server_time() + 1m
    expect command("SET 1 11 {upload(11)} {starts}") == "OK"
    expect wake(edit device) == ["piece"]

    move_clock(starts - 1500ms - server_time())
    expect wake(edit device) == ["sleep 2"]
    expect listed("STALE").is_empty() and listed("STATUS 1").size == 2

    move_clock(starts - server_time())
    behind = "1 stale ok shows=10 wants=11"
    match each("STALE", "LIST", "STATUS 1", "CANCEL 1") {
      "CANCEL 1" => expect command("CANCEL 1") == "OK"  // It's too late to cancel it.
      listing => expect untimed(listing) == [behind]
    }

    expect wake(edit device) == ["show patch"] and device.screen == pixels(11)
  })
}

// ## A fast clock

test "after a fast clock, STALE lists the labels whose prices it changed" {
  with_server(() => {
    var devices = [u32(1), 2, 3].map(id => showing(19, id))
    add_unpriced([4])
    add_priced([5], 19)
    t = server_time()
    expect command("SET 1 21 {upload(21)} {t + 20h}") == "OK"
    launch("x", t + 1h, t + 2h, [2], 14)

    skip_to(t + 24h)
    _ = wake(edit devices[0])
    wait(3s)
    skip_to(t + 5s)
    confirm(edit devices[0], 21)

    (one, two) = ("1 early ok shows=21 wants=21", "2 early ok shows=19 wants=19")
    for _ in 0..2 {
      expect untimed("STALE") == ["5 stale silent wants=19", one, two, "4 unpriced silent"]
      expect untimed("LIST")[..3] == [one, two, "3 current ok shows=19 wants=19"]
      expect untimed("STATUS 1") == [one] and (price_since(1), price_since(2)) == (t + 20h, t + 2h)
      start([])
    }

    set_price(1, 19)
    expect untimed("STATUS 1") == ["1 stale ok shows=21 wants=19"]
    confirm(edit devices[0], 19)
    expect untimed("STATUS 1") == ["1 current ok shows=19 wants=19"]

    skip_to(t + 2h - 61s)
    expect untimed("STATUS 2") == ["2 early silent shows=19 wants=19"]
    skip_to(t + 2h - 60s)
    expect untimed("STATUS 2") == ["2 current silent shows=19 wants=19"]
  })
}

test "an offer that a fast clock started is early, until its promotion is dropped" {
  with_server(() => {
    var device = showing(19)
    t = server_time()
    launch("x", t + 1h, t + 3h, [1], 14)
    skip_to(t + 2h)
    wait(3s)
    skip_to(t + 5s)
    confirm(edit device, 14)
    expect untimed("STALE") == ["1 early ok shows=14 wants=14"] and price_since(1) == t + 1h
    expect untimed("PROMOS") == ["x running labels=1"]

    expect command("DROP x") == "OK"
    expect untimed("STALE") == ["1 stale ok shows=14 wants=19"] and price_since(1) <= server_time()
    confirm(edit device, 19)
    expect listed("STALE").is_empty()
  })
}

// ## A busy server

// Adds labels of one byte each, with a price that they have yet to collect.
fn crowd(count: Int) -> List<Device> {
  file = codec.base64("P4 8 1\nx")
  ids = List.filled_by(count, id => u32(id))
  run_all(ids.flat_map(id => ["ADD {id} 8 1 {key}", "SET {id} 10 {file}"]))
  ids.map(id => Device { id, width: 8, height: 1 })
}

// Wakes a label, which listens for a second. Nothing may come in the `pause` after that.
fn wake_briefly(edit device: Device, pause: Duration) {
  connection = "label-{device.id}"
  udp_connect_to(connection, 8091)
  reply = write_bytes(connection, device.wake(), 1s).bytes()
  if not reply.is_empty() { expect device.obey(reply) != "ignored" }
  expect write_bytes(connection, [], pause).bytes().is_empty()
}

fn wake_together(edit devices: [Device]) {
  tasks.each(edit devices, (_, edit device) => wake_briefly(edit device, pause: 4s))
}

test "whatever holds the server up, a reply comes while its label listens, or not at all" {
  with_server(() => {
    var devices = crowd(each(1, 150))
    delay = each(0ms, 300ms, 600ms, 950ms, 1100ms, 3s)
    match each("disk", "machine") {
      "disk" => set_disk_fault(:slow(delay))
      else => scenarios.main_host().pause(delay)
    }

    wake_together(edit devices)
    set_disk_fault(:ok)
    for _ in 0..2 { wake_together(edit devices) }
    expect devices.all(device => device.screen == "x".bytes)
  })
}

test "labels that keep waking together take turns, so that each gets its price" {
  with_server(() => {
    var devices = crowd(256)  // A simulated socket holds no more.
    set_disk_fault(:slow(300ms))

    // About half are answered each time, and each needs a piece and then a SHOW.
    for _ in 0..6 { wake_together(edit devices) }
    expect devices.all(device => device.screen == "x".bytes)
  })
}

test "prices keep arriving on a slow disk, though WAKEs never stop coming" {
  with_server(() => {
    var devices = crowd(20)
    set_disk_fault(:slow(100ms + 20ms * each(0..35)))
    tasks.each(edit devices, (at, edit device) => {
      wait(100ms * at)
      for _ in 0..60 {
        if device.screen.is_empty() { wake_briefly(edit device, pause: 1s) }
      }
    })

    expect devices.all(device => device.screen == "x".bytes)
  })
}

// ## Short memory

test "with data that fills the memory, a command works or gets `full`, and no price is lost" {
  with_server(() => {
    var device = showing(10)
    set_price(1, 60)
    t = server_time()
    run_all(["SET 1 20 {upload(20)} {t + 1h}"] + draft("x", t + 1h, t + 2h, [1], 14))
    runtime.simulate_memory_shortage(true)

    (line, reply) = each(
      ("ADD 2 296 128 {key}", "ERR full"),
      ("KEY 9 abc", "ERR bad"),
      ("KEY 9 {other_key}", "ERR full"),
      ("SET 1 11 {upload(11)}", "ERR full"),
      ("PROMO y {t} {t + 1h}", "ERR full"),
      (offer("x", 1, 12), "ERR full"),
      ("LAUNCH x", "OK"),
      ("CANCEL 1", "OK"),
      ("UNTIL x {t + 3h}", "OK"),
      ("DROP x", "OK"),
    )

    expect command(line) == reply
    runtime.simulate_memory_shortage(false)
    confirm(edit device, 60)
    expect listed("STALE").is_empty()

    runtime.simulate_memory_shortage(true)
    expect command("REMOVE 1") == "OK"
  })
}

// ## Races and failures

test "a transfer carries on from where it was after a restart" {
  with_server(() => {
    var device = showing(10)
    set_price(1, 60)
    expect wake(edit device).size == 8

    since = checkpoint()
    send_sigterm()
    expect since.exit_codes() == [0]
    start([])
    expect wake(edit device).size == 3
    expect wake(edit device) == ["show patch"] and device.screen == pixels(60)
  })
}

test "a SHOW that can't be saved isn't sent" {
  with_server(() => {
    var device = showing(10)
    set_price(1, 11)
    expect wake(edit device) == ["piece"]
    set_disk_fault(:full)
    expect wake(edit device).is_empty()
    set_disk_fault(:ok)
    expect wake(edit device) == ["show patch"]
  })
}

test "when two people set a price as the label wakes, it ends with the one that's listed" {
  with_server(() => {
    var device = showing(10)
    set_price(1, 11)
    expect wake(edit device) == ["piece"]
    _ = simulate(
      only: [],
      () => tasks.all(
        () => {
          wait(100ms)  // That's how long they take to sign in.
          wake(edit device)
        },
        () => tasks.map(
          [12, 13],
          price => command("SET 1 {price} {upload(price)}", "staff-{price}"),
        ),
      ),
    )
    expect device.screen == pixels(10) or device.screen == pixels(11)

    expect download(edit device) == "show patch" and wake(edit device) == ["sleep 60"]
    winner = [12, 13].first_where(price => device.screen == pixels(price)) else panic("neither won")
    expect untimed("LIST") == ["1 current ok shows={winner} wants={winner}"]
  })
}

// This runs many times, with a crash, a power loss or a bad disk at each step of `simulate`.
test "whatever fails, a label shows a whole price, and one that was accepted reaches it" {
  with_server(() => {
    var device = showing(10)
    reply = simulate(() => {
      answer = command("SET 1 11 {upload(11)}")
      for _ in 0..3 {
        _ = wake(edit device)
        expect device.screen == pixels(10) or device.screen == pixels(11)
      }

      answer
    })

    wait(1s)  // The server may still be held up by a slow write.
    must_be_kept = reply == "OK" or device.screen == pixels(11)
    for _ in 0..3 { _ = wake(edit device) }
    price = if must_be_kept or device.screen != pixels(10) { 11 } else { 10 }
    expect device.screen == pixels(price)
    expect untimed("LIST") == ["1 current ok shows={price} wants={price}"]
  })
}
