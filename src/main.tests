// These tests run the real main on a simulated network, disk and clock.
import codec
import json
import random
import runtime
import tasks
import time
import server/scenarios {
  checkpoint, move_clock, power_loss, send_sigterm, set_disk_fault, start, udp_connect_to, wait,
  write_bytes,
}
import ./firmware { Device }
import ./scenes/shop {
  add_priced, add_unpriced, command, confirm, download, draft, held_picture, key, launch, listed,
  offer, other_key, pixels, price_since, run_all, running_week, send, server_time, set_price,
  settle, showing, skip_to, skip_to_hour, token, transmit, untimed, upload, wake, wake_numbered,
}

with scenarios

pub fn with_server(scenario: fn(), flags: [Text] = []) {
  scenarios.run(
    main,
    settings: [
      "TOKENS=ann:{token}",
      "--radio",
      "127.0.0.1:8091",
      "--staff",
      "127.0.0.1:8090",
      "--data",
      "data",
    ] + flags,
    () => {
      skip_to_hour(12)
      scenario()
    },
  )
}

// ## Settings

// Starts the server again with this setting, and expects it to refuse. Returns what it logged.
fn refusal(setting: Str) -> Text {
  send_sigterm()
  since = checkpoint()
  start([setting])
  expect since.exit_codes() == [2]
  since.log_lines().join("\n")
}

test "an unknown time zone is a bad setting" {
  with_server(() => { expect refusal("TZ=Europe/Lundon").contains("TZ") })
}

test "the server doesn't start with a token of two words, or of over 500 bytes" {
  with_server(() => {
    bad_token = each("0123456789 abcdefghij", "z".repeat(501), "z".repeat(600))
    message = refusal("TOKENS=ann:{token},bob:{bad_token}")
    expect message.contains("TOKENS")
    expect not ["0123456789", "abcdefghij", "zzz"].any(part => message.contains(part))
  })
}

test "two people can sign in, though one has a token of 500 bytes" {
  with_server(() => {
    longest = "z".repeat(500)
    start(["TOKENS=ann:{token},bob:{longest}"])
    expect send("ann", "AUTH {token}") == "OK" and send("bob", "AUTH {longest}\r") == "OK"
  })
}

const token_parts: List<Text> = [
  "",
  "/",
  ":",
  "é",
  "\u{a0}",
  "\{",
  "}",
  "\\",
  "HTTP/1.1",
  " ",
  "\t",
  "\r",
  "\n",
  "\u{c}",
]

// Half are about as long as a token may be. The filler keeps one person's apart from another's.
fn draw_token(edit rng: random.Rng, filler: Str, is_for_json: Bool) -> Text {
  parts = if is_for_json { token_parts + [",", "\""] } else { token_parts }
  (first, second) = (parts[rng.below(9)], parts[rng.below(parts.size)])
  size = [20, 20, 20, 20, 499, 500, 500, 501][rng.below(8)]
  front = "{first}{filler}{second}"
  front + filler.repeat(size - front.size)
}

test "the server starts just when each token is a word of up to 500 bytes, and then all sign in" (
  seed: u64,
  is_json: Bool,
) {
  var rng = random.new(seed), names = Map<Text, Text>()
  for name in ["ann", "bob lee", "cy"].first_items(1 + rng.below(3)) {
    names[draw_token(edit rng, name[..1], is_json)] = name
  }

  pairs = names.map((secret, name) => "{name}:{secret}").join(",")
  setting = "TOKENS={if is_json { json.encode(names) } else { pairs }}"
  with_server(() => {
    if names.all((secret, _) => secret.size <= 500 and secret.bytes.all(byte => byte > ' ')) {
      start([setting])
      for secret, name in names { expect send(name, "AUTH {secret}") == "OK" }
    } else {
      message = refusal(setting)
      expect message.contains("TOKENS")
      expect not ["aaaa", "bbbb", "cccc"].any(part => message.contains(part))
    }
  })
}

// ## Staff

test "a label is added once, and survives a power failure" {
  with_server(() => {
    expect command("ADD 1 296 128 {key}") == "OK"
    power_loss()
    start([])
    expect command("ADD 1 296 128 {key}") == "ERR exists"
  })
}

test "a malformed command is rejected" {
  with_server(() => {
    for arguments in [
      "x 8 8 {key}",
      "4294967296 8 8 {key}",
      "1 0 8 {key}",
      "1 8 1025 {key}",
      "1 8 8 00",
      "1 8 8 not-hex",
    ] {
      expect command("ADD {arguments}") == "ERR bad"
    }

    for line in ["", "ADD 1", "HELLO"] { expect command(line) == "ERR unknown" }
  })
}

test "nothing runs without a good token" {
  with_server(() => {
    first_line = each("AUTH wrong", "AUTH", "ADD 1 8 8 {key}")
    reply = write_bytes("stranger", "{first_line}\nADD 1 8 8 {key}\n", 10s)
    expect reply.bytes() == "ERR denied\n" and reply.is_closed()
    expect command("ADD 1 8 8 {key}") == "OK"
  })
}

test "a price needs a label, a picture of its size, and a start that's still to come" {
  with_server(() => {
    expect command("ADD 1 296 128 {key}") == "OK"
    expect command("ADD 2 128 296 {key}") == "OK"
    expect command("SET 1 2-for-€3 {upload(10)}") == "OK"
    expect command("SET 1 10 {upload(10)} 9999-12-31T23:59:59Z") == "OK"
    expect command("SET 1 10 {upload(10)} 1970-01-01T00:00:00Z") == "ERR past"
    expect command("SET 1 10 {upload(10)} tomorrow") == "ERR bad"
    expect command("SET 1 1\0 {upload(10)}") == "ERR bad"
    expect command("SET 1 10 {upload(10)[..400]}") == "ERR bad"
    expect command("SET 1 10 not*base64") == "ERR bad"
    expect command("SET 2 10 {upload(10)}") == "ERR size"

    expect command("CANCEL 1") == "OK"
    expect command("REMOVE 1") == "OK"
    for line in ["SET 1 10 {upload(10)}", "CANCEL 1", "REMOVE 1"] {
      expect command(line) == "ERR missing"
    }
  })
}

test "a price replaces one that starts at the same moment, though it's written in another zone" {
  with_server(() => {
    _ = showing(19)
    expect command("SET 1 2.19 {upload(21)} 2099-01-01T09:00:00+01:00") == "OK"
    expect command("SET 1 2.29 {upload(22)} 2099-01-01T08:00:00Z") == "OK"
    expect listed("STATUS 1")[1..] == ["next=2.29 starts=2099-01-01T08:00:00.000Z"]
  })
}

// ## Labels

test "a changed price arrives as a patch, over several wakings" {
  with_server(() => {
    var device = showing(10)
    set_price(1, 60)
    expect wake(edit device).size == 8
    expect wake(edit device).size == 3 and device.screen == pixels(10)
    expect wake(edit device) == ["show patch"] and device.screen == pixels(60)
    expect wake(edit device) == ["sleep 60"]
  })
}

test "a label that has lost its picture gets a full image" {
  with_server(() => {
    var device = showing(10)
    device.screen[0] ^= 1
    expect download(edit device) == "show image" and device.screen == pixels(10)
  })
}

test "a label that holds most of a full image finishes it, though its picture becomes known" {
  with_server(() => {
    var device = Device { screen: pixels(10) }
    add_unpriced([1])
    expect command("SET 1 60 {upload(60)} {server_time() + 2m}") == "OK"
    for _ in 0..6 { expect wake(edit device).size == 8 }

    // It lacks two pieces of the image, and the patch has eleven.
    set_price(1, 10)
    expect wake(edit device).size == 2
    wait(2m)
    expect wake(edit device) == ["show image"] and device.screen == pixels(60)
  })
}

test "a label that was added with the wrong size gets no picture" {
  with_server(() => {
    add_priced([1], 10)
    var device = Device { width: 128, height: 296 }
    expect wake(edit device) == ["sleep 60"]
    expect untimed("STALE") == ["1 stale wrong_size wants=10"]
  })
}

test "a SHOW that arrives twice is obeyed once" {
  with_server(() => {
    var device = showing(10)
    set_price(1, 11)
    expect wake(edit device) == ["piece"]
    show = transmit(1, device.wake())[0]
    expect device.obey(show) == "show patch"
    expect device.obey(show) == "ignored" and device.screen == pixels(11)
  })
}

test "a label that's reset just before its SHOW arrives gets the pieces again" {
  with_server(() => {
    var device = showing(10)
    set_price(1, 11)
    expect wake(edit device) == ["piece"]
    show = transmit(1, device.wake())[0]
    device.reset()
    expect device.obey(show) == "ignored" and wake(edit device) == ["piece"]
  })
}

test "a WAKE gets no reply if it's forged, repeated, late or from an unknown label" {
  with_server(() => {
    var device = showing(10), stranger = Device { id: 2 }
    late = device.wake()
    latest = device.wake()
    expect transmit(1, concat([latest[..latest.size - 8], "12345678"])).is_empty()
    expect transmit(1, latest + [0]).is_empty()
    expect transmit(1, latest).size == 1
    for ignored in [latest, late, stranger.wake(), [1]] { expect transmit(1, ignored).is_empty() }
  })
}

test "a WAKE with a good tag and a field out of range is ignored, and its number isn't used up" {
  with_server(() => {
    var device = showing(19)
    expect wake_numbered(edit device, 20) == ["sleep 60"]
    status = command("STATUS 1")
    var faulty: List<Device> = [
      Device { ..device, room: 0 },
      Device { ..device, width: 0 },
      Device { ..device, height: 1025 },
    ]
    for edit sender in faulty { expect wake_numbered(edit sender, 21).is_empty() }
    expect command("STATUS 1") == status
    expect wake_numbered(edit device, 21) == ["sleep 60"]
  })
}

// ## Ghosting

test "by day, every ninth change gets a full refresh" {
  with_server(() => {
    var device = showing(10), ghosts = List<u8>()
    for price in 11..=20 {
      set_price(1, price)
      expect download(edit device) == "show patch"
      ghosts.push(device.ghosts)
    }

    expect ghosts == [1, 2, 3, 4, 5, 6, 7, 8, 0, 1]
  })
}

test "a ghosted label is cleaned once, in the quiet hours" {
  with_server(() => {
    var device = showing(10)
    device.ghosts = 3
    for hour in [1, 5] {
      skip_to_hour(hour)
      expect wake(edit device) == ["sleep 60"]
    }

    skip_to_hour(2)
    expect wake(edit device) == ["clean"]
    expect wake(edit device) == ["sleep 60"]
  })
}

test "the quiet hours can be moved, and may run past midnight" {
  with_server(flags: ["--quiet-from", "22", "--quiet-until", "1"], () => {
    var device = showing(10)
    for (hour, order) in [
      (21, "sleep 60"),
      (22, "clean"),
      (0, "clean"),
      (1, "sleep 60"),
      (2, "sleep 60"),
    ] {
      device.ghosts = 3
      skip_to_hour(hour)
      expect wake(edit device) == [order]
    }
  })
}

// ## Listings

test "a label is stale until it confirms the new picture" {
  with_server(() => {
    var device = showing(10)
    expect listed("STALE").is_empty()
    set_price(1, 20)
    expect untimed("STALE") == ["1 stale ok shows=10 wants=20"]
    expect download(edit device) == "show patch"
    expect untimed("STALE") == ["1 stale ok shows=10 told=20 wants=20"]
    expect wake(edit device) == ["sleep 60"]
    expect listed("STALE").is_empty()
  })
}

test "a price that's put back just after a SHOW is stale, whether or not the label heard it" {
  with_server(() => {
    var device = showing(10)
    set_price(1, 11)
    expect wake(edit device) == ["piece"]
    show = transmit(1, device.wake())[0]
    was_heard = each(true, false)
    if was_heard { expect device.obey(show) == "show patch" }

    set_price(1, 10)
    expect untimed("STALE") == ["1 stale ok shows=10 told=11 wants=10"]
    expect download(edit device) == if was_heard { "show patch" } else { "sleep 60" }
    expect device.obey(show) == "ignored" and device.screen == pixels(10)
  })
}

test "a SHOW that's on its way when the price changes is obeyed, and the label stays stale" {
  with_server(() => {
    var device = showing(10)
    set_price(1, 11)
    expect wake(edit device) == ["piece"]
    show = transmit(1, device.wake())[0]
    set_price(1, 12)
    expect device.obey(show) == "show patch" and device.screen == pixels(11)
    expect wake(edit device) == ["piece"]
    expect untimed("STALE") == ["1 stale ok shows=11 wants=12"]
    expect wake(edit device) == ["show patch"] and device.screen == pixels(12)
  })
}

test "stale labels are listed oldest first, with what holds them up" {
  with_server(() => {
    var weak = showing(10, id: 1)
    _ = showing(10, id: 2)
    expect command("ADD 3 8 8 {key}") == "OK"
    expect command("SET 2 20 {upload(20)} {server_time() + 1m}") == "OK"
    move_clock(10m)
    set_price(1, 30)
    weak.millivolts = 2300
    expect wake(edit weak) == ["sleep 60"]

    (one, two) = ("1 stale low_battery shows=10 wants=30", "2 stale silent shows=10 wants=20")
    expect untimed("STALE") == [two, one, "3 unpriced silent"]
    expect untimed("LIST") == [one, two, "3 unpriced silent"]
  })
}

test "a label with the right picture is stale if it's the wrong size, but not for a low battery" {
  with_server(() => {
    var device = Device { ..showing(19), width: 295, millivolts: 2399 }
    expect wake(edit device) == ["sleep 60"] and untimed("STALE") == ["1 stale wrong_size wants=19"]
    device.width = 296
    expect wake(edit device) == ["sleep 60"] and listed("STALE").is_empty()
    expect untimed("LIST") == ["1 current low_battery shows=19 wants=19"]
  })
}

test "unpriced labels come after the stale ones, with the lowest id first" {
  with_server(() => {
    add_unpriced([9, 3, 5, 7])
    set_price(7, 10)
    wait(1s)
    set_price(5, 10)
    stale: List<Text> = ["7 stale silent wants=10", "5 stale silent wants=10"]
    expect untimed("STALE") == stale + ["3 unpriced silent", "9 unpriced silent"]

    // That holds even if the clock is set back to before those prices started.
    move_clock(-1h)
    for id in [4_294_967_295, 256, 10] { expect command("ADD {id} 8 8 {key}") == "OK" }
    unpriced = [3, 9, 10, 256, 4_294_967_295].map(id => "{id} unpriced silent")
    expect untimed("STALE") == stale + unpriced
  })
}

test "a label whose only price is upcoming is unpriced, and then stale until it confirms it" {
  with_server(() => {
    var device = Device { id: 4, room: 17 }
    add_unpriced([4])
    expect command("SET 4 10 {upload(10)} {server_time() + 5s}") == "OK"
    expect download(edit device).starts_with("sleep") and device.pieces.size == 50
    expect untimed("STALE") == ["4 unpriced ok"]
    wait(5s)
    expect untimed("STALE") == ["4 stale ok wants=10"]
    expect wake(edit device) == ["show image"]
    expect wake(edit device) == ["sleep 60"] and listed("STALE").is_empty()
  })
}

test "a spare label comes off the stale list once it's blank, or removed" {
  with_server(() => {
    var device = Device { id: 6 }
    white = List.filled(37 * 128, u8(0))
    add_unpriced([6])
    expect command("SET 6 spare {codec.base64(concat(["P4 296 128\n", white]))}") == "OK"
    expect download(edit device) == "show image" and device.screen == white
    expect wake(edit device) == ["sleep 60"] and listed("STALE").is_empty()

    add_unpriced([8])
    expect command("REMOVE 8") == "OK"
    expect listed("STALE").is_empty()
    expect untimed("LIST") == ["6 current ok shows=spare wants=spare"]
  })
}

test "an upcoming price is sent ahead, and shown when it starts unless it's canceled" {
  with_server(() => {
    var device = showing(10)
    starts = server_time() + 2m
    expect command("SET 1 60 {upload(60)} {starts}") == "OK"
    expect download(edit device) == "sleep 60"
    expect untimed("STATUS 1") == ["1 current ok shows=10 wants=10", "next=60"]
    expect listed("STATUS 1")[1] == "next=60 starts={starts}"

    is_canceled = each(true, false)
    if is_canceled { expect command("CANCEL 1") == "OK" }
    wait(2m)
    expect wake(edit device) == [if is_canceled { "sleep 60" } else { "show patch" }]
    expect device.screen == pixels(if is_canceled { 10 } else { 60 })
  })
}

test "a price starts on time for the label and for each command, though the label is asleep" {
  with_server(() => {
    var device = showing(10)
    starts = server_time() + 1m
    expect command("SET 1 11 {upload(11)} {starts}") == "OK"
    expect wake(edit device) == ["piece"]

    move_clock(starts - 1500ms - server_time())
    expect wake(edit device) == ["sleep 2"]
    expect listed("STALE").is_empty() and listed("STATUS 1").size == 2

    move_clock(starts - server_time())
    behind = "1 stale ok shows=10 wants=11"
    match each("STALE", "LIST", "STATUS 1", "CANCEL 1") {
      "CANCEL 1" => expect command("CANCEL 1") == "OK"  // It's too late to cancel it.
      listing => expect untimed(listing) == [behind]
    }

    expect wake(edit device) == ["show patch"] and device.screen == pixels(11)
  })
}

// ## Promotions

test "promotions are listed by start and then by name, and survive a power failure" {
  with_server(() => {
    t = server_time()
    run_all(["é", "b", "B", "ab"].map(name => "PROMO {name} {t + 1m} {t + 1h}"))
    expect command("PROMO z {t - 1m} 9999-12-31T23:59:59Z") == "OK"
    expect command("DROP b") == "OK" and command("DROP b") == "ERR missing"
    power_loss()
    start([])
    expect untimed("PROMOS") == ["z", "B", "ab", "é"].map(name => "{name} draft labels=0")
    expect listed("PROMOS")[1] == "B draft labels=0 starts={t + 1m} ends={t + 1h}"
  })
}

test "PROMO gets the first refusal that fits, and an end frees a name and a place" {
  with_server(() => {
    t = server_time()
    times = "{t + 100s} {t + 200s}"
    expect command("PROMO x {times}") == "OK" and command("PROMO x {times}") == "ERR exists"
    run_all(List.filled_by(199, n => "PROMO {n} {t} {t + 30s}"))
    for (arguments, reason) in [
      ("x {t + 100s}", "unknown"),
      ("{"x".repeat(65)} {times}", "bad"),
      ("x today tomorrow", "bad"),
      ("x {t + 200s} {t + 100s}", "bad"),
      ("x {t - 10s} {t - 10s}", "bad"),
      ("x {t - 20s} {t - 10s}", "past"),
      ("x {times}", "exists"),
      ("y {times}", "full"),
    ] {
      expect command("PROMO {arguments}") == "ERR {reason}"
    }

    skip_to(t + 30s)
    match each("PROMOS", "DROP", "y", "7") {
      "PROMOS" => expect untimed("PROMOS") == ["x draft labels=0"]
      "DROP" => expect command("DROP 7") == "ERR missing"
      name => expect command("PROMO {name} {times}") == "OK"
    }
  })
}

test "a promotion ends by itself, even after a full disk, and the clock can't bring it back" {
  with_server(() => {
    t = server_time()
    expect command("PROMO x {t} {t + 5s}") == "OK"
    set_disk_fault(each(:ok, :full))
    wait(7s)
    expect listed("PROMOS").is_empty()
    set_disk_fault(:ok)
    wait(3s)
    skip_to(t)
    expect listed("PROMOS").is_empty()
  })
}

test "an offer needs a draft, a label and a picture of its size, and goes with DROP or REMOVE" {
  with_server(() => {
    t = server_time()
    add_unpriced([1, 2, 3])
    run_all(["x", "y"].map(name => "PROMO {name} {t + 100s} {t + 200s}"))
    for line in [offer("z", 1, 49), offer("x", 9, 49), "DROP x 1", "DROP x 9", "DROP z 1"] {
      expect command(line) == "ERR missing"
    }

    expect command("OFFER x 1 49 {codec.base64("P4 16 2\nabcd")}") == "ERR size"
    for line in ["OFFER x 1 49 not*base64", "OFFER x 1 4\0 {upload(49)}", "DROP x one"] {
      expect command(line) == "ERR bad"
    }

    run_all([offer("x", 1, 49), offer("x", 1, 39), offer("x", 2, 49), offer("y", 2, 49)])
    expect untimed("PROMOS") == ["x draft labels=2", "y draft labels=1"]
    expect listed("READY x") == ["1 39 waiting silent", "2 49 waiting silent"]
    run_all(["REMOVE 2", "ADD 2 296 128 {key}"])
    expect untimed("PROMOS") == ["x draft labels=1", "y draft labels=0"]
    expect command("DROP x 1") == "OK" and command("DROP x 1") == "ERR missing"

    // A new promotion doesn't inherit the offers of one that had its name.
    run_all([offer("x", 3, 49), "DROP x", "PROMO x {t + 100s} {t + 200s}"])
    expect untimed("PROMOS") == ["x draft labels=0", "y draft labels=0"]
  })
}

test "a launch names the lowest label that's unpriced or overlaps, and then changes nothing" {
  with_server(() => {
    add_unpriced([1, 2, 3, 256])
    for id in [u32(1), 3] { set_price(id, 99) }
    t = server_time()
    expect command("SET 2 99 {upload(99)} {t + 50s}") == "OK"
    launch("a", t + 100s, t + 200s, [3], 49)
    run_all(draft("b", t + 199s, t + 300s, [256, 3, 2, 1], 39))
    expect command("LAUNCH b") == "ERR unpriced 2"
    set_price(2, 99)
    expect command("LAUNCH b") == "ERR overlap 3"
    expect untimed("PROMOS") == ["a scheduled labels=1", "b draft labels=4"]
    expect untimed("STATUS 1") == ["1 stale silent wants=99"]

    expect command("DROP b 3") == "OK" and command("LAUNCH b") == "ERR unpriced 256"
    run_all(["DROP b 256", "LAUNCH b"])
    launch("c", t + 200s, t + 300s, [3], 29)
    expect untimed("PROMOS")
      == ["a scheduled labels=1", "b scheduled labels=2", "c scheduled labels=1"]

    launch("d", t + 90s, t + 100s, [3], 19)
    expect listed("STATUS 3")[1..] == [
      "promo=d price=19 starts={t + 90s} ends={t + 100s}",
      "promo=a price=49 starts={t + 100s} ends={t + 200s}",
      "promo=c price=29 starts={t + 200s} ends={t + 300s}",
    ]
  })
}

test "a draft is launched once, if it has labels, and apart from their 16 upcoming prices" {
  with_server(() => {
    _ = showing(99)
    t = server_time()
    run_all(List.filled_by(16, n => "SET 1 {n} {upload(n)} {t + 1h * (n + 1)}"))
    run_all(draft("x", t + 100s, t + 200s, [], 49))
    expect command("LAUNCH x") == "ERR empty" and command("LAUNCH y") == "ERR missing"
    run_all([offer("x", 1, 49), offer("x", 1, 39), "LAUNCH x"])
    for line in [offer("x", 1, 29), "LAUNCH x"] { expect command(line) == "ERR launched" }
    expect untimed("STATUS 1")[16..] == ["next=15", "promo=x price=39"]

    skip_to(t + 100s)
    expect command("DROP x 1") == "OK" and command("LAUNCH x") == "ERR launched"
    expect untimed("PROMOS") == ["x running labels=0"]
  })
}

test "OFFER gets the first refusal that fits, and leaves a launched offer as it was" {
  with_server(() => {
    _ = showing(19)
    t = server_time()
    launch("x", t + 1h, t + 2h, [1], 14)
    tiny = codec.base64("P4 8 1\nx")
    for (arguments, reason) in [
      ("9 13 !", "bad"),
      ("9 13 {tiny}", "missing"),
      ("1 13 {tiny}", "size"),
      ("1 13 {upload(13)}", "launched"),
    ] {
      expect command("OFFER x {arguments}") == "ERR {reason}"
    }

    expect listed("READY x") == ["1 14 waiting ok"]
  })
}

test "a promotion that has just ended can't be launched or added to, and overlaps nothing" {
  with_server(() => {
    _ = showing(99)
    t = server_time()
    launch("a", t, t + 1m, [1], 49)
    run_all(draft("b", t, t + 1m, [1], 39) + draft("c", t, t + 2m, [1], 29))
    skip_to(t + 1m)
    (line, reply) =
      each(("LAUNCH b", "ERR missing"), (offer("b", 1, 19), "ERR missing"), ("LAUNCH c", "OK"))
    expect command(line) == reply
  })
}

test "an offer is sent ahead once it's launched, and so is the regular price that follows it" {
  with_server(() => {
    var device = showing(19)
    _ = showing(29, id: 2)
    t = server_time()
    run_all(draft("week", t + 10s, t + 20s, [1], 14) + [offer("week", 2, 24)])
    expect untimed("PROMOS") == ["week draft labels=2"] and wake(edit device) == ["sleep 60"]
    expect command("LAUNCH week") == "OK" and untimed("PROMOS") == ["week scheduled labels=2"]
    confirm(edit device, 19)
    expect listed("STALE").is_empty()
    expect listed("READY week") == ["1 14 loaded ok", "2 24 waiting ok"]
    skip_to(t + 8500ms)
    expect wake(edit device) == ["sleep 2"]

    skip_to(t + 10s)
    expect untimed("STALE") == ["1 stale ok shows=19 wants=14", "2 stale ok shows=29 wants=24"]
    expect untimed("PROMOS") == ["week running labels=2"] and price_since(2) == t + 10s
    expect wake(edit device) == ["show patch"]
    confirm(edit device, 14)
    expect listed("READY week") == ["1 14 showing ok", "2 24 waiting ok"]
    skip_to(t + 18_500ms)
    expect wake(edit device) == ["sleep 2"]

    skip_to(t + 20s)
    expect command("READY week") == "ERR missing"
    expect untimed("STALE") == ["1 stale ok shows=14 wants=19"] and listed("PROMOS").is_empty()
    expect wake(edit device) == ["show patch"] and device.screen == pixels(19)
  })
}

test "regular prices carry on under an offer, which ends even while the server is stopped" {
  with_server(() => {
    var device = showing(19)
    t = server_time()
    launch("week", t, t + 20s, [1], 14)
    confirm(edit device, 14)
    set_price(1, 21)
    expect command("SET 1 23 {upload(23)} {t + 15s}") == "OK" and listed("STALE").is_empty()
    (on_offer, promo) = ("1 current ok shows=14 wants=14", "promo=week price=14")
    expect untimed("STATUS 1") == [on_offer, "regular=21", "next=23", promo]

    confirm(edit device, 14)
    expect held_picture(device) == pixels(23)
    expect command("CANCEL 1") == "OK" and untimed("STATUS 1") == [on_offer, "regular=21", promo]

    send_sigterm()
    wait(30s)
    start([])
    wait(each(0s, 2s))  // The end is saved in between.
    expect untimed("STATUS 1") == ["1 stale ok shows=14 wants=21"] and price_since(1) == t + 20s
    confirm(edit device, 21)
  })
}

test "one offer follows another with nothing between, and a weak label is stale since the last" {
  with_server(() => {
    var device = showing(19), weak = showing(19, id: 2)
    t = server_time()
    launch("b", t + 10s, t + 15s, [1, 2], 12)
    launch("a", t + 5s, t + 10s, [1, 2], 14)
    for (price, starts) in [(14, 5s), (12, 10s), (19, 15s)] {
      before = copy device.screen
      wait(settle(edit device))
      expect device.screen == before and server_time() < t + starts + 1200ms
      expect wake(edit device) == ["show patch"] and device.screen == pixels(price)
      confirm(edit weak, 14)
      weak.millivolts = 2399
    }

    confirm(edit device, 19)
    expect untimed("STALE") == ["2 stale low_battery shows=14 wants=19"]
    expect price_since(2) == t + 15s
  })
}

test "a late launch takes effect at once, and so does dropping or removing a label" {
  with_server(() => {
    var devices = [u32(1), 2, 3].map(id => showing(19, id))
    t = server_time()
    run_all(draft("late", t - 60s, t + 600s, [1, 2, 3], 14))
    skip_to(t + 2s)
    expect command("LAUNCH late") == "OK"
    launched = price_since(1)
    expect t + 2s <= launched < t + 2200ms and price_since(3) == launched
    expect untimed("STALE") == [1, 2, 3].map(id => "{id} stale ok shows=19 wants=14")
    for edit device in devices { confirm(edit device, 14) }

    skip_to(t + 5s)
    expect command("DROP late 1") == "OK" and t + 5s <= price_since(1) < t + 5200ms
    expect untimed("STALE") == ["1 stale ok shows=14 wants=19"]
    run_all(["REMOVE 2", "ADD 2 296 128 {key}"])
    expect untimed("STATUS 2") == ["2 unpriced silent"]
    expect untimed("PROMOS") == ["late running labels=1"]
    expect command("DROP late") == "OK" and untimed("STATUS 3") == ["3 stale ok shows=14 wants=19"]

    // Dropping an offer that never ran doesn't move `since`.
    dropped = price_since(3)
    launch("late", t + 1h, t + 2h, [3], 14)
    expect command(each("DROP late", "DROP late 3")) == "OK" and price_since(3) == dropped
  })
}

test "setting the clock back doesn't undo an offer's start or its end" {
  with_server(() => {
    var device = showing(19)
    t = server_time()
    launch("a", t + 1m, t + 2m, [1], 14)
    wait(62s)  // Each may take a second to be saved.
    skip_to(t)
    confirm(edit device, 14)
    expect untimed("PROMOS") == ["a running labels=1"]
    run_all(draft("b", t, t + 30s, [1], 12))
    expect command("LAUNCH b") == "ERR overlap 1"

    wait(122s)
    skip_to(t + 1m)
    confirm(edit device, 19)
    set_price(1, 21)
    expect price_since(1) < server_time()
  })
}

test "READY lists labels by id, whatever order their offers came in" {
  with_server(() => {
    ids: List<u32> = [256, 4_294_967_295, 9, 0, 10]
    t = server_time()
    expect command("READY x") == "ERR missing"
    add_unpriced(ids)
    run_all(draft("x", t, t + 1h, ids, 14))
    expect listed("READY x") == ids.sorted().map(id => "{id} 14 waiting silent")
  })
}

test "a label is loaded once it reports every piece, until it's sent pieces of another picture" {
  with_server(() => {
    var device = showing(19)
    t = server_time()
    launch("x", t + 1h, t + 2h, [1], 18)
    expect wake(edit device) == ["piece"] and listed("READY x") == ["1 18 waiting ok"]
    expect wake(edit device) == ["sleep 60"] and listed("READY x") == ["1 18 loaded ok"]
    set_price(1, 20)
    start([])
    expect listed("READY x") == ["1 18 loaded ok"]
    expect wake(edit device) == ["piece"]
    start([])
    expect listed("READY x") == ["1 18 waiting ok"]
  })
}

test "a label is showing from its report of the picture until it's told another, even in a draft" {
  with_server(() => {
    var device = showing(19)
    t = server_time()
    run_all(draft("same", t, t + 1h, [1], 19))
    launch("x", t, t + 1h, [1], 18)
    expect wake(edit device) == ["piece"] and listed("READY same") == ["1 19 showing ok"]
    expect wake(edit device) == ["show patch"] and listed("READY same") == ["1 19 waiting ok"]
    expect listed("READY x") == ["1 18 loaded ok"]
    device.millivolts = 2399
    expect wake(edit device) == ["sleep 60"] and listed("READY x") == ["1 18 showing low_battery"]
    device.width = 295
    expect wake(edit device) == ["sleep 60"] and listed("READY x") == ["1 18 waiting wrong_size"]
  })
}

// ## Moving an end

test "nothing happens at the old end of a promotion that's made longer" {
  with_server(() => {
    var (devices, t) = running_week([1, 2], 10s)
    since = price_since(1)
    skip_to(t + 2s)
    expect command("UNTIL week {t + 100s}") == "OK"
    times = "starts={t - 60s} ends={t + 100s}"
    expect listed("PROMOS") == ["week running labels=2 {times}"] and price_since(1) == since
    expect untimed("STATUS 1")[..2] == ["1 current ok shows=14 wants=14", "regular=19"]
    expect listed("STATUS 1")[2..] == ["promo=week price=14 {times}"]

    skip_to(t + 11s)
    expect listed("STALE").is_empty()
    expect listed("READY week") == ["1 14 showing ok", "2 14 showing ok"]
    expect wake(edit devices[0]) == ["sleep 60"] and price_since(1) == since
  })
}

test "a label wakes on time for an end that's brought forward" {
  with_server(() => {
    var (devices, t) = running_week([1], 600s)
    expect command("UNTIL week {t + 10s}") == "OK"
    skip_to(t + 4s)
    expect wake(edit devices[0]) == ["sleep 6"]

    skip_to(t + 10s)
    expect listed("PROMOS").is_empty() and untimed("STALE") == ["1 stale ok shows=14 wants=19"]
    expect price_since(1) == t + 10s
    expect wake(edit devices[0]) == ["show patch"] and devices[0].screen == pixels(19)
  })
}

test "the regular price that's in force at the new end is sent ahead, and none is lost" {
  with_server(() => {
    is_longer = each(true, false)
    (old_end, new_end, price) = if is_longer { (10s, 20s, 23) } else { (20s, 16s, 21) }
    var (devices, t) = running_week([1], old_end)
    edit device = devices[0]
    run_all(["SET 1 21 {upload(21)} {t + 15s}", "SET 1 23 {upload(23)} {t + 18s}"])
    confirm(edit device, 14)
    expect command("UNTIL week {t + new_end}") == "OK"
    expect listed("STATUS 1")[2..4] == ["next=21 starts={t + 15s}", "next=23 starts={t + 18s}"]

    expect wake(edit device) == ["piece", "piece"] and held_picture(device) == pixels(price)
    wait(settle(edit device))
    expect device.screen == pixels(14) and t + new_end <= server_time() < t + new_end + 1200ms
    expect wake(edit device) == ["show patch"] and device.screen == pixels(price)
    expect price_since(1) == t + new_end
  })
}

test "a draft's end can be moved, and so can a scheduled promotion's, even to where it is" {
  with_server(() => {
    _ = showing(19)
    t = server_time()
    run_all(draft("x", t + 100s, t + 200s, [1], 14) + ["UNTIL x {t + 300s}"])
    expect listed("PROMOS") == ["x draft labels=1 starts={t + 100s} ends={t + 300s}"]
    expect untimed("STATUS 1") == ["1 current ok shows=19 wants=19"]
    run_all(["LAUNCH x", "UNTIL x {t + 150s}", "UNTIL x {t + 150s}"])
    expect listed("PROMOS") == ["x scheduled labels=1 starts={t + 100s} ends={t + 150s}"]
  })
}

test "UNTIL gets the first refusal that fits, and can't bring back a promotion that has ended" {
  with_server(() => {
    (_, t) = running_week([1], 5s)
    for (arguments, reason) in [
      ("week", "unknown"),
      ("other tomorrow", "bad"),
      ("{"x".repeat(65)} {t + 50s}", "bad"),
      ("other {t - 10s}", "missing"),
      ("week {t - 60s}", "bad"),
      ("week {t - 10s}", "past"),
    ] {
      expect command("UNTIL {arguments}") == "ERR {reason}"
    }

    expect listed("PROMOS") == ["week running labels=1 starts={t - 60s} ends={t + 5s}"]
    skip_to(t + 5s)
    expect command("UNTIL week {t + 50s}") == "ERR missing"
    expect untimed("STATUS 1") == ["1 stale ok shows=14 wants=19"]
  })
}

test "a moved end survives a power failure, though the old one passes while the server is down" {
  with_server(() => {
    (_, t) = running_week([1], 5s)
    expect command("UNTIL week {t + 600s}") == "OK"
    power_loss()
    wait(10s)
    start([])
    expect listed("PROMOS") == ["week running labels=1 starts={t - 60s} ends={t + 600s}"]
    expect listed("STALE").is_empty()
  })
}

test "an end can't run into another launched promotion on one of its labels" {
  with_server(() => {
    add_priced([1, 2, 3, 256], 19)
    t = server_time()
    launch("a", t + each(0s, 1m), t + 1h, [256, 2, 1], 14)
    launch("b", t + 2h, t + 3h, [256], 13)
    launch("c", t + 4h, t + 5h, [2], 12)
    launch("apart", t + 1h, t + 9h, [3], 11)
    run_all(draft("d", t + 1h, t + 2h, [1], 10))

    before = command("PROMOS")
    expect command("UNTIL a {t + 2h + 1ms}") == "ERR overlap 256"
    expect command("UNTIL a 9999-12-31T23:59:59Z") == "ERR overlap 2"
    expect command("PROMOS") == before

    // It may touch the next one. A draft is in nobody's way, and is checked when it's launched.
    run_all(["UNTIL a {t + 2h}", "UNTIL d {t + 9h}"])
    expect command("LAUNCH d") == "ERR overlap 1"
    run_all(["UNTIL a {t + 1h}", "LAUNCH d"])
  })
}

// ## A price that an offer hides

test "STATUS gives the regular price while a running offer hides it, and at no other time" {
  with_server(() => {
    (_, t) = running_week([1], 600s)
    set_price(1, 99)
    expect command("SET 1 21 {upload(21)} {t + 10s}") == "OK"
    (on_offer, promo) = ("1 current ok shows=14 wants=14", "promo=week price=14")
    expect untimed("STATUS 1") == [on_offer, "regular=99", "next=21", promo]
    starts = time.parse(listed("STATUS 1")[1].trim_prefix("regular=99 starts=")) else panic("none")
    expect t <= starts < t + 200ms and untimed("LIST") == [on_offer]

    skip_to(t + 10s)
    expect untimed("STATUS 1") == [on_offer, "regular=21", promo]
    expect listed("STATUS 1")[1] == "regular=21 starts={t + 10s}"

    behind = "1 stale ok shows=14 wants=21"
    expect command("DROP week") == "OK" and untimed("STATUS 1") == [behind]
    launch("later", t + 1h, t + 2h, [1], 12)
    expect untimed("STATUS 1") == [behind, "promo=later price=12"]
  })
}

// ## A fast clock

test "after a fast clock, STALE lists the labels whose prices it changed" {
  with_server(() => {
    var devices = [u32(1), 2, 3].map(id => showing(19, id))
    add_unpriced([4])
    add_priced([5], 19)
    t = server_time()
    expect command("SET 1 21 {upload(21)} {t + 20h}") == "OK"
    launch("x", t + 1h, t + 2h, [2], 14)

    skip_to(t + 24h)
    _ = wake(edit devices[0])
    wait(3s)
    skip_to(t + 5s)
    confirm(edit devices[0], 21)

    (one, two) = ("1 early ok shows=21 wants=21", "2 early ok shows=19 wants=19")
    for _ in 0..2 {
      expect untimed("STALE") == ["5 stale silent wants=19", one, two, "4 unpriced silent"]
      expect untimed("LIST")[..3] == [one, two, "3 current ok shows=19 wants=19"]
      expect untimed("STATUS 1") == [one] and (price_since(1), price_since(2)) == (t + 20h, t + 2h)
      start([])
    }

    set_price(1, 19)
    expect untimed("STATUS 1") == ["1 stale ok shows=21 wants=19"]
    confirm(edit devices[0], 19)
    expect untimed("STATUS 1") == ["1 current ok shows=19 wants=19"]

    skip_to(t + 2h - 61s)
    expect untimed("STATUS 2") == ["2 early silent shows=19 wants=19"]
    skip_to(t + 2h - 60s)
    expect untimed("STATUS 2") == ["2 current silent shows=19 wants=19"]
  })
}

test "an offer that a fast clock started is early, until its promotion is dropped" {
  with_server(() => {
    var device = showing(19)
    t = server_time()
    launch("x", t + 1h, t + 3h, [1], 14)
    skip_to(t + 2h)
    wait(3s)
    skip_to(t + 5s)
    confirm(edit device, 14)
    expect untimed("STALE") == ["1 early ok shows=14 wants=14"] and price_since(1) == t + 1h
    expect untimed("PROMOS") == ["x running labels=1"]

    expect command("DROP x") == "OK"
    expect untimed("STALE") == ["1 stale ok shows=14 wants=19"] and price_since(1) <= server_time()
    confirm(edit device, 19)
    expect listed("STALE").is_empty()
  })
}

// ## A busy server

// Adds labels of one byte each, with a price that they have yet to collect.
fn crowd(count: Int) -> List<Device> {
  file = codec.base64("P4 8 1\nx")
  ids = List.filled_by(count, id => u32(id))
  run_all(ids.flat_map(id => ["ADD {id} 8 1 {key}", "SET {id} 10 {file}"]))
  ids.map(id => Device { id, width: 8, height: 1 })
}

// Wakes a label, which listens for a second. Nothing may come in the `pause` after that.
fn wake_briefly(edit device: Device, pause: Duration) {
  connection = "label-{device.id}"
  udp_connect_to(connection, 8091)
  reply = write_bytes(connection, device.wake(), 1s).bytes()
  if not reply.is_empty() { expect device.obey(reply) != "ignored" }
  expect write_bytes(connection, [], pause).bytes().is_empty()
}

fn wake_together(edit devices: [Device]) {
  tasks.each(edit devices, (_, edit device) => wake_briefly(edit device, pause: 4s))
}

test "whatever holds the server up, a reply comes while its label listens, or not at all" {
  with_server(() => {
    var devices = crowd(each(1, 150))
    delay = each(0ms, 300ms, 600ms, 950ms, 1100ms, 3s)
    match each("disk", "machine") {
      "disk" => set_disk_fault(:slow(delay))
      else => scenarios.main_host().pause(delay)
    }

    wake_together(edit devices)
    set_disk_fault(:ok)
    for _ in 0..2 { wake_together(edit devices) }
    expect devices.all(device => device.screen == "x".bytes)
  })
}

test "labels that keep waking together take turns, so that each gets its price" {
  with_server(() => {
    var devices = crowd(256)  // A simulated socket holds no more.
    set_disk_fault(:slow(300ms))

    // About half are answered each time, and each needs a piece and then a SHOW.
    for _ in 0..6 { wake_together(edit devices) }
    expect devices.all(device => device.screen == "x".bytes)
  })
}

test "prices keep arriving on a slow disk, though WAKEs never stop coming" {
  with_server(() => {
    var devices = crowd(20)
    set_disk_fault(:slow(100ms + 20ms * each(0..35)))
    tasks.each(edit devices, (at, edit device) => {
      wait(100ms * at)
      for _ in 0..60 {
        if device.screen.is_empty() { wake_briefly(edit device, pause: 1s) }
      }
    })

    expect devices.all(device => device.screen == "x".bytes)
  })
}

// ## Short memory

test "with data that fills the memory, a command works or gets `full`, and no price is lost" {
  with_server(() => {
    var device = showing(10)
    set_price(1, 60)
    t = server_time()
    run_all(["SET 1 20 {upload(20)} {t + 1h}"] + draft("x", t + 1h, t + 2h, [1], 14))
    runtime.simulate_memory_shortage(true)

    (line, reply) = each(
      ("ADD 2 296 128 {key}", "ERR full"),
      ("KEY 9 abc", "ERR bad"),
      ("KEY 9 {other_key}", "ERR full"),
      ("SET 1 11 {upload(11)}", "ERR full"),
      ("PROMO y {t} {t + 1h}", "ERR full"),
      (offer("x", 1, 12), "ERR full"),
      ("LAUNCH x", "OK"),
      ("CANCEL 1", "OK"),
      ("UNTIL x {t + 3h}", "OK"),
      ("DROP x", "OK"),
    )

    expect command(line) == reply
    runtime.simulate_memory_shortage(false)
    confirm(edit device, 60)
    expect listed("STALE").is_empty()

    runtime.simulate_memory_shortage(true)
    expect command("REMOVE 1") == "OK"
  })
}

// ## Races and failures

test "a transfer carries on from where it was after a restart" {
  with_server(() => {
    var device = showing(10)
    set_price(1, 60)
    expect wake(edit device).size == 8

    since = checkpoint()
    send_sigterm()
    expect since.exit_codes() == [0]
    start([])
    expect wake(edit device).size == 3
    expect wake(edit device) == ["show patch"] and device.screen == pixels(60)
  })
}

test "a SHOW that can't be saved isn't sent" {
  with_server(() => {
    var device = showing(10)
    set_price(1, 11)
    expect wake(edit device) == ["piece"]
    set_disk_fault(:full)
    expect wake(edit device).is_empty()
    set_disk_fault(:ok)
    expect wake(edit device) == ["show patch"]
  })
}

test "when two people set a price as the label wakes, it ends with the one that's listed" {
  with_server(() => {
    var device = showing(10)
    set_price(1, 11)
    expect wake(edit device) == ["piece"]
    _ = simulate(
      only: [],
      () => tasks.all(
        () => {
          wait(100ms)  // That's how long they take to sign in.
          wake(edit device)
        },
        () => tasks.map(
          [12, 13],
          price => command("SET 1 {price} {upload(price)}", "staff-{price}"),
        ),
      ),
    )
    expect device.screen == pixels(10) or device.screen == pixels(11)

    expect download(edit device) == "show patch" and wake(edit device) == ["sleep 60"]
    winner = [12, 13].first_where(price => device.screen == pixels(price)) else panic("neither won")
    expect untimed("LIST") == ["1 current ok shows={winner} wants={winner}"]
  })
}

// This runs many times, with a crash, a power loss or a bad disk at each step of `simulate`.
test "whatever fails, a label shows a whole price, and one that was accepted reaches it" {
  with_server(() => {
    var device = showing(10)
    reply = simulate(() => {
      answer = command("SET 1 11 {upload(11)}")
      for _ in 0..3 {
        _ = wake(edit device)
        expect device.screen == pixels(10) or device.screen == pixels(11)
      }

      answer
    })

    wait(1s)  // The server may still be held up by a slow write.
    must_be_kept = reply == "OK" or device.screen == pixels(11)
    for _ in 0..3 { _ = wake(edit device) }
    price = if must_be_kept or device.screen != pixels(10) { 11 } else { 10 }
    expect device.screen == pixels(price)
    expect untimed("LIST") == ["1 current ok shows={price} wants={price}"]
  })
}

test "of two overlapping drafts that are launched together as a price is set, just one runs" {
  with_server(() => {
    add_priced([1, 2], 10)
    t = server_time()
    run_all(draft("11", t, t + 1h, [1, 2], 11) + draft("12", t, t + 1h, [1, 2], 12))
    lines: List<Text> = ["LAUNCH 11", "LAUNCH 12", "SET 1 13 {upload(13)}"]
    replies = simulate(only: [], () => tasks.map_index(3, n => command(lines[n], "staff-{n}")))

    winner = if replies[0] == "OK" { 11 } else { 12 }
    expect replies[..2].sorted() == ["ERR overlap 1", "OK"] and replies[2] == "OK"
    expect untimed("LIST") == [1, 2].map(id => "{id} stale silent wants={winner}")
    skip_to(t + 1h)
    expect untimed("LIST") == ["1 stale silent wants=13", "2 stale silent wants=10"]
  })
}

test "whatever fails, a launch, a drop or an end takes effect on all of its labels or on none" {
  with_server(() => {
    add_priced([1, 2, 3], 10)
    t = server_time()
    run_all(draft("x", t, t + 24h, [1, 2, 3], 11))
    step = each("LAUNCH x", "DROP x", "end")
    if step != "LAUNCH x" { expect command("LAUNCH x") == "OK" }
    if step == "end" { skip_to(t + 24h - 1s) }
    must_be_done = simulate(() => {
      if step != "end" { return command(step) == "OK" }
      wait(3s)
      true
    })

    (before, after) = if step == "LAUNCH x" {
      ("x draft labels=3", "x running labels=3")
    } else {
      ("x running labels=3", "")
    }

    found = untimed("PROMOS").join("\n")
    expect found == after or (found == before and not must_be_done)
    price = if found.contains("running") { 11 } else { 10 }
    expect untimed("LIST") == [1, 2, 3].map(id => "{id} stale silent wants={price}")
  })
}

test "when an end is moved as the next draft is launched and a price is set, they never overlap" {
  with_server(() => {
    add_priced([1, 2], 10)
    t = server_time()
    launch("a", t, t + 1h, [1, 2], 11)
    run_all(draft("b", t + 1h, t + 2h, [1, 2], 12))
    lines: List<Text> = ["UNTIL a {t + 2h}", "LAUNCH b", "SET 1 13 {upload(13)}"]
    replies = simulate(only: [], () => tasks.map_index(3, n => command(lines[n], "staff-{n}")))

    winner = if replies[0] == "OK" { 11 } else { 12 }
    expect replies[..2].sorted() == ["ERR overlap 1", "OK"] and replies[2] == "OK"
    skip_to(t + 1h)
    expect untimed("LIST") == [1, 2].map(id => "{id} stale silent wants={winner}")
    skip_to(t + 2h)
    expect untimed("LIST") == ["1 stale silent wants=13", "2 stale silent wants=10"]
  })
}

test "whatever fails, an end moves for all of its labels or for none" {
  with_server(() => {
    add_priced([1, 2, 3], 10)
    t = server_time()
    (before, after) = (t + 24h, t + each(12h, 48h))
    launch("x", t, before, [1, 2, 3], 11)
    reply = simulate(() => command("UNTIL x {after}"))

    ends = if reply == "OK" or command("PROMOS").ends_with("{after}") { after } else { before }
    for id in 1..=3 {
      expect untimed("STATUS {id}")[..2] == ["{id} stale silent wants=11", "regular=10"]
      expect listed("STATUS {id}")[2..] == ["promo=x price=11 starts={t} ends={ends}"]
    }

    skip_to(ends)
    expect untimed("LIST") == [1, 2, 3].map(id => "{id} stale silent wants=10")
  })
}
