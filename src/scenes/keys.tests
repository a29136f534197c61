// A label's key, and its count of wakings under each key that it has had.
import codec
import tasks
import server/scenarios { checkpoint, power_loss, set_disk_fault, start, wait }
import ../firmware { Device }
import ../main { with_server }
import ./shop {
  add_unpriced, command, confirm, download, draft, key, launch, listed, offer, other_key, pixels,
  price_since, run_all, running_week, send, server_time, set_price, showing, skip_to, token,
  transmit, untimed, upload, wake, wake_numbered,
}

with scenarios

fn add_again(price: Int, with_key: Str = key) {
  expect command("REMOVE 1") == "OK"
  expect command("ADD 1 296 128 {with_key}") == "OK"
  set_price(1, price)
}

// Gives a label a new key, under which it counts its wakings from 1.
fn Device.start_again(edit self, new_key: Str) {
  @key = codec.from_hex(new_key) else panic("it's hex")
  @waking = 0
}

// ## Adding a label again

test "a label that's added again is on the stale list until it confirms a new price" {
  with_server(() => {
    var device = showing(10, id: 17)
    expect command("REMOVE 17") == "OK"
    add_unpriced([17])
    expect untimed("STALE") == ["17 unpriced silent"]
    expect wake(edit device) == ["sleep 60"] and device.screen == pixels(10)
    expect untimed("STALE") == ["17 unpriced ok"]
    start([])
    expect untimed("STALE") == ["17 unpriced ok"]

    set_price(17, 20)
    expect untimed("STALE") == ["17 stale ok wants=20"]
    expect download(edit device) == "show image"
    expect untimed("STALE") == ["17 stale ok told=20 wants=20"]
    expect wake(edit device) == ["sleep 60"] and listed("STALE").is_empty()
  })
}

test "an old WAKE can't take a label that's added again off the stale list" {
  with_server(() => {
    var device = showing(10)
    set_price(1, 11)
    expect wake(edit device) == ["piece"]
    recording = device.wake()
    expect device.obey(transmit(1, recording)[0]) == "show patch"

    add_again(10)
    power_loss()
    start([])
    add_again(10)  // The count has to last even if the label isn't heard in between.
    expect transmit(1, recording).is_empty()
    expect untimed("STALE") == ["1 stale silent wants=10"]
    expect download(edit device) == "show image" and device.screen == pixels(10)
  })
}

test "a recorded WAKE isn't believed once its label is added again, with its key or a new one" {
  with_server(() => {
    var device = showing(10)
    recording = device.wake()
    expect transmit(1, recording).size == 1
    set_price(1, 20)
    expect download(edit device) == "show patch" and wake(edit device) == ["sleep 60"]

    add_again(10)
    expect transmit(1, recording).is_empty()
    expect untimed("STALE") == ["1 stale silent wants=10"]
    expect download(edit device) == "show image" and device.screen == pixels(10)

    add_again(10, other_key)
    device.start_again(other_key)
    expect wake(edit device) == ["sleep 60"] and device.waking == 1
    expect transmit(1, recording).is_empty()
  })
}

test "FORGET, which once dropped a label's count, is unknown and changes nothing" {
  with_server(() => {
    _ = showing(10)
    status = command("STATUS 1")
    expect command("FORGET 1") == "ERR unknown" and command("STATUS 1") == status
  })
}

test "a WAKE isn't believed again if its label has had another key in between" {
  with_server(() => {
    var device = showing(10)
    recording = device.wake()
    expect transmit(1, recording).size == 1
    add_again(11, other_key)
    device.start_again(other_key)
    expect download(edit device) == "show image"

    add_again(10)
    expect transmit(1, recording).is_empty()
    expect untimed("STALE") == ["1 stale silent wants=10"]
  })
}

test "a repeated WAKE gets no pieces that would displace those of a SHOW" {
  with_server(() => {
    var device = showing(10)
    set_price(1, 11)
    expect wake(edit device) == ["piece"]
    repeated = device.wake()
    show = transmit(1, repeated)[0]
    add_again(12)
    expect transmit(1, repeated).is_empty()
    expect device.obey(show) == "show patch" and device.screen == pixels(11)
  })
}

test "a label that has lost its count is answered once it's added with a new key" {
  with_server(() => {
    var device = showing(10)
    device.waking = 0
    add_again(10)
    expect wake(edit device).is_empty()
    add_again(10, other_key)
    device.start_again(other_key)
    expect wake(edit device) == ["sleep 60"] and listed("STALE").is_empty()
  })
}

// ## KEY

test "a label that's given a new key keeps its prices and offers, even if the server is killed" {
  with_server(() => {
    var (devices, t) = running_week([1], 600s)
    edit device = devices[0]
    run_all(["SET 1 21 {upload(21)} {t + 1h}"] + draft("x", t + 2h, t + 3h, [1], 12))
    since = price_since(1)
    expect command("KEY 1 {other_key}") == "OK"
    scenarios.kill()
    start([])

    expect command("STALE") == "OK 1\n1 stale silent wants=14 since={since}"
    expect untimed("STATUS 1")[1..] == ["regular=19", "next=21", "promo=week price=14"]
    expect untimed("PROMOS") == ["week running labels=1", "x draft labels=1"]
    expect listed("READY week") == ["1 14 waiting silent"] and wake(edit device).is_empty()

    device.start_again(other_key)
    device.screen = []
    expect device.ghosts > 0 and download(edit device) == "show image"
    expect device.screen == pixels(14) and device.ghosts == 0
    _ = wake(edit device)
    expect listed("STALE").is_empty()
  })
}

test "KEY gets the first refusal that fits, and an earlier key's count carries on" {
  with_server(() => {
    var device = showing(19)
    device.waking = 19
    recording = device.wake()
    expect transmit(1, recording).size == 1
    for (arguments, reason) in [("1", "unknown"), ("9 abc", "bad"), ("9 {other_key}", "missing")] {
      expect command("KEY {arguments}") == "ERR {reason}"
    }

    status = command("STATUS 1")
    expect command("KEY 1 {key}") == "OK" and command("STATUS 1") == status
    expect untimed("LIST") == ["1 current ok shows=19 wants=19"]

    run_all(["KEY 1 {other_key}", "KEY 1 {key}"])
    expect transmit(1, recording).is_empty() and untimed("STALE") == ["1 stale silent wants=19"]
    expect wake(edit device) == ["sleep 60"] and device.waking == 21 and listed("STALE").is_empty()
  })
}

test "a loaded label stays so under its own key, and needs no pieces again under a new one" {
  with_server(() => {
    var device = showing(19)
    t = server_time()
    launch("x", t + 1h, t + 2h, [1], 14)
    confirm(edit device, 19)
    expect command("KEY 1 {key.upper_ascii()}") == "OK" and listed("READY x") == ["1 14 loaded ok"]
    expect command("KEY 1 {other_key}") == "OK" and listed("READY x") == ["1 14 waiting silent"]
    device.start_again(other_key)
    expect wake(edit device) == ["sleep 60"] and listed("READY x") == ["1 14 loaded ok"]
  })
}

test "each key has one count, whether the label gets that key by KEY or by ADD" {
  with_server(() => {
    var under_first = showing(19)
    expect wake_numbered(edit under_first, 20) == ["sleep 60"]
    var under_other = copy under_first
    under_other.start_again(other_key)
    expect command("KEY 1 {other_key}") == "OK"
    expect wake_numbered(edit under_other, 5) == ["sleep 60"]

    run_all(["REMOVE 1", "ADD 1 296 128 {key}"])
    expect wake_numbered(edit under_first, 20).is_empty()
    expect wake_numbered(edit under_first, 21) == ["sleep 60"]

    expect command("KEY 1 {other_key}") == "OK"
    expect wake_numbered(edit under_other, 5).is_empty()
    expect wake_numbered(edit under_other, 6) == ["sleep 60"]
  })
}

// ## Races and failures

// All that staff can see of label 1's prices and offers.
fn prices_and_offers() -> List<Text> {
  ["since={price_since(1)}"] + listed("STATUS 1")[1..] + listed("PROMOS")
}

test "whatever fails as a key is changed, no price or offer is lost, and no old WAKE is believed" {
  with_server(() => {
    var (devices, t) = running_week([1], 24h)
    edit device = devices[0]
    run_all(["SET 1 21 {upload(21)} {t + 12h}"] + draft("x", t + 48h, t + 72h, [1], 12))
    confirm(edit device, 14)
    recording = device.wake()
    expect transmit(1, recording).size == 1

    before = prices_and_offers()
    reply = simulate(() => command("KEY 1 {other_key}"))
    wait(1s)  // The server may still be held up by a slow write.
    expect prices_and_offers() == before and transmit(1, recording).is_empty()
    is_changed = reply == "OK" or not listed("STALE").is_empty()
    expect wake(edit device).is_empty() == is_changed

    expect command("KEY 1 {key}") == "OK"
    expect prices_and_offers() == before and transmit(1, recording).is_empty()
    for (starts, price) in [(1h, 14), (24h, 21)] {
      skip_to(t + starts)
      confirm(edit device, price)
    }
  })
}

// Wakes a label under its old key, just as these commands give it another. Whichever comes first,
// that WAKE says nothing about the label under its new key.
fn race_with_a_wake(lines: [Text]) {
  var device = showing(10)
  expect send("staff", "AUTH {token}") == "OK"
  (orders, replies) = simulate(
    only: [],
    () => tasks.all(() => wake(edit device), () => send("staff", lines.join("\n"))),
  )
  scenarios.close("staff")

  expect replies.lines() == lines.map(_ => "OK") and (orders.is_empty() or orders == ["sleep 60"])
  expect untimed("STALE") == ["1 stale silent wants=10"] and wake(edit device).is_empty()
}

test "a WAKE that races with KEY never leaves the label off the stale list" {
  with_server(() => race_with_a_wake(["KEY 1 {other_key}"]))
}

test "a WAKE that races with REMOVE, and ADD with a new key, isn't credited to the new label" {
  with_server(() => {
    race_with_a_wake(["REMOVE 1", "ADD 1 296 128 {other_key}", "SET 1 10 {upload(10)}"])
  })
}

// ## Keys are secret

// These times depend on the simulated network's delays.
fn varies_by_run(field: Str) -> Bool { field.cut('=').0 is "since" | "heard" }

// Returns all else that the staff are told, and the log, in a shop whose label has this key.
fn seen_with_key(secret: Str) -> List<Text> {
  var seen = List<Text>()
  with_server(() => {
    since = checkpoint()
    var device = Device { key: codec.from_hex(secret) else panic("it's hex") }
    var forger = Device { key: [] }
    for line in [
      "ADD 1 296 128 {secret}",
      "ADD 2 296 128 {key}",
      "ADD 1 296 128 {key}",
      "SET 2 10 {upload(10)}",
      "SET 1 10 {upload(10)}",
      "SET 1 11 {upload(11)} 9999-01-01T00:00:00Z",
      "PROMO x 9000-01-01T00:00:00Z 9001-01-01T00:00:00Z",
      offer("x", 1, 12),
      "LAUNCH x",
      "UNTIL x 9002-01-01T00:00:00Z",
      "PROMOS",
      "READY x",
      "STATUS 1",
      "STALE",
      "LIST",
      "CANCEL 1",
      "KEY 1 {"7".repeat(32)}",
      "KEY 1 {secret}",
      "REMOVE 1",
      "STATUS 1",
      "ADD 1 296 128 {secret}",
    ] {
      seen.extend(
        command(line).words().filter(word => not varies_by_run(word)).map(word => "{word}")
      )
      seen.extend(wake(edit forger))
      _ = wake(edit device)
    }

    set_disk_fault(:full)
    expect wake(edit device).is_empty()
    seen.push(command("ADD 3 296 128 {secret}"))
    expect since.was_logged("can't save a waking") and not since.was_logged(token)
    seen.extend(since.log_lines())
  })

  seen
}

test "no reply to staff, and nothing in the log, depends on a label's key" {
  expect seen_with_key(key) == seen_with_key(other_key)
}
