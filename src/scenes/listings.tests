// What STALE, LIST and STATUS say about a label.
import codec
import server/scenarios { move_clock, start, wait }
import ../firmware { Device }
import ../main { with_server }
import ./shop {
  add_priced, add_unpriced, command, confirm, download, key, launch, listed, pixels, price_since,
  server_time, set_price, showing, skip_to, transmit, untimed, upload, wake,
}

with scenarios

test "a label is stale until it confirms the new picture" {
  with_server(() => {
    var device = showing(10)
    expect listed("STALE").is_empty()
    set_price(1, 20)
    expect untimed("STALE") == ["1 stale ok shows=10 wants=20"]
    expect download(edit device) == "show patch"
    expect untimed("STALE") == ["1 stale ok shows=10 told=20 wants=20"]
    expect wake(edit device) == ["sleep 60"]
    expect listed("STALE").is_empty()
  })
}

test "a price that's put back just after a SHOW is stale, whether or not the label heard it" {
  with_server(() => {
    var device = showing(10)
    set_price(1, 11)
    expect wake(edit device) == ["piece"]
    show = transmit(1, device.wake())[0]
    was_heard = each(true, false)
    if was_heard { expect device.obey(show) == "show patch" }

    set_price(1, 10)
    expect untimed("STALE") == ["1 stale ok shows=10 told=11 wants=10"]
    expect download(edit device) == if was_heard { "show patch" } else { "sleep 60" }
    expect device.obey(show) == "ignored" and device.screen == pixels(10)
  })
}

test "a SHOW that's on its way when the price changes is obeyed, and the label stays stale" {
  with_server(() => {
    var device = showing(10)
    set_price(1, 11)
    expect wake(edit device) == ["piece"]
    show = transmit(1, device.wake())[0]
    set_price(1, 12)
    expect device.obey(show) == "show patch" and device.screen == pixels(11)
    expect wake(edit device) == ["piece"]
    expect untimed("STALE") == ["1 stale ok shows=11 wants=12"]
    expect wake(edit device) == ["show patch"] and device.screen == pixels(12)
  })
}

test "stale labels are listed oldest first, with what holds them up" {
  with_server(() => {
    var weak = showing(10, id: 1)
    _ = showing(10, id: 2)
    expect command("ADD 3 8 8 {key}") == "OK"
    expect command("SET 2 20 {upload(20)} {server_time() + 1m}") == "OK"
    move_clock(10m)
    set_price(1, 30)
    weak.millivolts = 2300
    expect wake(edit weak) == ["sleep 60"]

    (one, two) = ("1 stale low_battery shows=10 wants=30", "2 stale silent shows=10 wants=20")
    expect untimed("STALE") == [two, one, "3 unpriced silent"]
    expect untimed("LIST") == [one, two, "3 unpriced silent"]
  })
}

test "a label with the right picture is stale if it's the wrong size, but not for a low battery" {
  with_server(() => {
    var device = Device { ..showing(19), width: 295, millivolts: 2399 }
    expect wake(edit device) == ["sleep 60"] and untimed("STALE") == ["1 stale wrong_size wants=19"]
    device.width = 296
    expect wake(edit device) == ["sleep 60"] and listed("STALE").is_empty()
    expect untimed("LIST") == ["1 current low_battery shows=19 wants=19"]
  })
}

test "unpriced labels come after the stale ones, with the lowest id first" {
  with_server(() => {
    add_unpriced([9, 3, 5, 7])
    set_price(7, 10)
    wait(1s)
    set_price(5, 10)
    stale: List<Text> = ["7 stale silent wants=10", "5 stale silent wants=10"]
    expect untimed("STALE") == stale + ["3 unpriced silent", "9 unpriced silent"]

    // That holds even if the clock is set back to before those prices started.
    move_clock(-1h)
    for id in [4_294_967_295, 256, 10] { expect command("ADD {id} 8 8 {key}") == "OK" }
    unpriced = [3, 9, 10, 256, 4_294_967_295].map(id => "{id} unpriced silent")
    expect untimed("STALE") == stale + unpriced
  })
}

test "a label whose only price is upcoming is unpriced, and then stale until it confirms it" {
  with_server(() => {
    var device = Device { id: 4, room: 17 }
    add_unpriced([4])
    expect command("SET 4 10 {upload(10)} {server_time() + 5s}") == "OK"
    expect download(edit device).starts_with("sleep") and device.pieces.size == 50
    expect untimed("STALE") == ["4 unpriced ok"]
    wait(5s)
    expect untimed("STALE") == ["4 stale ok wants=10"]
    expect wake(edit device) == ["show image"]
    expect wake(edit device) == ["sleep 60"] and listed("STALE").is_empty()
  })
}

test "a spare label comes off the stale list once it's blank, or removed" {
  with_server(() => {
    var device = Device { id: 6 }
    white = List.filled(37 * 128, u8(0))
    add_unpriced([6])
    expect command("SET 6 spare {codec.base64(concat(["P4 296 128\n", white]))}") == "OK"
    expect download(edit device) == "show image" and device.screen == white
    expect wake(edit device) == ["sleep 60"] and listed("STALE").is_empty()

    add_unpriced([8])
    expect command("REMOVE 8") == "OK"
    expect listed("STALE").is_empty()
    expect untimed("LIST") == ["6 current ok shows=spare wants=spare"]
  })
}

// ## A fast clock

test "after a fast clock, STALE lists the labels whose prices it changed" {
  with_server(() => {
    var devices = [u32(1), 2, 3].map(id => showing(19, id))
    add_unpriced([4])
    add_priced([5], 19)
    t = server_time()
    expect command("SET 1 21 {upload(21)} {t + 20h}") == "OK"
    launch("x", t + 1h, t + 2h, [2], 14)

    skip_to(t + 24h)
    _ = wake(edit devices[0])
    wait(3s)
    skip_to(t + 5s)
    confirm(edit devices[0], 21)

    (one, two) = ("1 early ok shows=21 wants=21", "2 early ok shows=19 wants=19")
    for _ in 0..2 {
      expect untimed("STALE") == ["5 stale silent wants=19", one, two, "4 unpriced silent"]
      expect untimed("LIST")[..3] == [one, two, "3 current ok shows=19 wants=19"]
      expect untimed("STATUS 1") == [one] and (price_since(1), price_since(2)) == (t + 20h, t + 2h)
      start([])
    }

    set_price(1, 19)
    expect untimed("STATUS 1") == ["1 stale ok shows=21 wants=19"]
    confirm(edit devices[0], 19)
    expect untimed("STATUS 1") == ["1 current ok shows=19 wants=19"]

    skip_to(t + 2h - 61s)
    expect untimed("STATUS 2") == ["2 early silent shows=19 wants=19"]
    skip_to(t + 2h - 60s)
    expect untimed("STATUS 2") == ["2 current silent shows=19 wants=19"]
  })
}

test "an offer that a fast clock started is early, until its promotion is dropped" {
  with_server(() => {
    var device = showing(19)
    t = server_time()
    launch("x", t + 1h, t + 3h, [1], 14)
    skip_to(t + 2h)
    wait(3s)
    skip_to(t + 5s)
    confirm(edit device, 14)
    expect untimed("STALE") == ["1 early ok shows=14 wants=14"] and price_since(1) == t + 1h
    expect untimed("PROMOS") == ["x running labels=1"]

    expect command("DROP x") == "OK"
    expect untimed("STALE") == ["1 stale ok shows=14 wants=19"] and price_since(1) <= server_time()
    confirm(edit device, 19)
    expect listed("STALE").is_empty()
  })
}
