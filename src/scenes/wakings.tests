// What a label is sent and told when it wakes.
import tasks
import server/scenarios { checkpoint, move_clock, send_sigterm, set_disk_fault, start, wait }
import ../firmware { Device }
import ../main { with_server }
import ./shop {
  add_priced, add_unpriced, command, download, listed, pixels, server_time, set_price, showing,
  skip_to_hour, transmit, untimed, upload, wake, wake_numbered,
}

with scenarios

// ## Transfers

test "a changed price arrives as a patch, over several wakings" {
  with_server(() => {
    var device = showing(10)
    set_price(1, 60)
    expect wake(edit device).size == 8
    expect wake(edit device).size == 3 and device.screen == pixels(10)
    expect wake(edit device) == ["show patch"] and device.screen == pixels(60)
    expect wake(edit device) == ["sleep 60"]
  })
}

test "a label that has lost its picture gets a full image" {
  with_server(() => {
    var device = showing(10)
    device.screen[0] ^= 1
    expect download(edit device) == "show image" and device.screen == pixels(10)
  })
}

test "a label that holds most of a full image finishes it, though its picture becomes known" {
  with_server(() => {
    var device = Device { screen: pixels(10) }
    add_unpriced([1])
    expect command("SET 1 60 {upload(60)} {server_time() + 2m}") == "OK"
    for _ in 0..6 { expect wake(edit device).size == 8 }

    // It lacks two pieces of the image, and the patch has eleven.
    set_price(1, 10)
    expect wake(edit device).size == 2
    wait(2m)
    expect wake(edit device) == ["show image"] and device.screen == pixels(60)
  })
}

test "a label that was added with the wrong size gets no picture" {
  with_server(() => {
    add_priced([1], 10)
    var device = Device { width: 128, height: 296 }
    expect wake(edit device) == ["sleep 60"]
    expect untimed("STALE") == ["1 stale wrong_size wants=10"]
  })
}

test "a SHOW that arrives twice is obeyed once" {
  with_server(() => {
    var device = showing(10)
    set_price(1, 11)
    expect wake(edit device) == ["piece"]
    show = transmit(1, device.wake())[0]
    expect device.obey(show) == "show patch"
    expect device.obey(show) == "ignored" and device.screen == pixels(11)
  })
}

test "a label that's reset just before its SHOW arrives gets the pieces again" {
  with_server(() => {
    var device = showing(10)
    set_price(1, 11)
    expect wake(edit device) == ["piece"]
    show = transmit(1, device.wake())[0]
    device.reset()
    expect device.obey(show) == "ignored" and wake(edit device) == ["piece"]
  })
}

test "a WAKE gets no reply if it's forged, repeated, late or from an unknown label" {
  with_server(() => {
    var device = showing(10), stranger = Device { id: 2 }
    late = device.wake()
    latest = device.wake()
    expect transmit(1, concat([latest[..latest.size - 8], "12345678"])).is_empty()
    expect transmit(1, latest + [0]).is_empty()
    expect transmit(1, latest).size == 1
    for ignored in [latest, late, stranger.wake(), [1]] { expect transmit(1, ignored).is_empty() }
  })
}

test "a WAKE with a good tag and a field out of range is ignored, and its number isn't used up" {
  with_server(() => {
    var device = showing(19)
    expect wake_numbered(edit device, 20) == ["sleep 60"]
    status = command("STATUS 1")
    var faulty: List<Device> = [
      Device { ..device, room: 0 },
      Device { ..device, width: 0 },
      Device { ..device, height: 1025 },
    ]
    for edit sender in faulty { expect wake_numbered(edit sender, 21).is_empty() }
    expect command("STATUS 1") == status
    expect wake_numbered(edit device, 21) == ["sleep 60"]
  })
}

// ## Upcoming prices

test "an upcoming price is sent ahead, and shown when it starts unless it's canceled" {
  with_server(() => {
    var device = showing(10)
    starts = server_time() + 2m
    expect command("SET 1 60 {upload(60)} {starts}") == "OK"
    expect download(edit device) == "sleep 60"
    expect untimed("STATUS 1") == ["1 current ok shows=10 wants=10", "next=60"]
    expect listed("STATUS 1")[1] == "next=60 starts={starts}"

    is_canceled = each(true, false)
    if is_canceled { expect command("CANCEL 1") == "OK" }
    wait(2m)
    expect wake(edit device) == [if is_canceled { "sleep 60" } else { "show patch" }]
    expect device.screen == pixels(if is_canceled { 10 } else { 60 })
  })
}

test "a price starts on time for the label and for each command, though the label is asleep" {
  with_server(() => {
    var device = showing(10)
    starts = server_time() + 1m
    expect command("SET 1 11 {upload(11)} {starts}") == "OK"
    expect wake(edit device) == ["piece"]

    move_clock(starts - 1500ms - server_time())
    expect wake(edit device) == ["sleep 2"]
    expect listed("STALE").is_empty() and listed("STATUS 1").size == 2

    move_clock(starts - server_time())
    behind = "1 stale ok shows=10 wants=11"
    match each("STALE", "LIST", "STATUS 1", "CANCEL 1") {
      "CANCEL 1" => expect command("CANCEL 1") == "OK"  // It's too late to cancel it.
      listing => expect untimed(listing) == [behind]
    }

    expect wake(edit device) == ["show patch"] and device.screen == pixels(11)
  })
}

// ## Ghosting

test "by day, every ninth change gets a full refresh" {
  with_server(() => {
    var device = showing(10), ghosts = List<u8>()
    for price in 11..=20 {
      set_price(1, price)
      expect download(edit device) == "show patch"
      ghosts.push(device.ghosts)
    }

    expect ghosts == [1, 2, 3, 4, 5, 6, 7, 8, 0, 1]
  })
}

test "a ghosted label is cleaned once, in the quiet hours" {
  with_server(() => {
    var device = showing(10)
    device.ghosts = 3
    for hour in [1, 5] {
      skip_to_hour(hour)
      expect wake(edit device) == ["sleep 60"]
    }

    skip_to_hour(2)
    expect wake(edit device) == ["clean"]
    expect wake(edit device) == ["sleep 60"]
  })
}

test "the quiet hours can be moved, and may run past midnight" {
  with_server(flags: ["--quiet-from", "22", "--quiet-until", "1"], () => {
    var device = showing(10)
    for (hour, order) in [
      (21, "sleep 60"),
      (22, "clean"),
      (0, "clean"),
      (1, "sleep 60"),
      (2, "sleep 60"),
    ] {
      device.ghosts = 3
      skip_to_hour(hour)
      expect wake(edit device) == [order]
    }
  })
}

// ## Races and failures

test "a transfer carries on from where it was after a restart" {
  with_server(() => {
    var device = showing(10)
    set_price(1, 60)
    expect wake(edit device).size == 8

    since = checkpoint()
    send_sigterm()
    expect since.exit_codes() == [0]
    start([])
    expect wake(edit device).size == 3
    expect wake(edit device) == ["show patch"] and device.screen == pixels(60)
  })
}

test "a SHOW that can't be saved isn't sent" {
  with_server(() => {
    var device = showing(10)
    set_price(1, 11)
    expect wake(edit device) == ["piece"]
    set_disk_fault(:full)
    expect wake(edit device).is_empty()
    set_disk_fault(:ok)
    expect wake(edit device) == ["show patch"]
  })
}

test "when two people set a price as the label wakes, it ends with the one that's listed" {
  with_server(() => {
    var device = showing(10)
    set_price(1, 11)
    expect wake(edit device) == ["piece"]
    _ = simulate(
      only: [],
      () => tasks.all(
        () => {
          wait(100ms)  // That's how long they take to sign in.
          wake(edit device)
        },
        () => tasks.map(
          [12, 13],
          price => command("SET 1 {price} {upload(price)}", "staff-{price}"),
        ),
      ),
    )
    expect device.screen == pixels(10) or device.screen == pixels(11)

    expect download(edit device) == "show patch" and wake(edit device) == ["sleep 60"]
    winner = [12, 13].first_where(price => device.screen == pixels(price)) else panic("neither won")
    expect untimed("LIST") == ["1 current ok shows={winner} wants={winner}"]
  })
}

// This runs many times, with a crash, a power loss or a bad disk at each step of `simulate`.
test "whatever fails, a label shows a whole price, and one that was accepted reaches it" {
  with_server(() => {
    var device = showing(10)
    reply = simulate(() => {
      answer = command("SET 1 11 {upload(11)}")
      for _ in 0..3 {
        _ = wake(edit device)
        expect device.screen == pixels(10) or device.screen == pixels(11)
      }

      answer
    })

    wait(1s)  // The server may still be held up by a slow write.
    must_be_kept = reply == "OK" or device.screen == pixels(11)
    for _ in 0..3 { _ = wake(edit device) }
    price = if must_be_kept or device.screen != pixels(10) { 11 } else { 10 }
    expect device.screen == pixels(price)
    expect untimed("LIST") == ["1 current ok shows={price} wants={price}"]
  })
}
