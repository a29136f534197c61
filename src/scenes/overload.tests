// A server that's short of time or of memory.
import codec
import runtime
import tasks
import server/scenarios { set_disk_fault, udp_connect_to, wait, write_bytes }
import ../firmware { Device }
import ../main { with_server }
import ./shop {
  command, confirm, draft, key, listed, offer, other_key, run_all, server_time, set_price, showing,
  upload,
}

with scenarios

// ## A busy server

// Adds labels of one byte each, with a price that they have yet to collect.
fn crowd(count: Int) -> List<Device> {
  file = codec.base64("P4 8 1\nx")
  ids = List.filled_by(count, id => u32(id))
  run_all(ids.flat_map(id => ["ADD {id} 8 1 {key}", "SET {id} 10 {file}"]))
  ids.map(id => Device { id, width: 8, height: 1 })
}

// Wakes a label, which listens for a second. Nothing may come in the `pause` after that.
fn wake_briefly(edit device: Device, pause: Duration) {
  connection = "label-{device.id}"
  udp_connect_to(connection, 8091)
  reply = write_bytes(connection, device.wake(), 1s).bytes()
  if not reply.is_empty() { expect device.obey(reply) != "ignored" }
  expect write_bytes(connection, [], pause).bytes().is_empty()
}

fn wake_together(edit devices: [Device]) {
  tasks.each(edit devices, (_, edit device) => wake_briefly(edit device, pause: 4s))
}

test "whatever holds the server up, a reply comes while its label listens, or not at all" {
  with_server(() => {
    var devices = crowd(each(1, 150))
    delay = each(0ms, 300ms, 600ms, 950ms, 1100ms, 3s)
    match each("disk", "machine") {
      "disk" => set_disk_fault(:slow(delay))
      else => scenarios.main_host().pause(delay)
    }

    wake_together(edit devices)
    set_disk_fault(:ok)
    for _ in 0..2 { wake_together(edit devices) }
    expect devices.all(device => device.screen == "x".bytes)
  })
}

test "labels that keep waking together take turns, so that each gets its price" {
  with_server(() => {
    var devices = crowd(256)  // A simulated socket holds no more.
    set_disk_fault(:slow(300ms))

    // About half are answered each time, and each needs a piece and then a SHOW.
    for _ in 0..6 { wake_together(edit devices) }
    expect devices.all(device => device.screen == "x".bytes)
  })
}

test "prices keep arriving on a slow disk, though WAKEs never stop coming" {
  with_server(() => {
    var devices = crowd(20)
    set_disk_fault(:slow(100ms + 20ms * each(0..35)))
    tasks.each(edit devices, (at, edit device) => {
      wait(100ms * at)
      for _ in 0..60 {
        if device.screen.is_empty() { wake_briefly(edit device, pause: 1s) }
      }
    })

    expect devices.all(device => device.screen == "x".bytes)
  })
}

// ## Short memory

test "with data that fills the memory, a command works or gets `full`, and no price is lost" {
  with_server(() => {
    var device = showing(10)
    set_price(1, 60)
    t = server_time()
    run_all(["SET 1 20 {upload(20)} {t + 1h}"] + draft("x", t + 1h, t + 2h, [1], 14))
    runtime.simulate_memory_shortage(true)

    (line, reply) = each(
      ("ADD 2 296 128 {key}", "ERR full"),
      ("KEY 9 abc", "ERR bad"),
      ("KEY 9 {other_key}", "ERR full"),
      ("SET 1 11 {upload(11)}", "ERR full"),
      ("PROMO y {t} {t + 1h}", "ERR full"),
      (offer("x", 1, 12), "ERR full"),
      ("LAUNCH x", "OK"),
      ("CANCEL 1", "OK"),
      ("UNTIL x {t + 3h}", "OK"),
      ("DROP x", "OK"),
    )

    expect command(line) == reply
    runtime.simulate_memory_shortage(false)
    confirm(edit device, 60)
    expect listed("STALE").is_empty()

    runtime.simulate_memory_shortage(true)
    expect command("REMOVE 1") == "OK"
  })
}
