// Promotions, from a draft to its end. until.tests has the moving of that end.
import codec
import tasks
import time
import server/scenarios { power_loss, send_sigterm, set_disk_fault, start, wait }
import ../main { with_server }
import ./shop {
  add_priced, add_unpriced, command, confirm, draft, held_picture, key, launch, listed, offer,
  pixels, price_since, run_all, running_week, server_time, set_price, settle, showing, skip_to,
  untimed, upload, wake,
}

with scenarios

// ## Drafts and launches

test "promotions are listed by start and then by name, and survive a power failure" {
  with_server(() => {
    t = server_time()
    run_all(["é", "b", "B", "ab"].map(name => "PROMO {name} {t + 1m} {t + 1h}"))
    expect command("PROMO z {t - 1m} 9999-12-31T23:59:59Z") == "OK"
    expect command("DROP b") == "OK" and command("DROP b") == "ERR missing"
    power_loss()
    start([])
    expect untimed("PROMOS") == ["z", "B", "ab", "é"].map(name => "{name} draft labels=0")
    expect listed("PROMOS")[1] == "B draft labels=0 starts={t + 1m} ends={t + 1h}"
  })
}

test "PROMO gets the first refusal that fits, and an end frees a name and a place" {
  with_server(() => {
    t = server_time()
    times = "{t + 100s} {t + 200s}"
    expect command("PROMO x {times}") == "OK" and command("PROMO x {times}") == "ERR exists"
    run_all(List.filled_by(199, n => "PROMO {n} {t} {t + 30s}"))
    for (arguments, reason) in [
      ("x {t + 100s}", "unknown"),
      ("{"x".repeat(65)} {times}", "bad"),
      ("x today tomorrow", "bad"),
      ("x {t + 200s} {t + 100s}", "bad"),
      ("x {t - 10s} {t - 10s}", "bad"),
      ("x {t - 20s} {t - 10s}", "past"),
      ("x {times}", "exists"),
      ("y {times}", "full"),
    ] {
      expect command("PROMO {arguments}") == "ERR {reason}"
    }

    skip_to(t + 30s)
    match each("PROMOS", "DROP", "y", "7") {
      "PROMOS" => expect untimed("PROMOS") == ["x draft labels=0"]
      "DROP" => expect command("DROP 7") == "ERR missing"
      name => expect command("PROMO {name} {times}") == "OK"
    }
  })
}

test "a promotion ends by itself, even after a full disk, and the clock can't bring it back" {
  with_server(() => {
    t = server_time()
    expect command("PROMO x {t} {t + 5s}") == "OK"
    set_disk_fault(each(:ok, :full))
    wait(7s)
    expect listed("PROMOS").is_empty()
    set_disk_fault(:ok)
    wait(3s)
    skip_to(t)
    expect listed("PROMOS").is_empty()
  })
}

test "an offer needs a draft, a label and a picture of its size, and goes with DROP or REMOVE" {
  with_server(() => {
    t = server_time()
    add_unpriced([1, 2, 3])
    run_all(["x", "y"].map(name => "PROMO {name} {t + 100s} {t + 200s}"))
    for line in [offer("z", 1, 49), offer("x", 9, 49), "DROP x 1", "DROP x 9", "DROP z 1"] {
      expect command(line) == "ERR missing"
    }

    expect command("OFFER x 1 49 {codec.base64("P4 16 2\nabcd")}") == "ERR size"
    for line in ["OFFER x 1 49 not*base64", "OFFER x 1 4\0 {upload(49)}", "DROP x one"] {
      expect command(line) == "ERR bad"
    }

    run_all([offer("x", 1, 49), offer("x", 1, 39), offer("x", 2, 49), offer("y", 2, 49)])
    expect untimed("PROMOS") == ["x draft labels=2", "y draft labels=1"]
    expect listed("READY x") == ["1 39 waiting silent", "2 49 waiting silent"]
    run_all(["REMOVE 2", "ADD 2 296 128 {key}"])
    expect untimed("PROMOS") == ["x draft labels=1", "y draft labels=0"]
    expect command("DROP x 1") == "OK" and command("DROP x 1") == "ERR missing"

    // A new promotion doesn't inherit the offers of one that had its name.
    run_all([offer("x", 3, 49), "DROP x", "PROMO x {t + 100s} {t + 200s}"])
    expect untimed("PROMOS") == ["x draft labels=0", "y draft labels=0"]
  })
}

test "a launch names the lowest label that's unpriced or overlaps, and then changes nothing" {
  with_server(() => {
    add_unpriced([1, 2, 3, 256])
    for id in [u32(1), 3] { set_price(id, 99) }
    t = server_time()
    expect command("SET 2 99 {upload(99)} {t + 50s}") == "OK"
    launch("a", t + 100s, t + 200s, [3], 49)
    run_all(draft("b", t + 199s, t + 300s, [256, 3, 2, 1], 39))
    expect command("LAUNCH b") == "ERR unpriced 2"
    set_price(2, 99)
    expect command("LAUNCH b") == "ERR overlap 3"
    expect untimed("PROMOS") == ["a scheduled labels=1", "b draft labels=4"]
    expect untimed("STATUS 1") == ["1 stale silent wants=99"]

    expect command("DROP b 3") == "OK" and command("LAUNCH b") == "ERR unpriced 256"
    run_all(["DROP b 256", "LAUNCH b"])
    launch("c", t + 200s, t + 300s, [3], 29)
    expect untimed("PROMOS")
      == ["a scheduled labels=1", "b scheduled labels=2", "c scheduled labels=1"]

    launch("d", t + 90s, t + 100s, [3], 19)
    expect listed("STATUS 3")[1..] == [
      "promo=d price=19 starts={t + 90s} ends={t + 100s}",
      "promo=a price=49 starts={t + 100s} ends={t + 200s}",
      "promo=c price=29 starts={t + 200s} ends={t + 300s}",
    ]
  })
}

test "a draft is launched once, if it has labels, and apart from their 16 upcoming prices" {
  with_server(() => {
    _ = showing(99)
    t = server_time()
    run_all(List.filled_by(16, n => "SET 1 {n} {upload(n)} {t + 1h * (n + 1)}"))
    run_all(draft("x", t + 100s, t + 200s, [], 49))
    expect command("LAUNCH x") == "ERR empty" and command("LAUNCH y") == "ERR missing"
    run_all([offer("x", 1, 49), offer("x", 1, 39), "LAUNCH x"])
    for line in [offer("x", 1, 29), "LAUNCH x"] { expect command(line) == "ERR launched" }
    expect untimed("STATUS 1")[16..] == ["next=15", "promo=x price=39"]

    skip_to(t + 100s)
    expect command("DROP x 1") == "OK" and command("LAUNCH x") == "ERR launched"
    expect untimed("PROMOS") == ["x running labels=0"]
  })
}

test "OFFER gets the first refusal that fits, and leaves a launched offer as it was" {
  with_server(() => {
    _ = showing(19)
    t = server_time()
    launch("x", t + 1h, t + 2h, [1], 14)
    tiny = codec.base64("P4 8 1\nx")
    for (arguments, reason) in [
      ("9 13 !", "bad"),
      ("9 13 {tiny}", "missing"),
      ("1 13 {tiny}", "size"),
      ("1 13 {upload(13)}", "launched"),
    ] {
      expect command("OFFER x {arguments}") == "ERR {reason}"
    }

    expect listed("READY x") == ["1 14 waiting ok"]
  })
}

test "a promotion that has just ended can't be launched or added to, and overlaps nothing" {
  with_server(() => {
    _ = showing(99)
    t = server_time()
    launch("a", t, t + 1m, [1], 49)
    run_all(draft("b", t, t + 1m, [1], 39) + draft("c", t, t + 2m, [1], 29))
    skip_to(t + 1m)
    (line, reply) =
      each(("LAUNCH b", "ERR missing"), (offer("b", 1, 19), "ERR missing"), ("LAUNCH c", "OK"))
    expect command(line) == reply
  })
}

// ## Running offers

test "an offer is sent ahead once it's launched, and so is the regular price that follows it" {
  with_server(() => {
    var device = showing(19)
    _ = showing(29, id: 2)
    t = server_time()
    run_all(draft("week", t + 10s, t + 20s, [1], 14) + [offer("week", 2, 24)])
    expect untimed("PROMOS") == ["week draft labels=2"] and wake(edit device) == ["sleep 60"]
    expect command("LAUNCH week") == "OK" and untimed("PROMOS") == ["week scheduled labels=2"]
    confirm(edit device, 19)
    expect listed("STALE").is_empty()
    expect listed("READY week") == ["1 14 loaded ok", "2 24 waiting ok"]
    skip_to(t + 8500ms)
    expect wake(edit device) == ["sleep 2"]

    skip_to(t + 10s)
    expect untimed("STALE") == ["1 stale ok shows=19 wants=14", "2 stale ok shows=29 wants=24"]
    expect untimed("PROMOS") == ["week running labels=2"] and price_since(2) == t + 10s
    expect wake(edit device) == ["show patch"]
    confirm(edit device, 14)
    expect listed("READY week") == ["1 14 showing ok", "2 24 waiting ok"]
    skip_to(t + 18_500ms)
    expect wake(edit device) == ["sleep 2"]

    skip_to(t + 20s)
    expect command("READY week") == "ERR missing"
    expect untimed("STALE") == ["1 stale ok shows=14 wants=19"] and listed("PROMOS").is_empty()
    expect wake(edit device) == ["show patch"] and device.screen == pixels(19)
  })
}

test "regular prices carry on under an offer, which ends even while the server is stopped" {
  with_server(() => {
    var device = showing(19)
    t = server_time()
    launch("week", t, t + 20s, [1], 14)
    confirm(edit device, 14)
    set_price(1, 21)
    expect command("SET 1 23 {upload(23)} {t + 15s}") == "OK" and listed("STALE").is_empty()
    (on_offer, promo) = ("1 current ok shows=14 wants=14", "promo=week price=14")
    expect untimed("STATUS 1") == [on_offer, "regular=21", "next=23", promo]

    confirm(edit device, 14)
    expect held_picture(device) == pixels(23)
    expect command("CANCEL 1") == "OK" and untimed("STATUS 1") == [on_offer, "regular=21", promo]

    send_sigterm()
    wait(30s)
    start([])
    wait(each(0s, 2s))  // The end is saved in between.
    expect untimed("STATUS 1") == ["1 stale ok shows=14 wants=21"] and price_since(1) == t + 20s
    confirm(edit device, 21)
  })
}

test "one offer follows another with nothing between, and a weak label is stale since the last" {
  with_server(() => {
    var device = showing(19), weak = showing(19, id: 2)
    t = server_time()
    launch("b", t + 10s, t + 15s, [1, 2], 12)
    launch("a", t + 5s, t + 10s, [1, 2], 14)
    for (price, starts) in [(14, 5s), (12, 10s), (19, 15s)] {
      before = copy device.screen
      wait(settle(edit device))
      expect device.screen == before and server_time() < t + starts + 1200ms
      expect wake(edit device) == ["show patch"] and device.screen == pixels(price)
      confirm(edit weak, 14)
      weak.millivolts = 2399
    }

    confirm(edit device, 19)
    expect untimed("STALE") == ["2 stale low_battery shows=14 wants=19"]
    expect price_since(2) == t + 15s
  })
}

test "a late launch takes effect at once, and so does dropping or removing a label" {
  with_server(() => {
    var devices = [u32(1), 2, 3].map(id => showing(19, id))
    t = server_time()
    run_all(draft("late", t - 60s, t + 600s, [1, 2, 3], 14))
    skip_to(t + 2s)
    expect command("LAUNCH late") == "OK"
    launched = price_since(1)
    expect t + 2s <= launched < t + 2200ms and price_since(3) == launched
    expect untimed("STALE") == [1, 2, 3].map(id => "{id} stale ok shows=19 wants=14")
    for edit device in devices { confirm(edit device, 14) }

    skip_to(t + 5s)
    expect command("DROP late 1") == "OK" and t + 5s <= price_since(1) < t + 5200ms
    expect untimed("STALE") == ["1 stale ok shows=14 wants=19"]
    run_all(["REMOVE 2", "ADD 2 296 128 {key}"])
    expect untimed("STATUS 2") == ["2 unpriced silent"]
    expect untimed("PROMOS") == ["late running labels=1"]
    expect command("DROP late") == "OK" and untimed("STATUS 3") == ["3 stale ok shows=14 wants=19"]

    // Dropping an offer that never ran doesn't move `since`.
    dropped = price_since(3)
    launch("late", t + 1h, t + 2h, [3], 14)
    expect command(each("DROP late", "DROP late 3")) == "OK" and price_since(3) == dropped
  })
}

test "setting the clock back doesn't undo an offer's start or its end" {
  with_server(() => {
    var device = showing(19)
    t = server_time()
    launch("a", t + 1m, t + 2m, [1], 14)
    wait(62s)  // Each may take a second to be saved.
    skip_to(t)
    confirm(edit device, 14)
    expect untimed("PROMOS") == ["a running labels=1"]
    run_all(draft("b", t, t + 30s, [1], 12))
    expect command("LAUNCH b") == "ERR overlap 1"

    wait(122s)
    skip_to(t + 1m)
    confirm(edit device, 19)
    set_price(1, 21)
    expect price_since(1) < server_time()
  })
}

test "STATUS gives the regular price while a running offer hides it, and at no other time" {
  with_server(() => {
    (_, t) = running_week([1], 600s)
    set_price(1, 99)
    expect command("SET 1 21 {upload(21)} {t + 10s}") == "OK"
    (on_offer, promo) = ("1 current ok shows=14 wants=14", "promo=week price=14")
    expect untimed("STATUS 1") == [on_offer, "regular=99", "next=21", promo]
    starts = time.parse(listed("STATUS 1")[1].trim_prefix("regular=99 starts=")) else panic("none")
    expect t <= starts < t + 200ms and untimed("LIST") == [on_offer]

    skip_to(t + 10s)
    expect untimed("STATUS 1") == [on_offer, "regular=21", promo]
    expect listed("STATUS 1")[1] == "regular=21 starts={t + 10s}"

    behind = "1 stale ok shows=14 wants=21"
    expect command("DROP week") == "OK" and untimed("STATUS 1") == [behind]
    launch("later", t + 1h, t + 2h, [1], 12)
    expect untimed("STATUS 1") == [behind, "promo=later price=12"]
  })
}

// ## READY

test "READY lists labels by id, whatever order their offers came in" {
  with_server(() => {
    ids: List<u32> = [256, 4_294_967_295, 9, 0, 10]
    t = server_time()
    expect command("READY x") == "ERR missing"
    add_unpriced(ids)
    run_all(draft("x", t, t + 1h, ids, 14))
    expect listed("READY x") == ids.sorted().map(id => "{id} 14 waiting silent")
  })
}

test "a label is loaded once it reports every piece, until it's sent pieces of another picture" {
  with_server(() => {
    var device = showing(19)
    t = server_time()
    launch("x", t + 1h, t + 2h, [1], 18)
    expect wake(edit device) == ["piece"] and listed("READY x") == ["1 18 waiting ok"]
    expect wake(edit device) == ["sleep 60"] and listed("READY x") == ["1 18 loaded ok"]
    set_price(1, 20)
    start([])
    expect listed("READY x") == ["1 18 loaded ok"]
    expect wake(edit device) == ["piece"]
    start([])
    expect listed("READY x") == ["1 18 waiting ok"]
  })
}

test "a label is showing from its report of the picture until it's told another, even in a draft" {
  with_server(() => {
    var device = showing(19)
    t = server_time()
    run_all(draft("same", t, t + 1h, [1], 19))
    launch("x", t, t + 1h, [1], 18)
    expect wake(edit device) == ["piece"] and listed("READY same") == ["1 19 showing ok"]
    expect wake(edit device) == ["show patch"] and listed("READY same") == ["1 19 waiting ok"]
    expect listed("READY x") == ["1 18 loaded ok"]
    device.millivolts = 2399
    expect wake(edit device) == ["sleep 60"] and listed("READY x") == ["1 18 showing low_battery"]
    device.width = 295
    expect wake(edit device) == ["sleep 60"] and listed("READY x") == ["1 18 waiting wrong_size"]
  })
}

// ## Races and failures

test "of two overlapping drafts that are launched together as a price is set, just one runs" {
  with_server(() => {
    add_priced([1, 2], 10)
    t = server_time()
    run_all(draft("11", t, t + 1h, [1, 2], 11) + draft("12", t, t + 1h, [1, 2], 12))
    lines: List<Text> = ["LAUNCH 11", "LAUNCH 12", "SET 1 13 {upload(13)}"]
    replies = simulate(only: [], () => tasks.map_index(3, n => command(lines[n], "staff-{n}")))

    winner = if replies[0] == "OK" { 11 } else { 12 }
    expect replies[..2].sorted() == ["ERR overlap 1", "OK"] and replies[2] == "OK"
    expect untimed("LIST") == [1, 2].map(id => "{id} stale silent wants={winner}")
    skip_to(t + 1h)
    expect untimed("LIST") == ["1 stale silent wants=13", "2 stale silent wants=10"]
  })
}

test "whatever fails, a launch, a drop or an end takes effect on all of its labels or on none" {
  with_server(() => {
    add_priced([1, 2, 3], 10)
    t = server_time()
    run_all(draft("x", t, t + 24h, [1, 2, 3], 11))
    step = each("LAUNCH x", "DROP x", "end")
    if step != "LAUNCH x" { expect command("LAUNCH x") == "OK" }
    if step == "end" { skip_to(t + 24h - 1s) }
    must_be_done = simulate(() => {
      if step != "end" { return command(step) == "OK" }
      wait(3s)
      true
    })

    (before, after) = if step == "LAUNCH x" {
      ("x draft labels=3", "x running labels=3")
    } else {
      ("x running labels=3", "")
    }

    found = untimed("PROMOS").join("\n")
    expect found == after or (found == before and not must_be_done)
    price = if found.contains("running") { 11 } else { 10 }
    expect untimed("LIST") == [1, 2, 3].map(id => "{id} stale silent wants={price}")
  })
}
