// Moving a promotion's end with UNTIL.
import tasks
import server/scenarios { power_loss, start, wait }
import ../main { with_server }
import ./shop {
  add_priced, command, confirm, draft, held_picture, launch, listed, pixels, price_since, run_all,
  running_week, server_time, settle, showing, skip_to, untimed, upload, wake,
}

with scenarios

test "nothing happens at the old end of a promotion that's made longer" {
  with_server(() => {
    var (devices, t) = running_week([1, 2], 10s)
    since = price_since(1)
    skip_to(t + 2s)
    expect command("UNTIL week {t + 100s}") == "OK"
    times = "starts={t - 60s} ends={t + 100s}"
    expect listed("PROMOS") == ["week running labels=2 {times}"] and price_since(1) == since
    expect untimed("STATUS 1")[..2] == ["1 current ok shows=14 wants=14", "regular=19"]
    expect listed("STATUS 1")[2..] == ["promo=week price=14 {times}"]

    skip_to(t + 11s)
    expect listed("STALE").is_empty()
    expect listed("READY week") == ["1 14 showing ok", "2 14 showing ok"]
    expect wake(edit devices[0]) == ["sleep 60"] and price_since(1) == since
  })
}

test "a label wakes on time for an end that's brought forward" {
  with_server(() => {
    var (devices, t) = running_week([1], 600s)
    expect command("UNTIL week {t + 10s}") == "OK"
    skip_to(t + 4s)
    expect wake(edit devices[0]) == ["sleep 6"]

    skip_to(t + 10s)
    expect listed("PROMOS").is_empty() and untimed("STALE") == ["1 stale ok shows=14 wants=19"]
    expect price_since(1) == t + 10s
    expect wake(edit devices[0]) == ["show patch"] and devices[0].screen == pixels(19)
  })
}

test "the regular price that's in force at the new end is sent ahead, and none is lost" {
  with_server(() => {
    is_longer = each(true, false)
    (old_end, new_end, price) = if is_longer { (10s, 20s, 23) } else { (20s, 16s, 21) }
    var (devices, t) = running_week([1], old_end)
    edit device = devices[0]
    run_all(["SET 1 21 {upload(21)} {t + 15s}", "SET 1 23 {upload(23)} {t + 18s}"])
    confirm(edit device, 14)
    expect command("UNTIL week {t + new_end}") == "OK"
    expect listed("STATUS 1")[2..4] == ["next=21 starts={t + 15s}", "next=23 starts={t + 18s}"]

    expect wake(edit device) == ["piece", "piece"] and held_picture(device) == pixels(price)
    wait(settle(edit device))
    expect device.screen == pixels(14) and t + new_end <= server_time() < t + new_end + 1200ms
    expect wake(edit device) == ["show patch"] and device.screen == pixels(price)
    expect price_since(1) == t + new_end
  })
}

test "a draft's end can be moved, and so can a scheduled promotion's, even to where it is" {
  with_server(() => {
    _ = showing(19)
    t = server_time()
    run_all(draft("x", t + 100s, t + 200s, [1], 14) + ["UNTIL x {t + 300s}"])
    expect listed("PROMOS") == ["x draft labels=1 starts={t + 100s} ends={t + 300s}"]
    expect untimed("STATUS 1") == ["1 current ok shows=19 wants=19"]
    run_all(["LAUNCH x", "UNTIL x {t + 150s}", "UNTIL x {t + 150s}"])
    expect listed("PROMOS") == ["x scheduled labels=1 starts={t + 100s} ends={t + 150s}"]
  })
}

test "UNTIL gets the first refusal that fits, and can't bring back a promotion that has ended" {
  with_server(() => {
    (_, t) = running_week([1], 5s)
    for (arguments, reason) in [
      ("week", "unknown"),
      ("other tomorrow", "bad"),
      ("{"x".repeat(65)} {t + 50s}", "bad"),
      ("other {t - 10s}", "missing"),
      ("week {t - 60s}", "bad"),
      ("week {t - 10s}", "past"),
    ] {
      expect command("UNTIL {arguments}") == "ERR {reason}"
    }

    expect listed("PROMOS") == ["week running labels=1 starts={t - 60s} ends={t + 5s}"]
    skip_to(t + 5s)
    expect command("UNTIL week {t + 50s}") == "ERR missing"
    expect untimed("STATUS 1") == ["1 stale ok shows=14 wants=19"]
  })
}

test "a moved end survives a power failure, though the old one passes while the server is down" {
  with_server(() => {
    (_, t) = running_week([1], 5s)
    expect command("UNTIL week {t + 600s}") == "OK"
    power_loss()
    wait(10s)
    start([])
    expect listed("PROMOS") == ["week running labels=1 starts={t - 60s} ends={t + 600s}"]
    expect listed("STALE").is_empty()
  })
}

test "an end can't run into another launched promotion on one of its labels" {
  with_server(() => {
    add_priced([1, 2, 3, 256], 19)
    t = server_time()
    launch("a", t + each(0s, 1m), t + 1h, [256, 2, 1], 14)
    launch("b", t + 2h, t + 3h, [256], 13)
    launch("c", t + 4h, t + 5h, [2], 12)
    launch("apart", t + 1h, t + 9h, [3], 11)
    run_all(draft("d", t + 1h, t + 2h, [1], 10))

    before = command("PROMOS")
    expect command("UNTIL a {t + 2h + 1ms}") == "ERR overlap 256"
    expect command("UNTIL a 9999-12-31T23:59:59Z") == "ERR overlap 2"
    expect command("PROMOS") == before

    // It may touch the next one. A draft is in nobody's way, and is checked when it's launched.
    run_all(["UNTIL a {t + 2h}", "UNTIL d {t + 9h}"])
    expect command("LAUNCH d") == "ERR overlap 1"
    run_all(["UNTIL a {t + 1h}", "LAUNCH d"])
  })
}

// ## Races and failures

test "when an end is moved as the next draft is launched and a price is set, they never overlap" {
  with_server(() => {
    add_priced([1, 2], 10)
    t = server_time()
    launch("a", t, t + 1h, [1, 2], 11)
    run_all(draft("b", t + 1h, t + 2h, [1, 2], 12))
    lines: List<Text> = ["UNTIL a {t + 2h}", "LAUNCH b", "SET 1 13 {upload(13)}"]
    replies = simulate(only: [], () => tasks.map_index(3, n => command(lines[n], "staff-{n}")))

    winner = if replies[0] == "OK" { 11 } else { 12 }
    expect replies[..2].sorted() == ["ERR overlap 1", "OK"] and replies[2] == "OK"
    skip_to(t + 1h)
    expect untimed("LIST") == [1, 2].map(id => "{id} stale silent wants={winner}")
    skip_to(t + 2h)
    expect untimed("LIST") == ["1 stale silent wants=13", "2 stale silent wants=10"]
  })
}

test "whatever fails, an end moves for all of its labels or for none" {
  with_server(() => {
    add_priced([1, 2, 3], 10)
    t = server_time()
    (before, after) = (t + 24h, t + each(12h, 48h))
    launch("x", t, before, [1, 2, 3], 11)
    reply = simulate(() => command("UNTIL x {after}"))

    ends = if reply == "OK" or command("PROMOS").ends_with("{after}") { after } else { before }
    for id in 1..=3 {
      expect untimed("STATUS {id}")[..2] == ["{id} stale silent wants=11", "regular=10"]
      expect listed("STATUS {id}")[2..] == ["promo=x price=11 starts={t} ends={ends}"]
    }

    skip_to(ends)
    expect untimed("LIST") == [1, 2, 3].map(id => "{id} stale silent wants=10")
  })
}
