// The staff's commands. Each is a line of words, and a write is answered once it's on disk.
import codec
import cores
import time
import server/config
import server/rules
import server/saved_state
import ./calendar
import ./label { LabelId, RadioKey }
import ./listing
import ./memory
import ./pbm
import ./picture { Panel, Picture, Side }
import ./promotion { PromotionName }
import ./rejection { Rejection }
import ./schedule { PriceName }
import ./state { State, database }

// Returns the reply.
pub fn run(line: [u8]) -> Text {
  // Labels, keys, pictures and promotions each have one way in, which checks that there's memory to
  // spare.
  claim never uses State.add_label except [add]
  claim never uses State.change_key except [change_key]
  claim never uses State.set_price except [set]
  claim never uses State.add_draft except [add_draft]
  claim never uses State.put_offer except [offer]

  text = line.utf8() else fail Rejection.unknown
  match text.words().list() {
    ["ADD", id, width, height, key] => add(parse_id(id), parse_panel(width, height), parse_key(key))
    ["REMOVE", id] => remove(parse_id(id))
    ["KEY", id, key] => change_key(parse_id(id), parse_key(key))
    ["SET", id, name, file] => set(parse_id(id), parse_name(name), parse_picture(file), none)
    ["SET", id, name, file, starts] =>
      set(parse_id(id), parse_name(name), parse_picture(file), parse_time(starts))
    ["CANCEL", id] => cancel(parse_id(id))
    ["STATUS", id] => listing.status(database.state(), parse_id(id), Clock.now())
    ["LIST"] => long_listing((state, now) => listing.format(listing.all_labels(state, now), now))
    ["STALE"] =>
      long_listing((state, now) => listing.format(listing.labels_in_doubt(state, now), now))
    ["PROMO", name, starts, ends] =>
      add_draft(parse_name(name), parse_time(starts), parse_time(ends))
    ["OFFER", name, id, price, file] =>
      offer(parse_name(name), parse_id(id), parse_name(price), parse_picture(file))
    ["LAUNCH", name] => launch(parse_name(name))
    ["UNTIL", name, ends] => move_end(parse_name(name), parse_time(ends))
    ["DROP", name] => drop(parse_name(name), none)
    ["DROP", name, id] => drop(parse_name(name), parse_id(id))
    ["PROMOS"] => listing.promotions(database.state(), Clock.now())
    ["READY", word] => {
      name = parse_name(word)
      long_listing((state, now) => listing.readiness(state, name, now))
    }
    else => fail Rejection.unknown
  }
}

fn add(id: LabelId, panel: Panel, key: RadioKey) -> Text {
  claim before saved_state.Database<State>.change<()>(_, _, _) {
    last config.has_memory_for_growth(_) returned true
  }

  check_memory()
  database.change(rules.no_caller(), (state, _) => state.add_label(id, panel, key))
  "OK"
}

fn remove(id: LabelId) -> Text {
  database.change(rules.no_caller(), (state, _) => state.remove_label(id))
  "OK"
}

fn change_key(id: LabelId, key: RadioKey) -> Text {
  claim before saved_state.Database<State>.change<()>(_, _, _) {
    last config.has_memory_for_growth(_) returned true
  }

  check_memory()
  database.change(rules.no_caller(), (state, _) => state.change_key(id, key))
  "OK"
}

fn set(id: LabelId, name: PriceName, wanted: Picture, starts: Moment?) -> Text {
  claim before saved_state.Database<State>.change<()>(_, _, _) {
    last config.has_memory_for_growth(_) returned true
  }

  check_memory()
  database.change(rules.no_caller(), (state, tx) => {
    state.set_price(id, name, wanted, starts, tx.now)
  })

  "OK"
}

fn cancel(id: LabelId) -> Text {
  database.change(rules.no_caller(), (state, tx) => state.cancel_upcoming(id, tx.now))
  "OK"
}

fn add_draft(name: PromotionName, starts: Moment, ends: Moment) -> Text {
  claim before calendar.change(_) { last config.has_memory_for_growth(_) returned true }

  // Its other refusals come before `full`.
  calendar.catch_up()
  database.state().check_draft(name, starts, ends, Clock.now())
  check_memory()
  calendar.change((state, tx) => state.add_draft(name, starts, ends, tx.now))
  "OK"
}

fn offer(name: PromotionName, id: LabelId, price: PriceName, wanted: Picture) -> Text {
  claim before calendar.change(_) { last config.has_memory_for_growth(_) returned true }

  check_memory()
  calendar.change((state, _) => state.put_offer(name, id, price, wanted))
  "OK"
}

fn launch(name: PromotionName) -> Text {
  calendar.change((state, tx) => state.launch(name, tx.now))
  "OK"
}

fn move_end(name: PromotionName, ends: Moment) -> Text {
  calendar.change((state, tx) => {
    tx.allow_when_full()
    state.move_end(name, ends, tx.now)
  })

  "OK"
}

fn drop(name: PromotionName, only: LabelId?) -> Text {
  calendar.change((state, tx) => {
    tx.allow_when_full()
    if only is some(id) {
      state.drop_offer(name, id, tx.now)
    } else {
      state.drop_promotion(name, tx.now)
    }
  })

  "OK"
}

// Staff are refused before the store is full, since a full one would refuse wakings too.
fn check_memory() {
  calendar.catch_up()  // A promotion that has just ended may still hold some.
  spare_bytes = memory.bytes_to_spare(database.state().labels.size())
  if not config.has_memory_for_growth(spare_bytes) { fail Rejection.full }
}

// Labels are answered while a long list is being made.
fn long_listing<E: Copy + Owned>(make: pure fn(State, Moment) -> Text fails E) -> Text {
  (state, now) = (database.state(), Clock.now())
  cores.compute(() => make(state, now)) else fail Rejection.busy
}

// ## Arguments

fn parse_number(word: Str) -> Int { word.parse_digits(10) else fail Rejection.bad }

fn parse_id(word: Str) -> LabelId { LabelId.of(parse_number(word)) else fail Rejection.bad }

fn parse_side(word: Str) -> Side { Side.of(parse_number(word)) else fail Rejection.bad }

fn parse_panel(width: Str, height: Str) -> Panel {
  Panel { width: parse_side(width), height: parse_side(height) }
}

fn parse_key(word: Str) -> RadioKey {
  bytes = codec.from_hex(word) else fail Rejection.bad
  RadioKey.of(bytes) else fail Rejection.bad
}

fn parse_name(word: Str) -> PriceName { PriceName.of(word) else fail Rejection.bad }

fn parse_picture(word: Str) -> Picture {
  file = codec.from_base64(word) else fail Rejection.bad
  pbm.parse(file) else fail Rejection.bad
}

fn parse_time(word: Str) -> Moment { time.parse(word) else fail Rejection.bad }
