// Reads the staff's commands, and answers them. Each is a line of words.
import codec
import cores
import time
import ./changes { Change }
import ./label { LabelId, RadioKey }
import ./listing
import ./pbm
import ./picture { Panel, Picture, Side }
import ./rejection { Rejection }
import ./schedule { PriceName }
import ./state { State, database }

// Returns the reply.
pub fn run(line: [u8]) -> Text {
  // Labels, keys, pictures and promotions have one way in, which checks that there's memory to
  // spare.
  claim never uses State.add_label except [changes.add]
  claim never uses State.change_key except [changes.add]
  claim never uses State.set_price except [changes.add]
  claim never uses State.add_draft except [changes.add]
  claim never uses State.put_offer except [changes.add]

  text = line.utf8() else fail Rejection.unknown
  match text.words().list() {
    ["STATUS", id] => listing.status(database.state(), parse_id(id), Clock.now())
    ["LIST"] => long_listing((state, now) => listing.format(listing.all_labels(state, now), now))
    ["STALE"] =>
      long_listing((state, now) => listing.format(listing.labels_in_doubt(state, now), now))
    ["PROMOS"] => listing.promotions(database.state(), Clock.now())
    ["READY", word] => {
      name = parse_name(word)
      long_listing((state, now) => listing.readiness(state, name, now))
    }
    words => {
      changes.save(parse_change(words))
      "OK"
    }
  }
}

// Labels are answered while a long list is being made.
fn long_listing<E: Copy + Owned>(make: pure fn(State, Moment) -> Text fails E) -> Text {
  (state, now) = (database.state(), Clock.now())
  cores.compute(() => make(state, now)) else fail Rejection.busy
}

fn parse_change(words: [Str]) -> Change {
  match words {
    ["ADD", id, width, height, key] =>
      :add(:label(parse_id(id), parse_panel(width, height), parse_key(key)))
    ["REMOVE", id] => :remove_label(parse_id(id))
    ["KEY", id, key] => :add(:key(parse_id(id), parse_key(key)))
    ["SET", id, price, file] =>
      :add(:price(parse_id(id), parse_name(price), parse_picture(file), none))
    ["SET", id, price, file, starts] =>
      :add(:price(parse_id(id), parse_name(price), parse_picture(file), parse_time(starts)))
    ["CANCEL", id] => :cancel_upcoming(parse_id(id))
    ["PROMO", name, starts, ends] =>
      :add(:draft(parse_name(name), parse_time(starts), parse_time(ends)))
    ["OFFER", name, id, price, file] =>
      :add(:offer(parse_name(name), parse_id(id), parse_name(price), parse_picture(file)))
    ["LAUNCH", name] => :launch(parse_name(name))
    ["UNTIL", name, ends] => :move_end(parse_name(name), parse_time(ends))
    ["DROP", name, id] => :drop_offer(parse_name(name), parse_id(id))
    ["DROP", name] => :drop_promotion(parse_name(name))
    else => fail Rejection.unknown
  }
}

// ## Arguments

fn parse_number(word: Str) -> Int { word.parse_digits(10) else fail Rejection.bad }

fn parse_id(word: Str) -> LabelId { LabelId.of(parse_number(word)) else fail Rejection.bad }

fn parse_side(word: Str) -> Side { Side.of(parse_number(word)) else fail Rejection.bad }

fn parse_panel(width: Str, height: Str) -> Panel {
  Panel { width: parse_side(width), height: parse_side(height) }
}

fn parse_key(word: Str) -> RadioKey {
  bytes = codec.from_hex(word) else fail Rejection.bad
  RadioKey.of(bytes) else fail Rejection.bad
}

fn parse_name(word: Str) -> PriceName { PriceName.of(word) else fail Rejection.bad }

fn parse_picture(word: Str) -> Picture {
  file = codec.from_base64(word) else fail Rejection.bad
  pbm.parse(file) else fail Rejection.bad
}

fn parse_time(word: Str) -> Moment { time.parse(word) else fail Rejection.bad }
