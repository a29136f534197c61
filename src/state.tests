import tasks

const panel: Panel = Panel { width: 8, height: 1 }

fn at(seconds: Int) -> Moment { Moment.from_seconds(seconds) }

fn State.set_pixels(edit self, id: LabelId, pixels: u8, starts: Moment? = none) {
  @set_price(id, "1.99", Picture { panel, bytes: [pixels] }, starts, at(0))
}

fn State.saved_pixels(self) -> List<u8> { @pictures.all().values().map(it => it.bytes[0]).sorted() }

test "a picture is kept only while a label needs it" {
  var state = State {}
  for id in [u32(1), 2] {
    state.add_label(id, panel, List.filled(16, u8(0)))
    state.set_pixels(id, 10)
  }

  state.set_pixels(1, 20)
  state.set_pixels(1, 30, starts: at(1))
  state.set_pixels(1, 20, starts: at(2))
  expect state.saved_pixels() == [10, 20, 30]
  state.cancel_upcoming(1, at(0))
  expect state.saved_pixels() == [10, 20]
  state.remove_label(1)
  expect state.saved_pixels() == [10]
}

fn State.offer_pixels(edit self, name: PromotionName, pixels: u8) {
  @put_offer(name, 1, "1.49", Picture { panel, bytes: [pixels] })
}

test "an offer's picture is kept only while an offer or a regular price needs it" {
  var state = State {}
  state.add_label(1, panel, List.filled(16, u8(0)))
  state.set_pixels(1, 10)
  for name in ["a", "b", "c", "d"] {
    state.add_draft(name, at(1), at(if name == "c" { 2 } else { 3 }), at(0))
  }

  state.offer_pixels("a", 10)
  state.offer_pixels("a", 20)
  state.offer_pixels("a", 30)
  state.offer_pixels("b", 10)
  state.offer_pixels("c", 30)
  state.offer_pixels("d", 40)
  state.set_pixels(1, 50)
  expect state.saved_pixels() == [10, 30, 40, 50]
  state.drop_promotion("a", at(0))
  state.drop_offer("b", 1, at(0))
  expect state.saved_pixels() == [30, 40, 50]
  expect state.advance_a_promotion(at(2)) and state.saved_pixels() == [40, 50]
  state.remove_label(1)
  expect state.saved_pixels().is_empty() and state.offers.size() == 0
}

test "there's room for 50,000 labels, and for another once one is removed" {
  var state = State {}
  key: RadioKey = List.filled(16, u8(0))
  for id in 0..50_000 { state.add_label(u32(id), panel, key) }
  expect state.add_label(50_000, panel, key) fails :full
  expect state.add_label(7, panel, key) fails :exists
  state.remove_label(7)
  expect state.add_label(50_000, panel, key) succeeds
}

// A full store leaves a command very little memory.
test "checking a new end needs no memory for each label" {
  var state = State {}
  state.add_draft("a", at(0), at(2), at(0))
  for id in u32(0)..5000 {
    state.add_label(id, panel, List.filled(16, u8(0)))
    state.set_pixels(id, 10)
    state.put_offer("a", id, "1.49", Picture { panel, bytes: [20] })
  }

  state.launch("a", at(0))
  moved = Promotion { ..state.promotion("a"), ends: at(3) }
  limits = tasks.Limits { memory: 64 << 10 }
  expect tasks.isolated(limits: limits, () => state.first_overlap("a", moved)) is none
}
