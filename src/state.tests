const panel: Panel = Panel { width: 8, height: 1 }

fn at(seconds: Int) -> Moment { Moment.from_seconds(seconds) }

fn State.set_pixels(edit self, id: LabelId, pixels: u8, starts: Moment? = none) {
  @set_price(id, "1.99", Picture { panel, bytes: [pixels] }, starts, at(0))
}

fn State.saved_pixels(self) -> List<u8> { @pictures.all().values().map(it => it.bytes[0]).sorted() }

test "a picture is kept only while a label needs it" {
  var state = State {}
  for id in [u32(1), 2] {
    state.add_label(id, panel, List.filled(16, u8(0)))
    state.set_pixels(id, 10)
  }

  state.set_pixels(1, 20)
  state.set_pixels(1, 30, starts: at(1))
  state.set_pixels(1, 20, starts: at(2))
  expect state.saved_pixels() == [10, 20, 30]
  state.cancel_upcoming(1, at(0))
  expect state.saved_pixels() == [10, 20]
  state.remove_label(1)
  expect state.saved_pixels() == [10]
}

test "there's room for 50,000 labels, and for another once one is removed" {
  var state = State {}
  key: RadioKey = List.filled(16, u8(0))
  for id in 0..50_000 { state.add_label(u32(id), panel, key) }
  expect state.add_label(50_000, panel, key) fails :full
  expect state.add_label(7, panel, key) fails :exists
  state.remove_label(7)
  expect state.add_label(50_000, panel, key) succeeds
}
