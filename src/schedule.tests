fn at(seconds: Int) -> Moment { Moment.from_seconds(seconds) }

fn price(name: PriceName, starts: Int) -> Price {
  Price { name, picture: Fingerprint(1), starts: at(starts) }
}

fn planned(prices: [Price]) -> Schedule {
  var schedule = Schedule()
  for later in prices { schedule.set_later(later, at(0)) }
  schedule
}

test "prices start in the order of their times, however they were entered" {
  var schedule = planned([price("c", 30), price("a", 10), price("d", 40), price("b", 20)])
  schedule.advance(at(9))
  expect schedule.current is none
  schedule.advance(at(10))
  expect schedule.current == price("a", 10)
  schedule.advance(at(35))
  expect schedule.current == price("c", 30) and schedule.upcoming == [price("d", 40)]
}

expect planned([price("typo", 10), price("fixed", 10)]).upcoming == [price("fixed", 10)]
expect planned([price("late", 0)]) fails :past

test "a full schedule takes a correction, but not another price" {
  var schedule = planned(List.filled_by(16, i => price("a", i + 1)))
  schedule.set_later(price("b", 16), at(0))
  expect schedule.set_later(price("b", 17), at(0)) fails :full
}

test "a price that's set now replaces one that has started, and leaves the later ones" {
  var schedule = planned([price("a", 10), price("c", 30)])
  schedule.set_now("b", Fingerprint(1), at(20))
  schedule.advance(at(21))
  expect schedule.current == price("b", 20) and schedule.upcoming == [price("c", 30)]
}

test "a price that has started isn't canceled, or undone by setting the clock back" {
  var schedule = planned([price("a", 10), price("b", 20)])
  schedule.cancel_upcoming(at(15))
  schedule.advance(at(5))
  expect schedule.current == price("a", 10) and schedule.upcoming.is_empty()
}
