part of timeline

// A price lasts until the next of the moments at which it may change.
proof fn lasts_between_changes(
  offers: LaunchedOffers,
  regular: Schedule,
  from: Moment,
  to: Moment,
) {
  require from <= to, every change in offers.changes(regular) { change <= from or change > to }

  claim offers.price_at(regular, from)?.picture == offers.price_at(regular, to)?.picture

  prove every it in offers.bookings { it.price_at(from) == it.price_at(to) } by {
    prove offers.changes(regular).has(it.promotion.starts)
    prove offers.changes(regular).has(it.promotion.ends)
  }

  prove every it in regular.upcoming { (it.starts <= from) == (it.starts <= to) } by {
    prove offers.changes(regular).has(it.starts)
  }

  prove regular.price_at(from) == regular.price_at(to)
  prove offers.bookings.filter_map(it => it.price_at(from))
    == offers.bookings.filter_map(it => it.price_at(to))
}
