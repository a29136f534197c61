// The rules that `State.answer` is proved to keep. Nothing here is run.
part of state

// A waking that was answered. `state`, `label` and `prices` are from just before it.
spec data Exchange {
  state: State,
  id: LabelId,
  label: Label,
  prices: Timeline,
  report: Report,
  order: Order,
  now: Moment,
}

spec fn Exchange.has_battery(self) -> Bool { @report.millivolts >= 2400 }

spec fn Exchange.is_screen_known(self) -> Bool { @label.recognizes(@report, @prices.current) }

spec fn Exchange.price_to_send(self) -> Price? { @label.price_to_send(@report, @prices) }

// ## What's saved

// The report is recorded, along with its order.
spec fn Exchange.is_recorded_in(self, after: State) -> Bool {
  after.labels.row(@id) is some(saved)
    and saved.has_heard(@label, @report, @prices.current, @now)
    and saved.told == if @order is :show(..) { @prices.current } else { none }
    and saved.was_sent_no_pieces == (@order is not :receive(..))
}

// **Old WAKEs.** An answer raises the count to the WAKE's number, so it's never answered again.
spec fn Exchange.raises_the_count_in(self, after: State) -> Bool {
  key = picture.fingerprint_of(@label.key)
  @state.last_answered(@id, key) < @report.waking
    and after.last_answered(@id, key) == @report.waking
}

// A label that reports its current price's picture is no longer stale.
spec fn Exchange.confirms_its_price_in(self, after: State) -> Bool {
  if @report.panel == @label.panel and @prices.current?.picture == @report.showing {
    after.labels.row(@id)?.is_stale_for(@prices.current) == false
  }
}

// ## What the label is told

// **A safe time.** A label is only told to show its current price, on a good battery. That's a
// running offer, or the regular price if it has none.
spec fn Exchange.shows_at_a_safe_time(self) -> Bool {
  if @order is :show(_, _, shown, _) {
    @prices.current?.picture == shown and @has_battery() and @state.is_due(@id, shown, @now)
  }
}

// **Whole and unmixed.** Pieces and SHOWs belong to the cheapest transfer that turns the picture
// which the label reported into the one that it needs next.
spec fn Exchange.carries_the_cheapest_transfer(self) -> Bool {
  if @price_to_send() is some(price) and @has_battery() {
    reported = if @is_screen_known() { @state.pictures.row((@id, @report.showing)) } else { none }
    wanted = @state.pictures.row((@id, price.picture)) else return false
    if transfer.cheapest(reported, wanted, @report) returns planned {
      @order.carries(planned, @report, has_started: @prices.current?.picture == price.picture)
        and planned.delivers(reported, wanted)
        and planned.is_cheapest(reported, wanted, @report)
    }
  } else {
    @order is :clean | :sleep(_)
  }
}

// **No label is left behind.** One with an old price gets at least a piece, or is told to show.
spec fn Exchange.makes_progress(self) -> Bool {
  is_behind = @prices.current is some(price) and price.picture != @report.showing
  if is_behind and @report.panel == @label.panel and @has_battery() {
    @order is :show(..) or (@order is :receive(_, pieces) and not pieces.is_empty())
  }
}

// The ghosting rules go by the label's own count, and by the time of this waking.
spec fn Exchange.limits_ghosting(self, is_quiet_hour: Bool) -> Bool {
  if @order is :show(_, _, _, refresh) {
    limit = if is_quiet_hour { 2 } else { 8 }
    (refresh is :quick) == (@report.ghosts < limit and @is_screen_known())
  }
}

spec fn Exchange.cleans_when_due(self, is_quiet_hour: Bool) -> Bool {
  is_due = is_quiet_hour and @report.ghosts >= 3 and @is_screen_known() and @has_battery()
  match @price_to_send() {
    none => (@order is :clean) == is_due
    some(price) => @order is :receive(..) | :show(..)
      or (@order is :clean) == (is_due and price.starts - @now >= 60s)
  }
}

// A label that has collected a price wakes within a second of its start.
spec fn Exchange.wakes_on_time(self) -> Bool {
  if @order is :sleep(seconds) and @has_battery() and @price_to_send() is some(price) {
    1s * (seconds - 1) < price.starts - @now
  }
}
