// The changes that staff make to a label and to its regular prices.
part of state

pub fn State.add_label(edit self, id: LabelId, panel: Panel, key: RadioKey) {
  claim fails == ((old @labels).has(id) or (old @labels).size() >= 50_000)
  spec earlier_count = (old @counts).row((id, picture.fingerprint_of(key))) else 0
  claim if fails {
    identical(self, old self)
  } else {
    @labels.row(id) == Label(panel, key, earlier_count)
  }

  claim @differs_only_for(old self, id)
  claim @has_counts_of(old self)

  if @labels.has(id) { fail Rejection.exists }
  if @labels.size() >= max_labels { fail Rejection.full }
  @labels.insert(id, @label_with_count(id, panel, key))
}

pub fn State.remove_label(edit self, id: LabelId) {
  claim fails == not (old @labels).has(id)
  claim not @labels.has(id)
  claim if succeeds {
    every name: PromotionName { not @offers.has((id, name)) }
  }

  claim if succeeds {
    every name: Fingerprint { not @pictures.has((id, name)) }
  }

  claim @differs_only_for(old self, id)
  claim @has_counts_of(old self)

  label = @label(id)
  for key in @offers.all().under(id).keys() { @offers.remove(key) }
  for key in @pictures.all().under(id).keys() { @pictures.remove(key) }
  @set_count_aside(id, label)
  @resumed.remove(id)
  @labels.remove(id)
}

// The label is as good as new to the radio, and has all of its prices and offers.
pub fn State.change_key(edit self, id: LabelId, key: RadioKey) {
  spec known = (old @labels).row(id)
  claim fails == (known is none)
  claim if fails or known?.key == key { identical(self, old self) }
  claim if (old self).is_valid() { @is_valid() }
  claim @has_counts_of(old self)

  // **Nothing is lost.** The label keeps its size, its regular prices, its offers and its `since`.
  claim @differs_only_for(old self, id)
    and identical(@offers, old @offers)
    and identical(@resumed, old @resumed)
  claim if known is some(before) {
    @labels.row(id) is some(after)
      and after.key == key
      and after.panel == before.panel
      and after.schedule == before.schedule
  }

  // What it reported and was told under another key is forgotten.
  claim if known?.key != key and @labels.row(id) is some(after) {
    after.last_waking is none and after.confirmed is none and after.told is none
  }

  before = @label(id)
  if before.key == key { return }

  @set_count_aside(id, before)
  var label = @label_with_count(id, before.panel, key)
  label.schedule = before.schedule
  @save_label(id, label)
}

// If `starts` is none, the price starts now.
pub fn State.set_price(
  edit self,
  id: LabelId,
  name: PriceName,
  wanted: Picture,
  starts: Moment?,
  now: Moment,
) {
  claim succeeds
    == ((old @labels).row(id) is some(before)
      and wanted.panel == before.panel
      and if starts is some(later) { later > now and not before.schedule.is_full_for(later, now) })

  claim if fails { identical(self, old self) }
  claim @differs_only_for(old self, id) and identical(@offers, old @offers)

  // The label gets this price and this picture, and keeps its other prices.
  spec added = Price { name, picture: wanted.fingerprint(), starts: starts else now }
  claim if succeeds and (old @labels).row(id) is some(before) {
    @labels.row(id) is some(after)
      and after.differs_only_in_schedule(before)
      and @pictures.row((id, added.picture)) == wanted
      and if starts is none {
        after.schedule.current == added
          and after.schedule.upcoming == before.schedule.prices_after(now)
      } else {
        after.schedule.adds_to(before.schedule, added, now)
      }
  }

  var label = @label(id)
  if wanted.panel != label.panel { fail Rejection.size }

  fingerprint = wanted.fingerprint()
  match starts {
    some(later) =>
      label.schedule.set_later(Price { name, picture: fingerprint, starts: later }, now)
    none => {
      label.schedule.set_now(name, fingerprint, now)
      @resumed.remove(id)  // That came before this price, even if the clock has been set back.
    }
  }

  @pictures.put((id, fingerprint), wanted)
  @save_label(id, label)
}

pub fn State.cancel_upcoming(edit self, id: LabelId, now: Moment) {
  claim fails == not (old @labels).has(id)
  claim if fails { identical(self, old self) }
  claim @differs_only_for(old self, id) and identical(@offers, old @offers)
  claim if (old @labels).row(id) is some(before) {
    @labels.row(id) is some(after)
      and after.differs_only_in_schedule(before)
      and after.schedule.current == before.schedule.price_at(now)
      and after.schedule.upcoming.is_empty()
  }

  var label = @label(id)
  label.schedule.cancel_upcoming(now)
  @save_label(id, label)
}
