// The saved tables, and the rules that every change keeps. The changes themselves are in state/.
part state/label_changes, state/promotion_changes, state/wakings, state/waking_rules
part state/counts, state/offers, state/pictures
part proofs/state

import server/saved_state
import server/store
import ./ghosting { Conditions, QuietHours }
import ./label { Label, LabelId, RadioKey }
import ./orders { Order, Update }
import ./picture { Fingerprint, Panel, Picture }
import ./promotion { Booking, Offer, Promotion, PromotionName }
import ./rejection { Fault, LabelAtFault, Rejection }
import ./report { Report }
import ./schedule { Price, PriceName, Schedule }
import ./timeline { LaunchedOffers, Timeline }
import ./transfer { Transfer }

const max_labels = 50_000

pub type State {
  pub readonly labels: store.Table<LabelId, Label> = store.Table(max_rows: max_labels),
  // These are apart from the labels, whose rows are saved again at every waking.
  pictures: store.Table<(LabelId, Fingerprint), Picture> = store.Table(),
  // Each label's count of wakings under a key that it no longer has, by that key's fingerprint.
  counts: store.Table<(LabelId, Fingerprint), u32> = store.Table(),
  pub readonly promotions: store.Table<PromotionName, Promotion> = store.Table(),
  // Every offer, even in a draft. These are apart from the labels too, so a promotion never writes
  // a regular price's row.
  pub readonly offers: store.Table<(LabelId, PromotionName), Offer, store.InMemory, OfferIndexes> =
    store.Table(),
  // When each label last went back to its regular price, after an offer that's now gone.
  resumed: store.Table<LabelId, Moment> = store.Table(),
}

data OfferIndexes {
  promotion: store.Index<PromotionName>,
  picture: store.Index<(LabelId, Fingerprint)>,
}

OfferIndexes is store.Indexes<(LabelId, PromotionName), Offer> {
  fn add_keys(edit self, key: (LabelId, PromotionName), offer: Offer) {
    @promotion.add(key.1)
    @picture.add((key.0, offer.picture))
  }
}

pub State is store.Tables

pub State is saved_state.Stored {
  fn rules(before: State, after: State, edit tx: saved_state.Tx) {
    has_pictures = after.labels.all_changes(before.labels, (id, _, row) => {
      (row?.pictures() else []).all(needed => after.pictures.has((id, needed)))
    })

    offers_have_pictures = after.offers.all_changes(before.offers, (key, _, row) => {
      if row is some(offer) { after.pictures.has((key.0, offer.picture)) } else { true }
    })

    tx.guard_rule(
      "every picture that a label needs is saved",
      has_pictures and offers_have_pictures,
    )
    if not tx.skips_proof {
      proved require if before.is_valid() { after.is_valid() }

      // **Old WAKEs.** No change of any kind lowers a count, under any key that a label has had.
      proved require every id: LabelId, key: Fingerprint {
        after.last_answered(id, key) >= before.last_answered(id, key)
      }
    }
  }
}

spec fn State.is_valid(self) -> Bool {
  @has_valid_pictures() and @has_valid_offers() and @has_no_overlaps()
}

// The saved pictures are just those that the labels and their offers need. Each is the size of its
// label's screen, and is under its own fingerprint.
spec fn State.has_valid_pictures(self) -> Bool {
  every id: LabelId, name: Fingerprint {
    match @pictures.row((id, name)) {
      some(saved) => @labels.row(id) is some(owner)
        and @needs(id, name)
        and saved.panel == owner.panel
        and saved.fingerprint() == name
      none => not @needs(id, name)
    }
  }
}

spec fn State.needs(self, id: LabelId, name: Fingerprint) -> Bool {
  @labels.row(id) is some(owner) and (owner.needs(name) or @is_offered(id, name))
}

spec fn State.is_offered(self, id: LabelId, offered: Fingerprint) -> Bool {
  any name: PromotionName { @offers.row((id, name))?.picture == offered }
}

// Every offer belongs to a label and a promotion that exist.
spec fn State.has_valid_offers(self) -> Bool {
  every id: LabelId, name: PromotionName {
    if @offers.has((id, name)) { @labels.has(id) and @promotions.has(name) }
  }
}

spec fn State.has_no_overlaps(self) -> Bool {
  every id: LabelId, one: PromotionName, other: PromotionName {
    if @offers.has((id, one))
        and @offers.has((id, other))
        and @promotions.row(one) is some(first)
        and @promotions.row(other) is some(second) {
      one == other or not first.overlaps(second)
    }
  }
}

pub proof fn new_state_is_valid() { claim State {}.is_valid() }

pub const database = saved_state.Database<State>.new()

pub fn State.new() -> State { State {} }

pub fn State.label(self, id: LabelId) -> Label { @labels.get(id) else fail Rejection.missing }

// Whether every label but this one has the row, the offers and the pictures that it had. The only
// saved count that may differ is the one for the key that this label had.
spec fn State.differs_only_for(self, before: State, id: LabelId) -> Bool {
  keeps_offers = identical(@promotions, before.promotions)
    and @resumed.differs_only_at(before.resumed, id)
    and every other: LabelId, name: PromotionName {
      other == id or @offers.row((other, name)) == before.offers.row((other, name))
    }

  keeps_offers
    and @labels.differs_only_at(before.labels, id)
    and every other: LabelId, name: Fingerprint {
      is_its_key = other == id
        and before.labels.row(id) is some(owner)
        and name == picture.fingerprint_of(owner.key)
      (other == id or @pictures.row((other, name)) == before.pictures.row((other, name)))
        and (is_its_key or @counts.row((other, name)) == before.counts.row((other, name)))
    }
}
