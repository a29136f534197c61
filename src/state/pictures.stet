// Reads the saved pictures, and drops those that nothing needs.
part of state

// The transfer that takes a label from the picture that it has confirmed to the wanted one.
pub fn State.transfer_to(
  self,
  wanted: Fingerprint,
  id: LabelId,
  label: Label,
  report: Report,
) -> Transfer {
  confirmed = label.confirmed.map(shown => @picture_of(id, shown.picture))
  transfer.cheapest(confirmed, @picture_of(id, wanted), report)
}

fn State.picture_of(self, id: LabelId, name: Fingerprint) -> Picture {
  @pictures.get((id, name)) else panic("State.rules keeps every picture that's needed")
}

// Saves a label, and drops the pictures that it no longer needs.
fn State.save_label(edit self, id: LabelId, take label: Label) {
  claim @labels.row(id) == old label and @differs_only_for(old self, id)
  claim every name: Fingerprint {
    @pictures.row((id, name))
      == if (old label).needs(name) or (old self).is_offered(id, name) {
        (old @pictures).row((id, name))
      } else {
        none
      }
  }

  needed = label.pictures()
  keys = @pictures.all().under(id).keys()
  for done, key in keys {
    invariant every owner: LabelId, name: Fingerprint {
      is_gone = keys[..done].has((owner, name))
        and not needed.has(name)
        and not (old self).is_offered(id, name)
      @pictures.row((owner, name))
        == if is_gone { none } else { (old @pictures).row((owner, name)) }
    }

    if not (needed.has(key.1) or @has_offer_of(id, key.1)) { @pictures.remove(key) }
  }

  @labels.put(id, label)
}

fn State.has_offer_of(self, id: LabelId, offered: Fingerprint) -> Bool {
  claim result == @is_offered(id, offered)

  @offers.count_by(it => it.picture, (id, offered)) > 0
}
