// A label has a count of wakings for each key that it has had. Its row holds the one for its
// present key, and `counts` holds the others. Without those, an old WAKE would be believed once the
// label had that key again.
part of state

// The number of the last waking that was answered for this id, under the key with this fingerprint.
spec fn State.last_answered(self, id: LabelId, key: Fingerprint) -> u32 {
  if @labels.row(id) is some(owner) and picture.fingerprint_of(owner.key) == key {
    owner.last_answered()
  } else {
    @counts.row((id, key)) else 0
  }
}

// **Old WAKEs.** Whether every count is where it was, so that just the same WAKEs are new.
spec fn State.has_counts_of(self, before: State) -> Bool {
  every id: LabelId, key: Fingerprint { @last_answered(id, key) == before.last_answered(id, key) }
}

// Saves the count of a label that's about to lose its row or its key.
fn State.set_count_aside(edit self, id: LabelId, label: Label) {
  spec place = (id, picture.fingerprint_of(label.key))
  claim @counts.row(place) == label.last_answered() and @counts.differs_only_at(old @counts, place)

  @counts.put((id, picture.fingerprint_of(label.key)), label.count())
}

// A new row for a label, whose count carries on from any that was set aside for this key.
fn State.label_with_count(self, id: LabelId, panel: Panel, key: RadioKey) -> Label {
  Label(panel, key, @counts.get((id, picture.fingerprint_of(key))) else 0)
}
