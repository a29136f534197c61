// Decides when short memory gives staff `full`, so that enough is left to show the prices that have
// been accepted.
import error
import runtime
import server/config
import ./rejection { Rejection }

const least_megabytes = 64

// This is for the program's code, a batch of wakings, and the pictures that staff are sending. The
// runtime starts to stop such work at 75% of the limit, and its own check at 70% leaves too little.
const working_bytes = 8 << 20

// This is for what wakings add to a label's row, and for its part of a listing or of removing a
// promotion.
const spare_bytes_per_label = 4096

// The limit is the container's or the machine's, if STET_MEMORY isn't set.
pub fn check_limit() {
  if runtime.read(:memory_limit) is some(limit) and limit < least_megabytes << 20 {
    fail config.invalid("STET_MEMORY", "the memory limit has to be at least {least_megabytes} MB")
  }
}

// ADD, KEY, SET, PROMO and OFFER are refused before the store is full, since a full one would
// refuse wakings too.
pub fn check_room(label_count: Int) {
  spare_bytes = working_bytes + label_count * spare_bytes_per_label
  if not config.has_memory_for_growth(spare_bytes) { fail Rejection.full }
}

// The store may have no memory for a change of any kind, as when many people send pictures at once.
// That's `full` too, so long as nothing was saved. UNTIL and DROP can draw on its reserve first.
pub fn reject_if_short<E>(save: fn() fails E | error.Error) {
  save() catch error.Error(failure) {
    if failure.cause is :no_memory and failure.had_no_effect() { fail Rejection.full }
    fail failure
  }
}
