// Keeps enough memory free to show the prices that have been accepted.
import runtime
import server/config

const least_megabytes = 64

// This is for the program's code, a batch of wakings, and the pictures that staff are sending. The
// runtime starts to stop such work at 75% of the limit, and its own check at 70% leaves too little.
const working_bytes = 8 << 20

// This is for what wakings add to a label's row, and for its part of a listing or of removing a
// promotion.
const spare_bytes_per_label = 4096

// The limit is the container's or the machine's, if STET_MEMORY isn't set.
pub fn check_limit() {
  if runtime.read(:memory_limit) is some(limit) and limit < least_megabytes << 20 {
    fail config.invalid("STET_MEMORY", "the memory limit has to be at least {least_megabytes} MB")
  }
}

// How much has to stay free when staff add data.
pub fn bytes_to_spare(label_count: Int) -> Int {
  working_bytes + label_count * spare_bytes_per_label
}
