// What the server knows about one label.
import server/store
import ./picture { Fingerprint, Panel }
import ./schedule { Schedule }

pub type LabelId = u32

// The secret that a label shares with the server.
pub type RadioKey = List<u8> where it.size == 16

pub type Label {
  pub readonly panel: Panel,
  pub readonly key: RadioKey,
  pub schedule: Schedule = Schedule(),
}

pub Label is store.Row

pub fn Label.new(panel: Panel, key: RadioKey) -> Label { Label { panel, key } }

// The pictures that have to be kept for this label.
pub fn Label.pictures(self) -> List<Fingerprint> {
  [@schedule.current].filter_map(price => price?.picture)
    + @schedule.upcoming.map(price => price.picture)
}
