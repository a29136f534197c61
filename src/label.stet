// What the server knows about one label.
import server/store
import ./picture { Panel }

pub type LabelId = u32

// The secret that a label shares with the server.
pub type RadioKey = List<u8> where it.size == 16

pub type Label { pub readonly panel: Panel, pub readonly key: RadioKey }

pub Label is store.Row

pub fn Label.new(panel: Panel, key: RadioKey) -> Label { Label { panel, key } }
