// The staff's commands. Each is a line of words, and a write is answered once it's on disk.
import codec
import server/rules
import ./label { LabelId, RadioKey }
import ./picture { Panel, Side }
import ./rejection { Rejection }
import ./state { database }

// Returns the reply.
pub fn run(line: [u8]) -> Text {
  text = line.utf8() else fail Rejection.unknown
  match text.words().list() {
    ["ADD", id, width, height, key] => add(parse_id(id), parse_panel(width, height), parse_key(key))
    else => fail Rejection.unknown
  }
}

fn add(id: LabelId, panel: Panel, key: RadioKey) -> Text {
  database.change(rules.no_caller(), (state, _) => state.add_label(id, panel, key))
  "OK"
}

// ## Arguments

fn parse_number(word: Str) -> Int { word.parse_digits(10) else fail Rejection.bad }

fn parse_id(word: Str) -> LabelId { LabelId.of(parse_number(word)) else fail Rejection.bad }

fn parse_side(word: Str) -> Side { Side.of(parse_number(word)) else fail Rejection.bad }

fn parse_panel(width: Str, height: Str) -> Panel {
  Panel { width: parse_side(width), height: parse_side(height) }
}

fn parse_key(word: Str) -> RadioKey {
  bytes = codec.from_hex(word) else fail Rejection.bad
  RadioKey.of(bytes) else fail Rejection.bad
}
