// Starting the server, signing in and reading commands. The other scenes are in scenes/, by
// subject.
import json
import random
import server/scenarios { checkpoint, power_loss, send_sigterm, start, write_bytes }
import ./scenes/shop { command, key, listed, send, showing, skip_to_hour, token, upload }

with scenarios

// Runs the real main on a simulated network, disk and clock, from noon.
pub fn with_server(scenario: fn(), flags: [Text] = []) {
  scenarios.run(
    main,
    settings: [
      "TOKENS=ann:{token}",
      "--radio",
      "127.0.0.1:8091",
      "--staff",
      "127.0.0.1:8090",
      "--data",
      "data",
    ] + flags,
    () => {
      skip_to_hour(12)
      scenario()
    },
  )
}

// ## Settings

// Starts the server again with this setting, and expects it to refuse. Returns what it logged.
fn refusal(setting: Str) -> Text {
  send_sigterm()
  since = checkpoint()
  start([setting])
  expect since.exit_codes() == [2]
  since.log_lines().join("\n")
}

test "an unknown time zone is a bad setting" {
  with_server(() => { expect refusal("TZ=Europe/Lundon").contains("TZ") })
}

test "the server doesn't start with a token of two words, or of over 500 bytes" {
  with_server(() => {
    bad_token = each("0123456789 abcdefghij", "z".repeat(501), "z".repeat(600))
    message = refusal("TOKENS=ann:{token},bob:{bad_token}")
    expect message.contains("TOKENS")
    expect not ["0123456789", "abcdefghij", "zzz"].any(part => message.contains(part))
  })
}

test "two people can sign in, though one has a token of 500 bytes" {
  with_server(() => {
    longest = "z".repeat(500)
    start(["TOKENS=ann:{token},bob:{longest}"])
    expect send("ann", "AUTH {token}") == "OK" and send("bob", "AUTH {longest}\r") == "OK"
  })
}

const token_parts: List<Text> = [
  "",
  "/",
  ":",
  "é",
  "\u{a0}",
  "\{",
  "}",
  "\\",
  "HTTP/1.1",
  " ",
  "\t",
  "\r",
  "\n",
  "\u{c}",
]

// Half are about as long as a token may be. The filler keeps one person's apart from another's.
fn draw_token(edit rng: random.Rng, filler: Str, is_for_json: Bool) -> Text {
  parts = if is_for_json { token_parts + [",", "\""] } else { token_parts }
  (first, second) = (parts[rng.below(9)], parts[rng.below(parts.size)])
  size = [20, 20, 20, 20, 499, 500, 500, 501][rng.below(8)]
  front = "{first}{filler}{second}"
  front + filler.repeat(size - front.size)
}

test "the server starts just when each token is a word of up to 500 bytes, and then all sign in" (
  seed: u64,
  is_json: Bool,
) {
  var rng = random.new(seed), names = Map<Text, Text>()
  for name in ["ann", "bob lee", "cy"].first_items(1 + rng.below(3)) {
    names[draw_token(edit rng, name[..1], is_json)] = name
  }

  pairs = names.map((secret, name) => "{name}:{secret}").join(",")
  setting = "TOKENS={if is_json { json.encode(names) } else { pairs }}"
  with_server(() => {
    if names.all((secret, _) => secret.size <= 500 and secret.bytes.all(byte => byte > ' ')) {
      start([setting])
      for secret, name in names { expect send(name, "AUTH {secret}") == "OK" }
    } else {
      message = refusal(setting)
      expect message.contains("TOKENS")
      expect not ["aaaa", "bbbb", "cccc"].any(part => message.contains(part))
    }
  })
}

// ## Staff

test "a label is added once, and survives a power failure" {
  with_server(() => {
    expect command("ADD 1 296 128 {key}") == "OK"
    power_loss()
    start([])
    expect command("ADD 1 296 128 {key}") == "ERR exists"
  })
}

test "a malformed command is rejected" {
  with_server(() => {
    for arguments in [
      "x 8 8 {key}",
      "4294967296 8 8 {key}",
      "1 0 8 {key}",
      "1 8 1025 {key}",
      "1 8 8 00",
      "1 8 8 not-hex",
    ] {
      expect command("ADD {arguments}") == "ERR bad"
    }

    for line in ["", "ADD 1", "HELLO"] { expect command(line) == "ERR unknown" }
  })
}

test "nothing runs without a good token" {
  with_server(() => {
    first_line = each("AUTH wrong", "AUTH", "ADD 1 8 8 {key}")
    reply = write_bytes("stranger", "{first_line}\nADD 1 8 8 {key}\n", 10s)
    expect reply.bytes() == "ERR denied\n" and reply.is_closed()
    expect command("ADD 1 8 8 {key}") == "OK"
  })
}

test "a price needs a label, a picture of its size, and a start that's still to come" {
  with_server(() => {
    expect command("ADD 1 296 128 {key}") == "OK"
    expect command("ADD 2 128 296 {key}") == "OK"
    expect command("SET 1 2-for-€3 {upload(10)}") == "OK"
    expect command("SET 1 10 {upload(10)} 9999-12-31T23:59:59Z") == "OK"
    expect command("SET 1 10 {upload(10)} 1970-01-01T00:00:00Z") == "ERR past"
    expect command("SET 1 10 {upload(10)} tomorrow") == "ERR bad"
    expect command("SET 1 1\0 {upload(10)}") == "ERR bad"
    expect command("SET 1 10 {upload(10)[..400]}") == "ERR bad"
    expect command("SET 1 10 not*base64") == "ERR bad"
    expect command("SET 2 10 {upload(10)}") == "ERR size"

    expect command("CANCEL 1") == "OK"
    expect command("REMOVE 1") == "OK"
    for line in ["SET 1 10 {upload(10)}", "CANCEL 1", "REMOVE 1"] {
      expect command(line) == "ERR missing"
    }
  })
}

test "a price replaces one that starts at the same moment, though it's written in another zone" {
  with_server(() => {
    _ = showing(19)
    expect command("SET 1 2.19 {upload(21)} 2099-01-01T09:00:00+01:00") == "OK"
    expect command("SET 1 2.29 {upload(22)} 2099-01-01T08:00:00Z") == "OK"
    expect listed("STATUS 1")[1..] == ["next=2.29 starts=2099-01-01T08:00:00.000Z"]
  })
}
