fn json_mismatch(sample: Str, output: [u8]) -> Text? {
  mismatch(:json, canonical(:json, sample), output)
}

test "spacing, order, escapes and the spelling of numbers don't matter in JSON" {
  expect json_mismatch(`{"a": "é", "b": 1.50}`, `{"b":15e-1,"a":"\u00e9"}` + "\n") is none
}

test "any change of value does" {
  output = each(
    `{"id": 9007199254740992, "tags": ["a", "b"]}`,
    `{"id": "9007199254740993", "tags": ["a", "b"]}`,
    `{"id": 9007199254740993, "tags": ["b", "a"]}`,
    `{"id": 9007199254740993, "tags": ["a", "b"], "note": null}`,
    `{"id": 1, "id": 9007199254740993, "tags": ["a", "b"]}`,
    `{"id": 9007199254740993, "tags": ["a", "b"]} done`,
    "",
  )
  expect json_mismatch(`{"id": 9007199254740993, "tags": ["a", "b"]}`, output) is not none
}

test "a name that's repeated deep in an assembly isn't hidden" {
  (start, end) = (`{"parts": [`.repeat(50), "]}".repeat(50))
  expect json_mismatch(start + `{"id": 1}` + end, start + `{"id": 2, "id": 1}` + end) is not none
}

test "output that isn't valid JSON in UTF-8 is never accepted" (output: List<u8>) {
  spoiled = concat([`["`, output, `"]`])
  if json.find_error(spoiled, false) is some(e) and e.cause is :not_json {
    expect canonical(:json, spoiled) fails json.Error { cause: :not_json, .. }
  }
}

test "the first difference is shown with what surrounds it" {
  expect json_mismatch(`["Müller"]`, `["M?ller"]`)
    == `printed ["M?ller"] where the sample has ["M\xc3\xbcller"]`

  (long, near) = ("a".repeat(100), "a".repeat(23))
  expect mismatch(:bytes, "{long}1{long}", "{long}2{long}")
    == "printed ...a{near}2{near}... where the sample has ...a{near}1{near}..."
  expect mismatch(:bytes, "a\n", "") == `printed nothing where the sample has a\x0a`
}

test "any output can be judged and safely shown" (mode: Mode, output: List<u8>) {
  if mismatch(mode, "[1]", output) is some(message) {
    expect message.bytes.all(byte => byte >= ' ')
  }
}

type Depth = Int where 0 <= it <= 30_000

// Some of these look like JSON's own punctuation, or like each other.
table Word   | spelling: Str | other_spelling: Str {
  plain      | `"a"`         | `"\u0061"`
  empty      | `""`          | `""`
  colon      | `":"`         | `"\u003a"`
  quote      | `"\":"`       | `"\u0022:"`
  backslash  | `"\\"`        | `"\u005c"`
  accent     | `"é"`         | `"\u00e9"`
  half       | `"\ud800"`    | `"\uD800"`
  other_half | `"\ud801"`    | `"\uD801"`
}

fn nested(depth: Int, members: [Text]) -> Text {
  `{"in": [`.repeat(depth) + "\{{members.join(",")}}" + "]}".repeat(depth)
}

test "at any depth, an object with the sample's last values is right unless it repeats a name" (
  depth: Depth,
  members: List<(Word, Word, Bool)>,
) {
  last_values = Map.of(members, member => (member.0, member.1))
  sample = last_values.map((name, value) => "{name.spelling}: {value.spelling}")
  output = members.map(((name, value, is_respelled)) => {
    if is_respelled {
      "{name.other_spelling}:{value.other_spelling}"
    } else {
      "{name.spelling}:{value.spelling}"
    }
  })

  is_accepted = json_mismatch(nested(depth, sample), nested(depth, output)) is none
  expect is_accepted == (last_values.size == members.size)
}
