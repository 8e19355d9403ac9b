fn Outline.after(self, cuts: [Cut]) -> List<Text> {
  cuts.map(cut => @without(cut).into_text() else panic("a cut split a character"))
}

fn after_one_cut(mode: Mode, sample: Str) -> List<Text> {
  outline = Outline(mode, sample)
  outline.after(outline.single_cuts())
}

test "a cut removes an element, a member or a character, and leaves the rest as it's spelled" {
  expect after_one_cut(:json, ` {"a b": [1.50, 1e2],` + "\r\n\t" + `"\u0063" : " x"}`)
    == [
      `{"\u0063":" x"}`,
      `{"a b":[1.50,1e2]}`,
      `{"a b":[1e2],"\u0063":" x"}`,
      `{"a b":[1.50],"\u0063":" x"}`,
      `{"a b":[1.50,1e2],"\u0063":"x"}`,
      `{"a b":[1.50,1e2],"\u0063":" "}`,
    ].map(json => "{json}\n")
}

test "some samples have nothing to cut" {
  expect after_one_cut(:json, each("12", "null", `""`, "[ ]", `{ }`)).is_empty()
  expect after_one_cut(:bytes, "").is_empty()
}

test "a surrogate that has no partner is a character by itself" {
  expect after_one_cut(:json, `"\ude00\ud83d\ud83d\ude00"`)
    == [`"\ud83d\ud83d\ude00"`, `"\ude00\ud83d\ude00"`, `"\ude00\ud83d"`].map(json => "{json}\n")
}

test "a byte-order mark stays" {
  expect after_one_cut(:json, "\u{feff} [1]") == ["\u{feff}[]\n"]
}

test "with bytes, a cut removes a line, which may be blank or lack its line feed" {
  expect after_one_cut(:bytes, "a b\r\n\n[1]") == ["\n[1]", "a b\r\n[1]", "a b\r\n\n"]
}

test "a cut can be at any depth" {
  outline = Outline(:json, "[".repeat(100_000) + "1" + "]".repeat(100_000))
  expect outline.after(outline.cuts(99_999, 1))
    == ["[".repeat(100_000) + "]".repeat(100_000) + "\n"]
}

test "many items can be cut at once, and short rows are left for a smaller count" {
  outline = Outline(:json, `[[1, 2, 3, 4, 5], [6, 7], "abc"]`)
  expect outline.longest_row(1) == 5 and outline.longest_row(2) is none
  expect outline.after(outline.cuts(1, 4))
    == [`[[5],[6,7],"abc"]`, `[[1,2,3,4],[6,7],"abc"]`, `[[1,2,3,4,5],[6,7],""]`].map(
      json => "{json}\n"
    )
}

test "a run of one item has one cut" {
  expect Outline(:json, "\"{"x".repeat(10_000)}\"").single_cuts().size == 1
}

// Some of these look like JSON's own punctuation, or like the start of another escape.
table Character | spelling: Str {
  letter        | "u"
  space         | " "
  comma         | ","
  colon         | ":"
  bracket       | "]"
  brace         | `{`
  quote         | `\"`
  backslash     | `\\`
  accent        | "é"
  emoji         | "😀"
  escape        | `\u0041`
  pair          | `\uD83D\ude00`
}

type Value =
  | number
  | string(List<Character>)
  | array(List<Value>)
  | object(List<(List<Character>, Value)>)

fn quoted(characters: [Character]) -> Text {
  "\"{characters.map(character => character.spelling).join("")}\""
}

// `gap` goes around every token.
fn Value.spelled(self, gap: Str) -> Text {
  inner = match self {
    :number => "-1.50E+1"
    :string(characters) => quoted(characters)
    :array(items) => "[{gap}{items.map(item => item.spelled(gap)).join(",")}]"
    :object(members) => {
      listed = members.map(((name, value)) => "{gap}{quoted(name)}{gap}:{value.spelled(gap)}")
      "\{{gap}{listed.join(",")}}"
    }
  }

  "{gap}{inner}{gap}"
}

fn spliced<T: Copy>(items: [T], at: Size, instead: [T]) -> List<T> {
  items[..at] + instead + items[at + 1..]
}

// A model, from the ticket's words.
fn Value.after_one_cut(self) -> List<Value> {
  var smaller = List<Value>()
  match self {
    :number => {}
    :string(characters) => for at in 0..characters.size {
      smaller.push(:string(spliced(characters, at, [])))
    }
    :array(items) => for at, item in items {
      smaller.push(:array(spliced(items, at, [])))
      for inner in item.after_one_cut() { smaller.push(:array(spliced(items, at, [inner]))) }
    }
    :object(members) => for at, (name, value) in members {
      smaller.push(:object(spliced(members, at, [])))
      for inner in value.after_one_cut() {
        smaller.push(:object(spliced(members, at, [(name, inner)])))
      }
    }
  }

  smaller
}

test "the single cuts of any JSON are those of a model that works on its tree" (value: Value) {
  expect Set.of(after_one_cut(:json, value.spelled(each("", " \t\r\n"))))
    == Set.of(value.after_one_cut().map(smaller => "{smaller.spelled("")}\n"))
}

test "a cut of several items gives what single cuts could" (value: Value) {
  var reachable = value.after_one_cut()
  if reachable.size > 20 { return }
  for _ in 0..2 {
    reachable.append(reachable.flat_map(smaller => smaller.after_one_cut()))
  }

  spellings = Set.of(reachable.map(smaller => "{smaller.spelled("")}\n"))
  outline = Outline(:json, value.spelled(""))
  expect outline.after(outline.cuts(each(0..3), each(2, 3))).all(json => spellings.has(json))
}
