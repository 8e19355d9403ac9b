// Decides whether what a reader printed is the sample that the writer was given.
import json

pub type Mode = json | bytes

// How many bytes are shown on each side of the first difference.
const context = 24

// How many names there are in all the objects of some valid JSON. Each has a colon after it.
fn name_count(text: [u8]) -> Int {
  var count = 0, is_in_string = false, is_escaped = false
  for byte in text {
    match byte {
      _ if is_escaped => is_escaped = false
      '\\' => is_escaped = true
      '"' => is_in_string = not is_in_string
      ':' if not is_in_string => count += 1
      else => {}
    }
  }

  count
}

// Returns a spelling that two texts share exactly when they mean the same.
pub fn canonical(mode: Mode, contents: [u8]) -> List<u8> {
  claim if mode is :bytes { succeeds and result == contents }

  match mode {
    :bytes => copy contents
    :json => {
      normalized = json.normalize(contents).into_bytes()

      // `normalize` keeps only the last value of a repeated name, which would hide the others.
      // `json.parse` would refuse one, but not below 100 levels.
      if name_count(normalized) != name_count(contents) {
        fail json.Error {
          path: "",
          reason: "has a duplicate key in an object",
          cause: :duplicate_name,
        }
      }

      normalized
    }
  }
}

// Escapes all but printable ASCII, since two spellings of "é" would otherwise look alike.
pub fn printable(contents: [u8]) -> Text {
  var shown = ""
  for byte in contents {
    if byte is ' '..='~' { shown.push(byte) } else { shown.add("\\x{byte.hex(2)}") }
  }

  shown
}

fn excerpt(contents: [u8], around: Size) -> Text {
  start = max(around - context, 0)
  end = min(around + context, contents.size)
  var shown = ""
  if start > 0 { shown.add("...") }
  shown.add(printable(contents[start..end]))
  if end < contents.size { shown.add("...") }
  if shown.is_empty() { "nothing" } else { shown }
}

fn first_difference(a: [u8], b: [u8]) -> Size {
  var at: Size = 0
  while at < a.size and at < b.size and a[at] == b[at] { at += 1 }
  at
}

// Says what's wrong with a reader's output, or returns none if it's right. `expected` is the
// sample's canonical spelling.
pub fn mismatch(mode: Mode, expected: [u8], output: [u8]) -> Text? {
  claim if mode is :bytes { (result is none) == (output == expected) }
  claim if mode is :json and result is none { json.normalize(output).bytes == expected }

  got = canonical(mode, output) catch e { return "didn't print JSON ({e}): {excerpt(output, 0)}" }
  if got == expected { return none }
  at = first_difference(expected, got)
  "printed {excerpt(got, at)} where the sample has {excerpt(expected, at)}"
}
