// The cuts that can be made in a sample.
//
// A *row* is an array's elements, an object's members, a string value's characters or, with
// `bytes`, the sample's lines. Its *depth* is how many arrays and objects are around it. Nothing
// here recurses, since a sample may nest to any depth.
import ./compare { Mode }

// A sample as it's spelled once it has been cut.
pub type Outline { mode: Mode, text: List<u8> }

// The bytes of an outline that some neighboring items take up, with any comma that goes with them.
pub data Cut { start: Size, end: Size }

// `bounds` has where each item starts, and then where the last one ends. No row is empty.
data Row { bounds: List<Size>, has_commas: Bool }

fn Row.size(self) -> Int { @bounds.size - 1 }

// Each item takes the comma after it, so the last takes the one before.
fn Row.cut(self, first: Size, count: Size) -> Cut {
  past = min(first + count, @size())
  takes_comma_before = @has_commas and first > 0 and past == @size()
  Cut { start: @bounds[first] - if takes_comma_before { 1 } else { 0 }, end: @bounds[past] }
}

// Where the string that opens at `quote` has its closing quote.
fn closing_quote(json: [u8], quote: Size) -> Size {
  var at = quote + 1
  while json[at] != '"' {
    at += if json[at] == '\\' { 2 } else { 1 }
  }

  at
}

fn compact(json: [u8]) -> List<u8> {
  var text = List<u8>(), at: Size = 0
  while at < json.size {
    end = if json[at] == '"' { closing_quote(json, at) + 1 } else { at + 1 }
    if json[at] is not ' ' | '\t' | '\n' | '\r' { text.extend(json[at..end]) }
    at = end
  }

  text.push('\n')
  text
}

// With `json`, the sample has to be valid.
pub fn Outline.new(mode: Mode, sample: [u8]) -> Outline {
  match mode {
    :json => Outline { mode, text: compact(sample) }
    :bytes => Outline { mode, text: sample }
  }
}

// The UTF-16 code unit that's escaped at `at`, if one is.
fn escaped_unit(json: [u8], at: Size) -> Int? {
  digits = try json[at..].strip_prefix("\\u")
  digits[..4].parse_digits(16)
}

fn character_size(json: [u8], at: Size) -> Size {
  if escaped_unit(json, at) is some(unit) {
    is_pair = unit is 0xd800..=0xdbff and escaped_unit(json, at + 6) is some(0xdc00..=0xdfff)
    return if is_pair { 12 } else { 6 }
  }

  if json[at] == '\\' { return 2 }
  (_, size) = json.decode_char(at) else panic("valid JSON is in UTF-8")
  size
}

fn characters(json: [u8], start: Size, end: Size) -> Row {
  var bounds: List<Size> = [start], at = start
  while at < end {
    at += character_size(json, at)
    bounds.push(at)
  }

  Row { bounds, has_commas: false }
}

// `json` is compact, so a name has its colon right after it.
fn json_rows(json: [u8], depth: Int) -> List<Row> {
  var rows = List<Row>(), bounds = List<Size>(), level = 0, at: Size = 0
  while at < json.size {
    match json[at] {
      '"' => {
        start = at + 1
        at = closing_quote(json, at)
        if level == depth and at > start and json[at + 1] != ':' {
          rows.push(characters(json, start, at))
        }
      }
      '[' | '{' => {
        if level == depth { bounds = [at + 1] }
        level += 1
      }
      ',' if level == depth + 1 => bounds.push(at + 1)
      ']' | '}' => {
        level -= 1
        if level == depth and at > bounds[0] {
          rows.push(Row { bounds: bounds + [at], has_commas: true })
        }
      }
      else => {}
    }

    at += 1
  }

  rows
}

fn lines(text: [u8]) -> Row {
  var bounds: List<Size> = [0]
  for at, byte in text {
    if byte == '\n' or at == text.size - 1 { bounds.push(at + 1) }
  }

  Row { bounds, has_commas: false }
}

fn Outline.rows(self, depth: Int) -> List<Row> {
  match @mode {
    :json => json_rows(@text, depth)
    :bytes => if depth == 0 and not @text.is_empty() { [lines(@text)] } else { [] }
  }
}

// How many items the longest row at this depth has. If there's none, there's none deeper either.
pub fn Outline.longest_row(self, depth: Int) -> Size? {
  @rows(depth).map(row => Size(row.size())).max()
}

fn Outline.leave_the_same(self, earlier: Cut, later: Cut) -> Bool {
  earlier.end == later.start and @text[earlier.start..earlier.end] == @text[later.start..later.end]
}

// Divides the rows at this depth into cuts of `count` items, in order. A row that half that count
// would cover is left for then.
pub fn Outline.cuts(self, depth: Int, count: Size) -> List<Cut> {
  require count >= 1

  var found = List<Cut>()
  for row in @rows(depth) {
    if row.size() <= count / 2 { continue }
    for part in 0..row.size().ceil_div(count) {
      cut = row.cut(part * count, count)

      // A long run of one item would otherwise give the same sample again and again.
      if found.last() is some(earlier) and @leave_the_same(earlier, cut) { _ = found.pop() }
      found.push(cut)
    }
  }

  found
}

// Every cut of one item, at any depth.
pub fn Outline.single_cuts(self) -> List<Cut> {
  var found = List<Cut>(), depth = 0
  while @longest_row(depth) is not none {
    found.append(@cuts(depth, 1))
    depth += 1
  }

  found
}

pub fn Outline.without(self, cut: Cut) -> List<u8> {
  concat([@text[..cut.start], @text[cut.end..]])
}
