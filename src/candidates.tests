import tasks
import ./interruption { Interrupted }

// Returns the last sample that was kept, and every one that was tried.
fn shrink(mode: Mode, sample: Str, is_kept: fn(Str) -> Bool) -> (Text, List<Text>) {
  var candidates = Candidates(mode, sample), kept: Text = sample, tried = List<Text>()
  while candidates.next() is some(smaller) {
    text = smaller.utf8_lossy()
    tried.push(text)
    if is_kept(text) {
      candidates.keep(smaller)
      kept = text
    } else {
      candidates.reject(smaller)
    }
  }

  (kept, tried)
}

test "if nothing is kept, the candidates run out when each single cut has been tried" {
  expect shrink(:json, "[1, 2]", _ => false) == ("[1, 2]", ["[]\n", "[1]\n", "[2]\n"])
  expect shrink(:json, "12", _ => true) == ("12", [])
}

test "no candidate is offered once the task is canceled" {
  var candidates = Candidates(:json, "[1, 2]")
  expect tasks.limit_waits(0s, () => candidates.next()) fails Interrupted {}
}

test "a cut that a deeper one frees is still made" {
  (kept, _) = shrink(:json, `{"parts": [7], "uses": [["!", 7]]}`, json => {
    json.contains(`"parts"`) and json.contains("!") and (json.contains("[7]") or not json.has('7'))
  })

  expect kept == `{"parts":[],"uses":[["!"]]}` + "\n"
}

// How 500 parts can be laid out.
type Layout = array | object | groups | lines

fn catalog(layout: Layout, bad: Int) -> Text {
  parts = List.filled_by(500, at => {
    mark = if at == bad { "!" } else { "" }
    "\{\"name\": \"zinc-plated hex{mark} nut {at}\", \"mm\": {at}, \"unit\": \"metric\"}"
  })

  listed = match layout {
    :array => "[{parts.join(", ")}]"
    :object => "\{{List.filled_by(500, at => "\"p{at}\": {parts[at]}").join(", ")}}"
    :groups => "[{parts.chunks(20).map(group => "[{group.join(", ")}]").join(", ")}]"
    :lines => return "parts\n{parts.join("\n")}\nrev\n"
  }

  "\{\"parts\": {listed}, \"rev\": 2}"
}

// Nothing but a name's letters can be cut from a part, or from around the parts.
fn is_valid_catalog(text: Str) -> Bool {
  text.contains("parts")
    and text.contains("rev")
    and [`"mm"`, `"metric"`].all(field => text.count(field) == text.count(`"name"`))
}

test "one bad part among 500 takes under 100 tries, wherever it is" {
  layout = each(Layout.all)
  mode: Mode = if layout is :lines { :bytes } else { :json }
  (kept, tried) = shrink(mode, catalog(layout, each(0, 170, 255, 256, 341, 499)), text => {
    text.has('!') and is_valid_catalog(text)
  })

  expect kept.count(`"name"`) == 1 and tried.size < 100
}

test "a long string that has to stay long is cut to its limit in a few tries" {
  (kept, tried) = shrink(:json, "\"{"x".repeat(50_000)}\"", json => json.count("x") > 32_767)
  expect kept.count("x") == 32_768 and tried.size < 40
}

type Digit = Int where 0 <= it <= 3
type Lists = List<List<Digit>> where it.size <= 6

// What's kept follows no pattern, so a cut often depends on others.
test "whichever samples are kept, none is tried twice, and no single cut of the last would be" (
  lists: Lists,
  seed: u8,
  threshold: u8,
) {
  sample = "[{lists.map(list => "[{list.map(digit => "\"{digit}1\"").join(", ")}]").join(", ")}]"
  (kept, tried) = shrink(:json, sample, json => is_lucky(json, seed, threshold))
  outline = Outline(:json, kept)
  expect outline.single_cuts().all(cut => not is_lucky(outline.without(cut), seed, threshold))
  expect Set.of(tried).size == tried.size
}

fn is_lucky(sample: [u8], seed: u8, threshold: u8) -> Bool {
  sha256.sha256(concat([sample, [seed]]))[0] < threshold
}
