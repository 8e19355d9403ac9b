import system { FakeDisk }

with Fs, Disk, FileInfo, FileControl = FakeDisk.new()

const acme = `{"name": "acme", "writer": "w", "reader": "r"}`
const bolt = `{"file": "bolt.json"}`

fn load_listing(members: Str, samples: Str, more: Str = "") -> Suite {
  Fs.files["suite/bolt.json"] = "[ 1 ]".bytes
  Fs.files["suite/suite.json"] = "\{\"members\": [{members}], \"samples\": [{samples}]{more}}".bytes
  Suite.load("suite")
}

fn complaint(members: Str, samples: Str, more: Str = "") -> Text {
  _ = load_listing(members, samples, more) catch Invalid(e) { return e.message }
  "none"
}

test "a suite is read with its samples, and each feature counts once" {
  suite = load_listing(acme, `{"file": "bolt.json", "features": ["units", "kits", "units"]}`)
  expect suite.members == [Member { name: "acme", writer: "w", reader: "r" }]
  expect suite.samples == [
    Sample {
      file: "bolt.json",
      features: ["kits", "units"],
      contents: "[ 1 ]".bytes,
      expected: "[1]".bytes,
    },
  ]
  expect suite.limits == Limits { timeout_seconds: 10s, output_mib: 64, memory_mib: none }
}

test "limits can be set" {
  suite = load_listing(acme, bolt, `, "limits": {"timeout_seconds": 0.5, "memory_mib": 100}`)
  expect suite.limits == Limits { timeout_seconds: 500ms, memory_mib: 100 }
}

test "members and samples are needed, and are listed once" {
  expect complaint("", bolt) == "suite.json: there has to be at least one member"
  expect complaint(acme, "") == "suite.json: there has to be at least one sample"
  expect complaint("{acme}, {acme}", bolt) == "suite.json: member acme is listed twice"
  expect complaint(acme, "{bolt}, {bolt}") == "suite.json: sample bolt.json is listed twice"
}

test "a mistake in suite.json is refused, and its place is named" {
  expect complaint(acme.replace("acme", `a\nb`), bolt).contains("members[0].name")
  expect complaint(acme.replace(`"w"`, `" "`), bolt).contains("members[0].writer")
  expect complaint(acme, `{"file": "bolt.json", "feature": []}`).contains("samples[0]")
  expect complaint(acme, bolt, `, "limits": {"timeout_seconds": 0}`).contains("must be above 0")
}

test "a sample has to be a file inside the suite" {
  file = each("../bolt.json", "/bolt.json", "./../bolt.json", ".")
  expect complaint(acme, "\{\"file\": \"{file}\"}")
    == "suite.json: sample {file} isn't a path inside the suite"
  expect load_listing(acme, `{"file": "nut.json"}`) fails io.Error { reason: :missing, .. }
}

test "a path inside the suite can be spelled in any way, and is still listed once" {
  Fs.files["suite/kits/nut.json"] = "[2]".bytes
  nut = "\{\"file\": \"{each("./kits/nut.json", "kits//nut.json", "kits/./nut.json")}\"}"
  expect load_listing(acme, nut).samples[0].contents == "[2]".bytes
  expect complaint(acme, nut + `, {"file": "kits/nut.json"}`)
    == "suite.json: sample kits/nut.json is listed twice"
}

test "a sample has to be JSON, unless the suite compares bytes" {
  Fs.files["suite/nut.csv"] = "M8,2".bytes
  nut = `{"file": "nut.csv"}`
  expect complaint(acme, nut).starts_with("sample nut.csv isn't JSON: ")
  expect load_listing(acme, nut, `, "compare": "bytes"`).samples[0].expected == "M8,2".bytes
}

const kit = `{"file": "bolt.json", "features": ["kits"]}`
const on_kits = `{"side": "reader", "feature": "kits"}`

fn acme_knowing(known: Str) -> Text { acme.replace("}", ", \"known\": {known}}") }

test "a member's known faults may be none, or repeat" {
  expect load_listing(acme_knowing("[]"), kit).members[0].known == []

  entry = Known { side: :reader, feature: "kits" }
  known = "[{on_kits}, {on_kits.replace("reader", "writer")}, {on_kits}]"
  expect load_listing(acme_knowing(known), kit).members[0].known
    == [entry, Known { ..entry, side: :writer }, entry]
}

test "a known fault has to be on a feature that some sample uses" {
  feature = each("ktis", "Kits", "kits ", "bolt.json")
  other = acme_knowing("[{on_kits}, {on_kits.replace("kits", feature)}]").replace("acme", "cog")
  expect complaint("{acme}, {other}", kit)
    == "suite.json: cog has a known fault on {feature}, which no sample uses"
}

test "anything else in `known` is refused, and its place is named" {
  (known, place) = each(
    ("null", "known"),
    (on_kits, "known"),
    (`[["reader", "kits"]]`, "known[0]"),
    (`[{"side": "both", "feature": "kits"}]`, "known[0].side"),
    (`[{"feature": "kits"}]`, "known[0].side"),
    (`[{"side": "reader"}]`, "known[0].feature"),
    (`[{"side": "reader", "feature": ["kits"]}]`, "known[0].feature"),
    (`[{"side": "reader", "feature": "kits", "until": "May"}]`, "known[0]"),
  )
  expect complaint(acme_knowing(known), kit).starts_with("suite.json: \"members[0].{place}\": ")
}
