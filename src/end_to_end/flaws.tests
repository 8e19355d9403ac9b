// A model of members whose commands always fail on the same samples.

// The samples that a flaw shows on, by a word in their names. No name has "nothing" in it.
pub type Showing = nothing | kit | inch | plain

pub data Flaws { crashes: Showing, marks: Showing, garbles: Showing, rejects_marks: Bool }

pub fn Flaws.member(self, name: Str) -> (Text, Text, Text) {
  strictness = if @rejects_marks { "reject-marks" } else { "copy" }
  (name, "crash:{@crashes.name} mark:{@marks.name}", "{strictness} garble:{@garbles.name}")
}

pub fn comes_back(sample: Str, writer: Flaws, reader: Flaws) -> Bool {
  not sample.contains(writer.crashes.name)
    and not sample.contains(reader.garbles.name)
    and not (sample.contains(writer.marks.name) and reader.rejects_marks)
}
