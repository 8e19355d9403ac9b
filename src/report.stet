// The report for people to read.
import printf
import unicode
import ./evidence { Evidence, Failure }
import ./suite { Suite }

fn compatibility_table(tried: Suite, found: Evidence) -> Text {
  var rows: List<List<Text>> = [["writer \\ reader"] + tried.members.map(member => member.name)]
  for writer, member in tried.members {
    var row: List<Text> = [member.name]
    for reader in 0..tried.members.size {
      row.push("{found.pass_count(writer, reader)}/{tried.samples.size}")
    }

    rows.push(row)
  }

  var alignments: List<unicode.Align> = [:left]
  alignments.grow_by(tried.members.size, :right)
  unicode.format_table(rows, alignments)
}

// `how` has a command's own words in it, which mustn't be able to control the terminal.
pub fn describe_failure(tried: Suite, failure: Failure) -> Text {
  file = tried.samples[failure.sample].file
  writer = tried.members[failure.writer].name
  how = printf.replace_control_chars(failure.how)
  if failure.reader is some(reader) {
    "{file} from {writer}: {tried.members[reader].name}'s reader {how}"
  } else {
    "{file}: {writer}'s writer {how}"
  }
}

pub fn text(tried: Suite, found: Evidence) -> Text {
  var out = "Samples that came back\n\n{compatibility_table(tried, found)}"
  if not found.unsteady.is_empty() {
    out.add("\nThese failed once, but not when run again alone, so they aren't counted:\n")
    for failure in found.unsteady { out.add("  {describe_failure(tried, failure)}\n") }
  }

  out
}
