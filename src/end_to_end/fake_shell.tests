// The `sh` of a simulated machine, which plays the members' commands.
import io
import json
import tasks

// A command copies its input to its output, but for what its words say. A word such as
// "crash:kit" only applies to an input that has "kit" in it, and "crash@2:kit" only to the second
// time that this line is run on such an input. "need:kit" applies to an input that lacks it.
pub fn fake_shell(_program: Str) -> u8 {
  play(Env.args()[1], io.read_stdin()) catch e { panic("the fake shell failed: {e}") }
}

fn play(line: Str, input: [u8]) -> u8 {
  var output = copy input
  if line.has('@') { io.append_lines("/tries", "{try_name(line, input)}\n") }
  for word in line.words() {
    (step, trigger) = word.cut(':')
    (action, on_try) = step.cut('@')
    if input.contains(trigger else "") == (action == "need") { continue }
    if on_try is some(number) and number.to_int() != try_count(line, input) { continue }
    match action {
      "copy" | "behave" => {}
      "crash" => return 139
      "need" => return 5
      "shout" => {
        _ = Stderr.write("\u{1b}[2Jno\n")
        return 1
      }
      "hang" => _ = tasks.sleep(24h)
      "garble" => output = "[]".bytes
      "mark" => output = concat([output, "\t"])
      "reject-marks" => if input.contains("\t") { return 1 }
      // Writes different bytes on every run.
      "stamp" => output = concat([output, " ".repeat(add_line("/stamps", "x"))])
      "record" => _ = add_line("/offered", input)
      // While one command hogs the machine, a frail one fails.
      "hog" => {
        io.save("/hogged", "")
        _ = tasks.sleep(2s)
        io.remove("/hogged")
      }
      "frail" => {
        _ = tasks.sleep(1s)
        if io.exists("/hogged") { return 1 }
      }
      // A library that locks its cache, and one that gets as far as unlocking it.
      "lock" => io.save_new(lock_file(), "") catch io.Error { reason: :exists, .. } { return 1 }
      "unlock" => io.remove(lock_file())
      else => panic("no such action")
    }
  }

  io.write_stdout(output)
  0
}

fn try_name(line: Str, input: [u8]) -> Text { "{line} on {json.quote(input.utf8_lossy())}" }

// How often a line with an @ in it has been run on this input.
pub fn try_count(line: Str, input: [u8]) -> Int {
  io.read_text("/tries").lines().count(tried => tried == try_name(line, input))
}

fn lock_file() -> Path { "{Env.get("HOME") else "/tmp"}/.pdx.lock" }

// Returns how many lines the file then has.
fn add_line(path: Path, line: [u8]) -> Int {
  io.append_lines(path, concat([line, "\n"]))
  io.read_text(path).lines().size
}
