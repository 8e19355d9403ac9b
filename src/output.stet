// The folder that `run` or `shrink` fills, from making it to printing what became of it.
import file_details
import io
import tasks

// What to print and exit with, once the folder is filled. It's removed unless `is_kept`.
pub data Outcome { text: Text, exit_code: u8, is_kept: Bool = true }

// This goes ahead after a signal, however long the commands' folders took to remove.
fn discard(out: Path) { tasks.uncanceled(forever, () => io.remove_tree(out)) }

// Makes `out`, calls `fill`, prints its text and returns its exit code. The folder is removed if
// that fails, or if a signal comes before all of the text is printed.
pub fn with_folder<E>(out: Path, fill: fn() -> Outcome fails E | io.Error) -> u8 {
  // This fails if the folder exists, so nothing that was there is replaced or removed.
  file_details.make_folder(out, 0o777)
  outcome = fill() catch e {
    discard(out)
    fail e
  }

  if not outcome.is_kept { discard(out) }
  io.write_stdout(outcome.text) catch e {
    // The folder is complete by now, so it stays if standard output is only closed or full.
    if outcome.is_kept and e.reason is :canceled { discard(out) }
    fail e
  }

  outcome.exit_code
}
