// Gives each run of a command a folder of its own, and removes whatever is left in it.
import file_details
import io
import tasks

// How many levels of a tree are open at once. Moving a folder costs more than going into it.
const max_open_levels = 8

// The mode that lets a folder's owner list it, empty it and move it.
const all_rights = 0o700

// Calls `work` with a new, empty folder, which is gone afterward, even after a signal.
pub fn with_folder<T: Owned, E>(work: fn(Path) -> T fails E | io.Error) -> T {
  io.with_temp_folder(folder => {
    outcome = work(folder)

    // `with_temp_folder` tries again on anything that's left, and logs why it has to stay.
    tasks.uncanceled(forever, () => remove(folder)) catch _ {}
    outcome
  })
}

// `io.remove_tree` takes time by the square of a tree's depth. So this only goes a few levels down,
// and moves the folders that it meets there up to the top, to wait their turn.
//
// A removal only fails as `:not_empty` for a real folder, so no link is followed. And only such a
// folder has its mode changed, since a file may be a hard link to one outside.
fn remove(path: Path) {
  io.remove(path, durable: false) catch io.Error { reason: :not_empty, .. } {
    file_details.chmod(path, all_rights)
    top = io.Folder.open_to_edit(path)
    names = top.list_names()
    device = file_details.metadata_of(top).device
    var clearing = Clearing { top, device, first_names: Set.of(names), waiting: names }
    while clearing.waiting.pop() is some(name) { clearing.remove(top, name, 1) }
    io.remove(path, durable: false)
  }
}

// `waiting` names what's still to be removed from `top`. A folder that's moved there is named by a
// number, which mustn't be one of the `first_names` that the command left.
type Clearing {
  top: read io.Folder,
  device: Int,
  first_names: Set<Text>,
  waiting: List<Text>,
  number: Int = 0,
}

// An entry that can't be removed is left, and doesn't keep the others.
fn Clearing.remove(edit self, folder: io.Folder, name: Str, level: Int) {
  // A large tree takes seconds, and other commands may still be running. Their output has to be
  // read meanwhile, and their time runs until they're seen to end. A signal doesn't stop the
  // removal.
  _ = tasks.yield_now()
  {
    folder.remove(name, durable: false) catch io.Error { reason: :not_empty, .. } {
      details = file_details.metadata_in(folder, name) else return

      // What's on a disk that's mounted here isn't the command's own.
      if details.device != @device { return }
      if (details.mode & all_rights) != all_rights {
        file_details.set_metadata(folder, name, mode: all_rights)
      }

      if level == max_open_levels { return @move_to_top(folder, name) }
      below = folder.subfolder(name)
      for entry in below.list_names() { @remove(below, entry, level + 1) }
      folder.remove(name, durable: false)
    }
  } catch _ {}
}

fn Clearing.move_to_top(edit self, folder: io.Folder, name: Str) {
  @number += 1
  while @first_names.has("{@number}") { @number += 1 }
  folder.rename(name, "{@number}", durable: false, into: @top)
  @waiting.push("{@number}")
}
