import clock { FakeRandom }
import file_details
import random
import system { Disks, FakeDisk, FakeEnv }
import unix { FakeProcess }

with Fs, Disk, Disks, FileInfo, FileControl = FakeDisk.new(),
  Random = FakeRandom.new(),
  Process = FakeProcess.new(),
  Env = FakeEnv.new()

// What a command mustn't lose. It's in /tmp, so that a command can make a hard link to it.
fn make_neighbor() {
  io.make_folders("/tmp/other/inner")
  io.save("/tmp/other/inner/file", "keep")
  file_details.chmod("/tmp/other/inner/file", 0o444)
  file_details.chmod("/tmp/other", 0o555)
}

fn describe_tmp() -> List<Text> {
  io.walk("/tmp", _ => true).map(entry => {
    details = file_details.metadata(entry.path, follow: false) else panic("it was just listed")
    "{entry.name}: mode {details.mode}, {details.size} bytes, {details.links} links"
  })
}

// Leaves folders, files and links that lead out. They're named by number, as moved folders are.
fn litter(own: Path, edit rng: random.Rng) {
  var folders: List<Path> = [own]
  for number in 1..rng.below(80) {
    parent = folders[if rng.below(8) == 0 { rng.below(folders.size) } else { folders.size - 1 }]
    path: Path = "{parent}/{number}"
    match rng.below(8) {
      0 => io.save(path, "litter")
      1 => file_details.make_symlink("/tmp/other", path)
      2 => file_details.make_hard_link("/tmp/other/inner/file", path)
      else => {
        io.make_folders(path)
        folders.push(path)
      }
    }
  }

  for folder in reverse folders { file_details.chmod(folder, rng.below(0o10000)) }
}

test "whatever a command leaves, and with any modes, all of it goes, and nothing else changes" (
  seed: u64,
) {
  var rng = random.new(seed)
  make_neighbor()
  before = describe_tmp()
  with_folder(own => {
    litter(own, edit rng)

    // This is called by itself, since `with_temp_folder` would make up for what it missed.
    remove(own)
    expect describe_tmp() == before
  })
}

test "a link that took the folder's place isn't followed" {
  make_neighbor()
  before = describe_tmp()
  with_folder(own => {
    io.remove(own)
    file_details.make_symlink("/tmp/other", own)
  })

  expect describe_tmp() == before
}

test "a disk that's mounted in the folder keeps its files, and the rest goes" {
  make_neighbor()
  with_folder(own => {
    for name in ["a", "mounted", "z"] {
      io.make_folders("{own}/{name}")
      io.save("{own}/{name}/file", "keep")
    }

    Fs.mount("{own.display()}/mounted")
    remove(own) catch _ {}
    expect io.list_names(own) == ["mounted"] and io.exists("{own}/mounted/file")
  })
}
