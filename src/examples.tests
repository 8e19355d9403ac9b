// The claims take these paths as given, so this is what shows that they're different places.
test "each run's bytes, and each file of each example, have a path of their own" {
  var paths = List<Text>()
  for sample in 0..12 {
    for writer in 0..12 { paths.push(held_file("out", sample, writer).display()) }
  }

  for number in 1..=12 {
    folder = folder_of("out", number)
    for file in [listing_file(folder), sample_file(folder), written_file(folder)] {
      paths.push(file.display())
    }
  }

  expect paths.all(path => path.starts_with("out/")) and Set.of(paths).size == paths.size
}
