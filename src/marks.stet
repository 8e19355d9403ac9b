// A map from small numbers to Ints, for a search that fills and clears one millions of times. It
// does without hashing, and clearing it takes one step.

// An entry only counts in the round that it was set in.
data Entry { round: Int, value: Int }

pub type Marks { entries: List<Entry>, round: Int }
  claim every entry in @entries { entry.round <= @round }

// It has room for the keys below `size`.
pub fn Marks.new(size: Size) -> Marks {
  Marks { entries: List.filled(size, Entry { round: 0, value: 0 }), round: 1 }
}

pub fn Marks.get(self, key: Size) -> Int? {
  entry = try @entries.get(key)
  if entry.round == @round { entry.value } else { none }
}

pub fn Marks.set(edit self, key: Size, value: Int) {
  claim every other: Size {
    @get(other) == if other == key { value } else { (old self).get(other) }
  }

  @entries[key] = Entry { round: @round, value }
}

pub fn Marks.get_or_insert(edit self, key: Size, value: Int) -> Int {
  if @get(key) is some(earlier) { return earlier }
  @set(key, value)
  value
}

pub fn Marks.clear(edit self) {
  claim every key: Size { @get(key) is none }

  @round += 1
}
