// Chooses which smaller sample to try next, given which were kept so far. It runs no commands.
//
// It works from the outside in, since a part that's gone needn't be looked into. At each depth it
// cuts whole rows, then halves, and so on down to single items. One cut can free another that was
// rejected earlier, so it ends by going over every single cut, and starts again if one is kept.
import sha256
import ./compare { Mode }
import ./cuts { Cut, Outline }
import ./interruption

// One pass over the sample. `bulk` cuts `count` items at a time from the rows at one depth.
type Sweep = bulk(depth: Int, count: Size) | last

// Stands for a sample, since thousands of large ones wouldn't fit in memory.
pub type Digest = [u8; 32]

// `pending` has the cuts that are left in this sweep, which takes them from the end.
pub type Candidates {
  pub readonly mode: Mode,
  pub readonly outline: Outline,
  sweep: Sweep,
  pending: List<Cut>,
  pub readonly rejected: Set<Digest> = Set(),
}
  // The last sweep passes over no cut but those that were rejected.
  claim if @sweep is :last {
    every cut in @outline.single_cuts() {
      @pending.has(cut) or @rejected.has(digest_without(@outline, cut))
    }
  }

pub fn digest_without(outline: Outline, cut: Cut) -> Digest { sha256.sha256(outline.without(cut)) }

fn first_sweep(outline: Outline, depth: Int) -> Sweep {
  longest = outline.longest_row(depth) else return :last
  :bulk(depth, 1 << (longest - 1).bit_width())
}

fn cuts_in(outline: Outline, sweep: Sweep) -> List<Cut> {
  match sweep {
    :bulk(depth, count) => outline.cuts(depth, count)
    :last => outline.single_cuts()
  }
}

pub fn Candidates.new(mode: Mode, sample: [u8]) -> Candidates {
  claim result.mode == mode
    and result.outline == Outline(mode, sample)
    and result.rejected.is_empty()

  outline = Outline(mode, sample)
  sweep = first_sweep(outline, 0)
  pending = cuts_in(outline, sweep)
  Candidates { mode, outline, sweep, pending }
}

// The sample to try, which then has to be kept or rejected. It's none if no single cut is left.
pub fn Candidates.next(edit self) -> List<u8>? {
  claim @mode == old @mode and @outline == old @outline and @rejected == old @rejected
  claim if succeeds and result is none {
    every cut in @outline.single_cuts() { @rejected.has(digest_without(@outline, cut)) }
  }

  loop {
    // Passing over the rejected cuts of a large sample takes long.
    interruption.check()
    if @pending.last() is some(cut) {
      smaller = @outline.without(cut)
      if not @rejected.has(sha256.sha256(smaller)) { return smaller }
      _ = @pending.pop()
    } else {
      :bulk(depth, count) = @sweep else return none
      @sweep = if count > 1 { :bulk(depth, count / 2) } else { first_sweep(@outline, depth + 1) }
      @pending = cuts_in(@outline, @sweep)
    }
  }
}

pub fn Candidates.reject(edit self, smaller: [u8]) { @rejected.add(sha256.sha256(smaller)) }

pub fn Candidates.keep(edit self, smaller: [u8]) {
  claim @mode == old @mode and @outline == Outline(@mode, smaller) and @rejected == old @rejected

  made = @pending.last() else panic("only a sample that was offered is kept")
  @outline = Outline(@mode, smaller)
  if @sweep is :bulk(depth, count) {
    // Nothing before the cut has moved, so the sweep can go on from there.
    @pending = @outline.cuts(depth, count).filter(cut => cut.end <= made.start)
  } else {
    @sweep = first_sweep(@outline, 0)
    @pending = cuts_in(@outline, @sweep)
  }
}
