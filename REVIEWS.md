# Reviews

## 2027-01-07, at f9ed2da
**No bug found.** Everything below was run on the built program, with real commands.

### What was tried
- `known`: 18 spellings of the list, most of them bad; a known fault beside a dead reader, a broken
  writer and another member's new fault on that feature; ties; and the demo with everything listed.
- Comparing: 25 pairs of awkward JSON, with huge exponents, lone surrogates, escaped repeats of a
  name and byte-order marks; samples that aren't UTF-8; output at the limit and a byte over it.
- Commands that stop or signal their parent, use the terminal, replace their folder with a link,
  change the suite or remove the output folder during the run, or are crosscheck itself.
- Odd names, links and `TMPDIR`s, few file descriptors, a full standard output, `nohup`, and an
  example.json that's cut short.
- Size: 15 suites, with up to 25 members or 1,000 samples, and up to 9,032 failures. Working out the
  blame took 7 s at most. The search gave up on four very dense ones, and said so.
- `shrink`: odd text, 100,000 levels of nesting, a 10 MB string, 5 million lines, and a reader that
  only takes 64 KiB. None took over 26 s. The deepest sample and one catalog stopped at the limit
  on tries.

### For the owner to decide
These could hurt a user, worst first. README.md or NOTES.md already allows 1 to 6.

1. **A crashed reader's lock can fail another reader,** though SPEC.md says that a crash never changes
   another's result. Both readers take a lock by `mkdir` at one fixed path, and a's crashes holding it.
   b's reader is sound, but gets 0/2 from both writers, and all four commands are suspected.
2. **A tie between writers and readers can never be known,** so such a nightly run exits with 1 for
   months, which is what the ticket set out to end. This is NOTES.md's open question. It's easy to
   meet: the demo's finding 4 is one, and so is a feature that no reader supports yet. With three
   readers that each reject `marks`, and each list it, all six commands are named in full.
3. **A listed feature can hide a fault on another.** b's reader lists `marks`, and now fails only on
   `hashes`. If the one sample with either uses both, the report says "Already known", never mentions
   `hashes`, and exits with 0. A sample with each feature alone prevents that.
4. **A crash can go uncounted.** With more than one job, a reader that segfaults once and then passes
   gives "No findings" and exit code 0. Only the list at the end of the report shows it. The other way
   round, a reader that fails at random on 30% of its tries got a sound writer named as a possibility
   in 22 of 40 runs, since two failures running count as steady.
5. **One member's fault can move the blame between others.**
   - Only a supports `marks`, and d is dead. a's writer is "Most likely at fault" on `marks`, and the
     readers of b and c, which reject it, aren't named.
   - Of two members, b's reader rejects a's spelling of `marks`, which is a tie. If b's writer also
     crashes on `marks`, b's reader is blamed alone. Once b lists both, `run` exits with 0, and a's
     writer is never named.
6. **`shrink` can say "the example passes now" of one that `replay` still fails,** and exit with 0.
   That's when a writer's bytes are only bad on some runs, since `shrink` writes them afresh.
7. **`memory_mib` doesn't count shared mappings,** which no page says. With a limit of 100, a reader
   that makes a 600 MiB `bytearray` fails, but one that fills `mmap.mmap(-1, 600 << 20)` passes.
8. **Two refusals could be plainer.** An extra field `why` in a `known` entry gives "the name at column
   219 isn't allowed here", without the name. A suite.json that's a link to a file outside the suite
   can be refused, with advice to edit package.stet, though NOTES.md only rules that out for samples.

## 2027-01-07, at ce8c1f7
A second review, of what the first left out. **Four bugs found,** two in the time that a run takes and
two in clearing up. None gives a wrong table or wrong blame. All were seen on the built program.

### Bugs, worst first
1. **A reader that leaves deeply nested folders holds up everyone's run, far past its time limit.**
   - Input: one sample `{}`, `"limits": {"timeout_seconds": 1}`, and one member whose writer is `cat`.
     Its reader is stuck in a loop, as one that unpacks an assembly into a folder for each level might
     be. That's `python3 -c` with these two lines:

         import os
         while True: os.mkdir("part"); os.chdir("part")

   - Right: a report within seconds, which says that the reader "took over 1s". NOTES.md says that a
     command that hangs costs its time limit twice. `rm -rf` took 2.5 s on the 32,000 levels left behind.
   - Seen: no report after 21 minutes at a full core, when I stopped it. A reader that makes a fixed
     number of levels and then aborts gives a run of 2 s for 2,000, 6 s for 4,000 and 26 s for 8,000.
     `rm -rf` takes 0.6 s on 8,000.
2. **The search for blame can take minutes on a small suite whose samples have many features.**
   - Input: a sample `0` with no features, and 59 samples `1`. With one `r = random.Random(1)` in
     Python, each of those in turn gets the features `[f"f{x}" for x in r.sample(range(300), 100)]`.
     There are three members. Every command is `cat`, except that a's reader is `grep 0`.
   - Right: an answer, or "too tangled", after "a few seconds' search", as NOTES.md says.
   - Seen: the commands took 2 s, and the search then took 40 s to give up. With eight members, where
     all is `cat` but six writers that are `grep 0`, it took 106 s. With three members again, and just
     30 samples that have 20 of 200 features, it took 10 s.
3. **Ctrl-C can leave the output folder behind.**
   - Input: the first suite of bug 2, and one SIGINT or SIGTERM 5 s into the run.
   - Right: NOTES.md says that an interrupted run's output folder is removed.
   - Seen: it went on for 10 s, printed "stopped: the grace period after a signal ran out" and a line
     about cores, and left the folder with `held` in it. The same command then exits with 2, since the
     folder exists. SIGTERM during bug 1 does the same, and leaves the command's folder too. A search
     that ends within those 10 s is cleared up properly.
4. **A command's own folder stays if the command made a read-only folder in it.**
   - Input: the reader `mkdir -p pkg/x; cp /bin/sh pkg/x/f; chmod -R a-w pkg; cat`, run without root's
     right to ignore modes. I used `setpriv --bounding-set=-dac_override,-dac_read_search,-fowner`.
   - Right: README.md says that each run's folder is removed afterward. It's the command's `HOME` too,
     where a tool may well keep a read-only cache.
   - Seen: each run of that reader left its folder in `TMPDIR`, with a line "couldn't remove the scratch
     folder" on standard error. The report and the exit code were right.

### For the owner to decide
- **Giving up can bury a plain answer.** README.md allows the search to give up. But in bug 2's first
  suite, a's reader gets 1/60 from every writer and all other cells are 60/60. The finding still lists
  1,200 suspects, of which 900 are sound writers, and those come first.
- **The same bytes from two writers count as two inputs.** Writers a and b are both `cat`, and there's
  one job. If b's reader fails only its first try, it's found unsteady on a's bytes, yet gets 1/1 on the
  same bytes from b. README.md's "that pair's cell" allows this, but NOTES.md's rule 7 reads otherwise.
  If it fails its first two tries, a's writer is named as a possibility, though those very bytes passed.

### What else was tried, and held
- 2,000 random suites of up to 3 members, 5 samples and 4 features, with and without `known`, against
  a brute force written for this review. It compared who's named, who's blamed alone, "2 of these", the
  count on `Explains`, which findings are known and the exit code. Every example failed again.
- 16 suites with up to 100 features on a sample and up to 15 faults on features, some with a dead reader.
  The search took 0.1 s at most.
- What a command inherits: variables that aren't UTF-8, signals, limits and descriptors. Starting with
  SIGCHLD ignored, all signals blocked, or standard streams closed.
- Helpers that print after their command exits or ignore SIGTERM, exit codes 126, 127 and 255, odd
  bytes on standard error, and the extremes of each limit and of `--jobs`.
- 19 odd paths and links for a sample, and 8 spellings of the two folders, with the report's command.
- The same content under different features, and shrinking a shrunk example, into itself and the suite.
