# Reviews

## 2027-01-07, at f9ed2da
**No bug found.** Everything below was run on the built program, with real commands.

### What was tried
- `known`: 18 spellings of the list, most of them bad; a known fault beside a dead reader, a broken
  writer and another member's new fault on that feature; ties; and the demo with everything listed.
- Comparing: 25 pairs of awkward JSON, with huge exponents, lone surrogates, escaped repeats of a
  name and byte-order marks; samples that aren't UTF-8; output at the limit and a byte over it.
- Commands that stop or signal their parent, use the terminal, replace their folder with a link,
  change the suite or remove the output folder during the run, or are crosscheck itself.
- Odd names, links and `TMPDIR`s, few file descriptors, a full standard output, `nohup`, and an
  example.json that's cut short.
- Size: 15 suites, with up to 25 members or 1,000 samples, and up to 9,032 failures. Working out the
  blame took 7 s at most. The search gave up on four very dense ones, and said so.
- `shrink`: odd text, 100,000 levels of nesting, a 10 MB string, 5 million lines, and a reader that
  only takes 64 KiB. None took over 26 s. The deepest sample and one catalog stopped at the limit
  on tries.

### For the owner to decide
These could hurt a user, worst first. README.md or NOTES.md already allows 1 to 6.

1. **A crashed reader's lock can fail another reader,** though SPEC.md says that a crash never changes
   another's result. Both readers take a lock by `mkdir` at one fixed path, and a's crashes holding it.
   b's reader is sound, but gets 0/2 from both writers, and all four commands are suspected.
2. **A tie between writers and readers can never be known,** so such a nightly run exits with 1 for
   months, which is what the ticket set out to end. This is NOTES.md's open question. It's easy to
   meet: the demo's finding 4 is one, and so is a feature that no reader supports yet. With three
   readers that each reject `marks`, and each list it, all six commands are named in full.
3. **A listed feature can hide a fault on another.** b's reader lists `marks`, and now fails only on
   `hashes`. If the one sample with either uses both, the report says "Already known", never mentions
   `hashes`, and exits with 0. A sample with each feature alone prevents that.
4. **A crash can go uncounted.** With more than one job, a reader that segfaults once and then passes
   gives "No findings" and exit code 0. Only the list at the end of the report shows it. The other way
   round, a reader that fails at random on 30% of its tries got a sound writer named as a possibility
   in 22 of 40 runs, since two failures running count as steady.
5. **One member's fault can move the blame between others.**
   - Only a supports `marks`, and d is dead. a's writer is "Most likely at fault" on `marks`, and the
     readers of b and c, which reject it, aren't named.
   - Of two members, b's reader rejects a's spelling of `marks`, which is a tie. If b's writer also
     crashes on `marks`, b's reader is blamed alone. Once b lists both, `run` exits with 0, and a's
     writer is never named.
6. **`shrink` can say "the example passes now" of one that `replay` still fails,** and exit with 0.
   That's when a writer's bytes are only bad on some runs, since `shrink` writes them afresh.
7. **`memory_mib` doesn't count shared mappings,** which no page says. With a limit of 100, a reader
   that makes a 600 MiB `bytearray` fails, but one that fills `mmap.mmap(-1, 600 << 20)` passes.
8. **Two refusals could be plainer.** An extra field `why` in a `known` entry gives "the name at column
   219 isn't allowed here", without the name. A suite.json that's a link to a file outside the suite
   can be refused, with advice to edit package.stet, though NOTES.md only rules that out for samples.
