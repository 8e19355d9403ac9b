# Notes

## Rules that must always hold
1. All readers are offered identical bytes from a given writer's run.
2. One reader's crash never changes another's result.
3. When the evidence fits a writer's fault and a reader's fault equally well, the report names both,
   also where a partner is broken.
4. A pair is only shown as compatible on a sample that really came back.
5. Every failure is explained by a finding, and nobody is blamed for a failure that they had no
   part in.
6. Every finding has an example that can be run again, with the very bytes that failed.
7. A command that's found unsteady is never shown as compatible on that input, and no partner is
   blamed for that failure. A writer's input is one sample. A reader's is one writer's bytes for one
   sample, even if another writer's bytes are the same.
8. A failure that only happened beside other commands never counts against anyone.
9. A shrunk example really failed, in the same way as at the start, with the very bytes that are
   saved.
10. A shrunk example still comes back from every pair that was compatible at the start.
11. Unless `shrink` says that it stopped, no single further cut could be kept.
12. A finding that isn't known is printed in full, and makes `run` exit with 1.
13. Listing a fault as known never changes the table, failures.txt or an example.
14. Clearing up after a command never removes or changes anything outside its own folder, even
    through a link.
15. A search that gives up still names every fault that's in any best explanation.
16. SIGINT, SIGTERM or SIGHUP, at any time until the report has been printed, stops the work within
    a few seconds, blames nobody and leaves no folder behind. The program ends once its folders are
    removed, however long that takes. Only a second Ctrl-C, which ends it at once, may leave them.

## Other rules
### Commands
- Members' commands may be buggy but aren't hostile. One that sends SIGKILL to its parent fails, but
  what it started keeps running.
- A command that fails its first two tries has an ordinary failure, even if a third would have
  passed. So one that hangs costs its time limit twice.
- Without `--jobs`, a machine with one core acts as `--jobs 1` does. With more jobs, a first try's
  failure is never enough, even if nothing happened to run beside it.
- A command's time runs until crosscheck sees it end. If crosscheck was busy or paused past the
  limit, that try is a failure, even if the command was quick.
- A command that isn't installed is its member's failure, with the shell's exit code 127.
- A writer's output isn't judged by itself, and needn't be the same on each try.
- If a writer fails twice running, that sample counts as not having come back from any reader, and
  only the writer is blamed.
- A command fails if something that it started is still running a second after it exits, since its
  output may be incomplete. That process is killed.
- A disk that's still mounted in a command's folder is left alone, and standard error says that the
  folder stayed.
- The limit on output applies to standard output and standard error, each on its own. The limit on
  memory applies to each of a command's processes.
- A command can't write a core file.

### Samples
- In JSON, a repeated name is a failure at any depth, and numbers have to be exactly equal.
- A sample's file has to be inside the suite, and no link may lead out of it. Its path can't have
  `..` in it, and the report spells it in the shortest way, without `./`.

### The report and its folder
- How many partners cope with a fault has no say in blame, since an unrelated fault would then tip a
  tie.
- The search counts its steps, not its time, so the same results give the same report anywhere.
- A known tie's line names the first of its suspects that's listed. A finding that gave up can be
  known by the same rule as any other tie.
- The report shows the last line of a failed command's standard error, up to 200 bytes.
- failures.txt goes by sample, then by writer and then by reader. An unsteady writer's own failure
  comes before its readers'.
- If the machine can't start `sh` at all, nobody is blamed and the output folder is removed. If
  standard output is only closed or full, the folder stays.
- An output folder that lacks report.txt, or example.json for `shrink`, is from a run that was killed.
- The output folder may be inside the suite, and `shrink`'s may be inside the example.
- An example uses its saved sample, and the suite's commands and limits as they are now.

### Shrinking
- `shrink` tries a smaller sample at most once. Meeting it again doesn't use up a try, and nor does
  the start.
- While shrinking a reader's example, a writer that's unsteady on a smaller sample only rules it out
  if one of that writer's pairs was compatible at the start. The reader gets its first good bytes.
- A cut never shortens a name or a number, and leaves a byte-order mark where it is. It counts even
  if the newline at the end makes up for its bytes, as from `[1]` to `[]`.
- A line ends with a line feed, or with the sample. A cut takes that line feed too.
- A shrunk example's example.json still names the suite's sample that it came from.
