# Notes

## Open questions
- **What is a sample, and when has it come back?** The spec doesn't say. Here a sample is a JSON
  file, a reader prints JSON, and the two have to be the same value. A suite can ask for the same
  bytes instead.
- **When does evidence fit "equally well"?** Here the best explanation has the fewest faults that
  some partner copes with, and then the fewest faults in all. Two that are level on both counts fit
  equally well. How many partners cope isn't counted, since an unrelated fault elsewhere would then
  tip the balance.
- **Are the members' commands trusted?** Here they may be buggy but aren't hostile. They run with
  the user's rights, so one that sets out to damage another's files or processes can.
- **How far apart do commands have to be kept?** Each run has its own working, home and temporary
  folder. That keeps rule 2 for a library that finds its folders by the usual variables, but not for
  one that leaves a lock at a fixed path. Closing that would take a sandbox. README.md lists what
  stays shared. The price is that a command no longer finds what's installed in the user's home.

## Rules that must always hold
1. All readers are offered identical bytes from a given writer's run.
2. One reader's crash never changes another's result.
3. When the evidence fits a writer's fault and a reader's fault equally well, the report names both.
4. A pair is only shown as compatible on a sample that really came back.
5. Every failure is explained by a finding, and nobody is blamed for a failure that they had no
   part in.
6. Every finding has an example that can be run again, with the very bytes that failed.

## Other rules
- A failure only counts if it happens again with no other command running. One that doesn't is listed
  at the end of the report, and doesn't change the exit code. So each failure is run twice, and a
  command that hangs costs its time limit twice.
- A writer that succeeded is never run again on that sample, and its output isn't judged by itself.
- If a writer fails, that sample counts as not having come back from any reader, and only the writer
  is blamed.
- A command fails if something that it started is still running a second after it exits, since its
  output may be incomplete. That process is killed.
- The limit on output applies to standard output and standard error, each on its own. The limit on
  memory applies to each of a command's processes.
- A command can't write a core file.
- The report shows the last line of a failed command's standard error, up to 200 bytes.
- In JSON, a repeated name is a failure, and numbers have to be exactly equal.
- A sample's file has to be inside the suite, and no link may lead out of it.
- An example uses its saved sample, and the suite's commands and limits as they are now.
- If a tangle of failures takes more than a few seconds' search, the finding says so and names every
  suspect in it.
- If the machine can't run a command at all, or the run is interrupted, nobody is blamed and the
  output folder is removed. A folder without report.txt is from a run that was killed.
