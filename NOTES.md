# Notes

## Open questions
- **What is a sample, and when has it come back?** The spec doesn't say. Here a sample is a JSON
  file, a reader prints JSON, and the two have to be the same value. A suite can ask for the same
  bytes instead.
- **When does evidence fit "equally well"?** Here the best explanation has the fewest faults that
  some partner copes with, and then the fewest faults in all. Two that are level on both counts fit
  equally well. How many partners cope isn't counted, since an unrelated fault elsewhere would then
  tip the balance.
- **Are the members' commands trusted?** Here they may be buggy but aren't hostile. They run with
  the user's rights, so one that sets out to damage another's files or processes can.

## Rules that must always hold
1. All readers are offered identical bytes from a given writer's run.
2. One reader's crash never changes another's result.
3. When the evidence fits a writer's fault and a reader's fault equally well, the report names both.
4. A pair is only shown as compatible on a sample that really came back.
5. Every failure is explained by a finding, and nobody is blamed for a failure that they had no
   part in.
6. Every finding has an example that can be run again, with the very bytes that failed.
