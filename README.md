# crosscheck

Pipes each member's writer into every member's reader, and works out from the pattern of failures
which side most likely needs fixing. SPEC.md has the brief, and NOTES.md the rules.
