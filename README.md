# sewline

A library for C that simulates a sewing line whose operators walk back to take over one another's
bundles. SPEC.md says what it's for, and NOTES.md has its rules.
