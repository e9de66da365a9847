# Lists Within Lists

A mailing list service on Postgres. SPEC.md says what it's for, and NOTES.md has its rules.
