# Hidden Figures Stay Hidden

An HTTP service, on Postgres, that keeps withheld statistics from being worked out by subtraction.
SPEC.md has the brief, and NOTES.md the rules and open questions.
