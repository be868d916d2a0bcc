# Oldest Cost First

An HTTP service, on Postgres, that costs each sale from the oldest purchases. SPEC.md has the brief, and NOTES.md the rules.
