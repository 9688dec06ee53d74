# Lines of Teaching

An HTTP service on Postgres that records who taught each part of a craft, and finds who can carry it on. SPEC.md has the brief, and NOTES.md the rules.
