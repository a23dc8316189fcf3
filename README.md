# Data Sharing Consent Register

A bank's register of which outside apps may read which details of its customers' accounts. It's an
HTTP service on Postgres. SPEC.md says what it's for, and NOTES.md has its rules.
