# Sales Pipeline Changes

An HTTP service on Postgres that explains how a quarter's expected sales changed between two dates. SPEC.md has the brief.
