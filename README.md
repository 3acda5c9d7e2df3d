# Panel route rules service

An HTTP service on Postgres that logs crosspoint changes and applies each control panel's saved rules. SPEC.md describes it.
