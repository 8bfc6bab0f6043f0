# Touch-Tone Recording Checker

An HTTP service on Postgres that finds the keys that were dialed in call recordings. SPEC.md describes it.
