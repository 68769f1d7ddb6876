# Floating Cloud Drift

Plans a flown prop's move within its winches' limits. SPEC.md says what it has to do.
