# Partitions on Demand

A message relay for testing clusters. SPEC.md says what it's for, and NOTES.md has its rules.
