# Bridge Defect Sheet

A TCP server that merges inspectors' markings on one bridge. SPEC.md says what it's for.
