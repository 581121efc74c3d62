# cluster

Evolves a star cluster by direct mutual gravity. SPEC.md says what it will do.
