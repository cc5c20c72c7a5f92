# hawks
A UDP peer that keeps an observer's tallies of migrating birds. SPEC.md says what it's to become.
