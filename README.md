# keyrange
A Stet package that treats text keys as long fractions over a chosen alphabet. SPEC.md describes it.
