# Notes

## Open questions about the spec
- **What is "its galaxy's pull"?** Taken to be the tide of a point-mass galaxy on a cluster in a circular orbit (Hill's equations), in the frame that turns with the orbit.
- **What is "unbound" in a tide?** Taken to be faster than the escape speed from all the other stars, as seen from a frame that moves with the cluster and doesn't turn. The Jacobi energy isn't used, since its threshold rises as the cluster loses mass, and would call stars bound that left long ago.
- **Is an escape final?** No. "Only when it is both unbound and beyond the chosen radius" is taken to hold at every snapshot, so a star that comes back stops counting as escaped.
- **Half of which mass?** That of the stars that haven't escaped.
- **What tolerance do forces have?** 1e-12 of the sum of the sizes of the pairs' terms.

## Rules that must always hold
1. Every step is a power of two of whole ticks, and no star is ever stepped early or late.
2. All stars reach each snapshot together.
3. Forces match a plain double loop within tolerance.
4. A star counts as escaped only when it is both unbound and beyond the chosen radius.
5. No star ever vanishes: every snapshot has every star, with its id and its mass.
6. A run that can't follow the stars says so and stops. It never writes a star that isn't finite.
7. A run never overwrites my files, or mixes its results with another run's.
