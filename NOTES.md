# Notes

## Open questions about the spec
1. **Should a dense group be passed over when no bound stars have most of the mass?** The ticket asks for a cluster that has most of it. With less, it can't be told from a remnant among its tails by any rule as simple, so the densest place is taken for the cluster. Rules 15 and 16 hold only within that limit, which README.md gives.
2. **Is one star with most of the mass a cluster?** Here it isn't, unless another is bound to it. So a lone heavy star that flies past a cluster is what escapes, but a lone star that's passed by seven dense dwarfs is flagged itself.

## Rules that must always hold
1. Every step is a power of two of whole ticks, and no star is ever stepped early or late.
2. All stars reach each snapshot together.
3. Forces match a plain double loop, to 1e-12 of the sum of the sizes of the pairs' terms.
4. A star counts as escaped only when it is both unbound and beyond the chosen radius.
5. No star ever vanishes: every snapshot has every star, with its id and its mass.
6. A run that can't follow the stars says so. It stops before it would write a star that isn't finite.
7. A run never overwrites my files, or mixes its results with another run's.
8. Stars that had escaped at one snapshot have no say in where the next one's center is, so long as any star remained.
9. Where a cluster is, and how fast it moves as a whole, never hide its energy error.
10. Units never change the physics. Until chaos parts them, a run in real units gives the same motions, escapes, binaries and energy error as the same stars with G = 1, converted. The one exception is a tie for the densest star in a cluster that isn't whole, which rounding breaks.
11. No snapshot is ever read in the wrong units.
12. Without `--real-units`, `--orbit-radius`, `--orbit-speed`, `--masses` and `--virial-radius`, the motions, binaries and energy errors are as they were before those were added, to the last digit, and as fast.
13. The remnant has every star that hadn't escaped at the last snapshot, and no other, to the last digit.
14. If a run starts, `--remnant` changes none of its other results.
15. A light group that's passing or leaving never gets the cluster's bound stars flagged.
16. The escape radius decides which unbound stars count as escaped. It never pulls the center out of a whole cluster.

## Other rules
- The galaxy's pull is the tide of a point mass on a cluster in a circular orbit (Hill's equations), in axes that turn with the orbit.
- Every pair is summed at every step, even for a hard binary.
- A tick is 2^-52 of the time between snapshots, which is also the longest step. A star that needs less than a tick stops the run.
- A star also stops the run if it's too near another for a step to change its position: within about 1e-13 of its distance from the origin, at the default accuracy.
- Where a star's pull may be only rounding error, as in the middle of a ring, its step goes by how soon another star could reach it, as its first step does. After that first step, a star that shares its position and velocity, to within rounding, doesn't count. So one star that's listed twice takes few steps.
- Ids count from 1 in the input's order. Other columns of the input are ignored, `id` among them, and a run's time always starts at 0.
- The million-star limit is on `--stars` alone, and not on input files.
- Masses have to be above 0. Two stars may start in one place only with softening.
- A star more than about 1e153 from the origin, or a softening that long, is refused at the start and stops the run at a snapshot, since a distance's square could overflow.
- One star may be listed twice. Two in one place bring the softening's warning, whatever their velocities.
- That warning goes by the pair alone, in axes that don't turn, and is given even if they're bound with the softening too. A run that's refused doesn't give it.
- In real units, G is 0.004300917 pc (km/s)² per solar mass, and 1 km/s is 1.022712 pc/Myr. Every snapshot keeps each mass to the last digit, and its time is its number times the interval. A velocity is converted and back, so its last digit in snapshot 0 may differ from the input's.
- In real units, the line above the table gives the total mass as the table writes a time, and the tidal radius as it writes a radius, or says `no tide`. A time in a sentence is followed by ` Myr`.
- An input that has both units' columns is read by the run's own. One that has more of the other units' columns than of those is refused, with a message that names `--real-units`.
- A generated cluster's center of mass is at rest at the origin, in the turning axes. Whatever its masses, its unsoftened mutual energy is -GM²/2R for the virial radius R, and its kinetic energy is half that in size.
- In Kroupa's law, dN/dm is continuous, and goes as m^-0.3 below 0.08 solar masses, m^-1.3 up to 0.5, and m^-2.3 above. Equal limits give just that mass.
- These are refused with exit 2 and the option's name, before anything is created: a radius or speed that isn't finite and above 0, any other form of `--masses`, `--orbit-radius` without `--real-units` or with `--tidal-radius`, `--orbit-speed` without `--orbit-radius`, and `--masses` or `--virial-radius` with `--input`.
- So are values so extreme that the stars or the tide would overflow, or round to nothing. That's a virial radius or an Ω whose square would, or an interval that's 0 once it's converted. Without `--real-units`, a `--tidal-radius` so long that the tide rounds to nothing is still allowed.
- If the stars can't start, the message names each of `--virial-radius`, `--orbit-radius` and `--orbit-speed` that was given, and in real units `--tidal-radius` and `--input` too.
- A cluster of mass 1 that's smaller than about 1e-47 can start, with a short enough interval, but its steps overflow and stop the run, as in a collision.
- `--tidal-radius` is for the total mass of all the stars, escaped or not, so a run that starts from a snapshot gets the same galaxy from the same option. One that starts from a remnant goes by just the stars in it.
- Escapes and binaries are only looked for at snapshots. An escaped star still pulls and is pulled, and counts in the energy.
- A star is unbound if it's faster than the escape speed from all the other stars, as seen from axes that move with the cluster and don't turn. The Jacobi energy isn't used, even in a tide.
- An escape isn't final. Each star is judged again at every snapshot, so one that comes back stops counting as escaped.
- The half-mass radius is that of the stars that haven't escaped.
- The center is the density center, from up to six neighbors, of the stars within reach of a whole cluster's middle, or else of the densest star. A star has fewer only if it and they are already most of the stars and at least half of the mass. One that's out of its reach doesn't count.
- A cluster is whole if two or more stars that are bound together have more than half of the mass. Its middle is then their median by mass along each axis. No star counts as denser than a ball that holds all the mass and reaches from it to the middle.
- The reach is four half-mass radii, of the bound stars about their middle, or the escape radius if the cluster isn't whole. If one star has so much of the mass that the half-mass radius is 0, it's four times the distance to the nearest other bound star, or the escape radius if that's less.
- After snapshot 0, all that is found from only the stars that weren't flagged as escaped at the snapshot before, as if the others weren't there, or from all if all were flagged. Every star is then judged against it, and binaries are found among all the stars. So once a cluster has dissolved, its last stars count as what remains.
- The cluster's velocity is the mean of its bound stars', so a star or a group that's flying through or away has no part in it. Since that decides which are bound, it starts from the stars within reach of the center and is corrected three times. Each star or group counts if it's bound to the rest as one of two bodies, counting its own pull on them.
- For that velocity, stars that hold each other are one group, which only the other stars can hold. Two neighbors are joined, nearest first, if they're within their Hill radius and are bound, by their own pull or with a larger group's. No star's or group's potential counts as deeper than 1.5 times that of all the mass at the center, seen from the half-mass radius or beyond.
- A binary is two stars that are each other's nearest neighbor and are bound, by their softened energy and without the tide. Escaped pairs are listed too. Its orbit is the Kepler orbit with that energy, which is only a guide for a pair about as close as the softening.
- For the flags, a binary that's smaller than its distance from the center is bound to the cluster, or not, as one body with its whole mass. No larger group is.
- The energy error is relative to the starting energy about the center of mass, and is blank if that's exactly 0. The warning then goes by the change as a fraction of the starting kinetic energy about that center, or of the mutual energy, whichever is larger in size. So a lone star's error is always blank, and it never warns.
- A run keeps its folder and its three tables open, and holds a lock on each table. If the folder is swapped while a snapshot is being saved, that snapshot may be finished in the old one, and the run then exits with 3.
- The remnant is saved last, whole or not at all, after everything else is written and printed. Its missing folders are only made then. So a run that stops sooner, for any reason, leaves neither.
- A remnant can't be written if anything has its name, be it a file, a folder, a link or a device. That's looked at before the input is read. If it can't be, or the path is wrong in another way, the run starts, and fails at the end.
