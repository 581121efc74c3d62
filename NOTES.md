# Notes

## Rules that must always hold
1. Every step is a power of two of whole ticks, and no star is ever stepped early or late.
2. All stars reach each snapshot together.
3. Forces match a plain double loop, to 1e-12 of the sum of the sizes of the pairs' terms.
4. A star counts as escaped only when it is both unbound and beyond the chosen radius.
5. No star ever vanishes: every snapshot has every star, with its id and its mass.
6. A run that can't follow the stars says so. It stops before it would write a star that isn't finite.
7. A run never overwrites my files, or mixes its results with another run's.
8. The center stays with the cluster. Stars that had escaped at one snapshot have no say in the next one's center, so long as any star remained, and the escape radius never pulls the center out of a whole cluster.
9. A light group that's passing or leaving has no part in the cluster's velocity, and never gets its bound stars flagged, within the limits that README.md gives.
10. Where a cluster is, and how fast it moves as a whole, never hide its energy error.
11. Units never change the physics. Until chaos parts them, a run in real units gives the same motions, escapes, binaries and energy error as the same stars with G = 1, converted. The one exception is a tie for the densest star in a cluster that isn't whole, which rounding breaks.
12. No snapshot is ever read in the wrong units.
13. The remnant has every star that hadn't escaped at the last snapshot, and no other, to the last digit. If a run starts, `--remnant` changes none of its other results.

## Other rules

### The starting stars
- Ids go by the input's order. Other columns of the input are ignored, `id` among them.
- Masses have to be above 0. Two stars may start in one place only with softening.
- An input that has both units' columns is read by the run's own. One that has more of the other units' columns than of those is refused, with a message that names `--real-units`.
- A generated cluster's center of mass is at rest at the origin, in the turning axes. Whatever its masses, its unsoftened mutual energy is -GM²/2R for the virial radius R, and its kinetic energy is half that in size.
- In Kroupa's law, dN/dm is continuous, and goes as m^-0.3 below 0.08 solar masses, m^-1.3 up to 0.5, and m^-2.3 above. Equal limits give just that mass.
- The softening's warning goes by the pair alone, in axes that don't turn, and is given even if they're bound with the softening too. Two stars in one place bring it, whatever their velocities. A run that's refused doesn't give it.

### Refusals
- These are refused with exit 2 and the option's name, before anything is created:
  - A radius or speed that isn't finite and above 0, or any form of `--masses` but README.md's.
  - `--orbit-radius` without `--real-units` or with `--tidal-radius`, `--orbit-speed` without `--orbit-radius`, and `--masses` or `--virial-radius` with `--input`.
  - Values so extreme that the stars or the tide would overflow, or round to nothing. That's a virial radius or an Ω whose square would, or an interval that's 0 once it's converted. But without `--real-units`, a `--tidal-radius` may be so long that the tide rounds to nothing.
- If the stars can't start, the message names each of `--virial-radius`, `--orbit-radius` and `--orbit-speed` that was given, and in real units `--tidal-radius` and `--input` too.
- A star more than about 1e153 from the origin, or a softening that long, is refused at the start and stops the run at a snapshot, since a distance's square could overflow.

### Steps
- A tick is 2^-52 of the time between snapshots, which is also the longest step. A star that needs less than a tick stops the run.
- A star also stops the run if it's too near another for a step to change its position: within about 1e-13 of its distance from the origin, at the default accuracy.
- A cluster of mass 1 that's smaller than about 1e-47 can start, with a short enough interval, but its steps overflow and stop the run, as in a collision.
- Where a star's pull may be only rounding error, as in the middle of a ring, its step goes by how soon another star could reach it, as its first step does. After that first step, a star that shares its position and velocity, to within rounding, doesn't count.

### The center
- The stars that were flagged at the snapshot before are left out of finding it, as if they weren't there, unless every star was. So once a cluster has dissolved, its last stars count as what remains.
- The center is the density center of the stars that are within *reach* of an anchor.
  - In a whole cluster, the anchor is the *middle*, which is the bound stars' median by mass along each axis. The reach is four of their half-mass radii about the middle. If one star has so much of the mass that this is 0, it's four times the distance to the nearest other bound star, or the escape radius if that's less.
  - Otherwise the anchor is the densest star, and the reach is the escape radius.
- A star's density comes from its six nearest neighbors. It has fewer only if it and they are already most of the stars and at least half of the mass. One that's farther from it than the reach doesn't count.

### The cluster's velocity
- It's the mean of the bound stars'. Since it decides which are bound, it starts from the stars within reach of the center, and is corrected three times. Each star or group counts if it's bound to the rest as one of two bodies, counting its own pull on them.
- Stars that hold each other are one group, which only the other stars can hold. Two neighbors are joined, nearest first, if they're within their Hill radius and are bound, by their own pull or with a larger group's. No star's or group's potential counts as deeper than 1.5 times that of all the mass at the center, seen from the half-mass radius or beyond.

### Escapes and binaries
- Both are looked for among all the stars, and only at snapshots. An escaped star still pulls and is pulled, and counts in the energy.
- A star is unbound if it's faster than the escape speed from all the other stars, as seen from axes that move with the cluster and don't turn. The Jacobi energy isn't used, even in a tide.
- Whether a binary is bound goes by its softened energy, without the tide. Escaped pairs are listed too. Its orbit is the Kepler orbit with that energy, which is only a guide for a pair about as close as the softening.
- For the flags, a binary that's smaller than its distance from the center is bound to the cluster, or not, as one body with its whole mass.

### The results
- The energy error is relative to the starting energy about the center of mass, and is blank if that's exactly 0. The warning then goes by the change as a fraction of the starting kinetic energy about that center, or of the mutual energy, whichever is larger in size. So a lone star's error is always blank, and it never warns.
- In real units, G is 0.004300917 pc (km/s)² per solar mass, and 1 km/s is 1.022712 pc/Myr. Every snapshot keeps each mass to the last digit, and its time is its number times the interval. A velocity is converted and back, so its last digit in snapshot 0 may differ from the input's.
- In real units, the line above the table gives the total mass as the table writes a time, and the tidal radius as it writes a radius, or says `no tide`. A time in a sentence is followed by ` Myr`.
- A run keeps its folder and its three tables open, and holds a lock on each table. If the folder is swapped while a snapshot is being saved, that snapshot may be finished in the old one, and the run then exits with 3.
- The remnant's name is taken if anything has it, be it a file, a folder, a link or a device. That's looked at before the input is read. If it can't be, or the path is wrong in another way, the run starts, and fails at the end. The remnant's missing folders are only made once everything else is written and printed, so a run that stops sooner leaves none.
