# cluster

`cluster` is a command that finds how long a star cluster lasts. A cluster's stars pull on each other, and the galaxy's tide draws some of them away, until the cluster has dissolved. The command follows every star, and tells you when half of the mass has gone. It's meant for small clusters, of up to a few thousand stars.

Start with the example below, and read the [limits](#limits) before you rely on an answer. The program's bookkeeping is proved, but its physics is [only tested](#whats-proved-and-whats-tested).

## How long does a real cluster last?
Build the command, and then run it on 200 stars that orbit the galaxy where the Sun does:

    $ stet release -o out/cluster
    …
    $ out/cluster --real-units --stars 200 --masses 0.08:10 --orbit-radius 8 --interval 20 --snapshots 8 --out out/sun
    Mass 90.1 Msun, tidal radius 5.55 pc.
      time (Myr)       escaped  half-mass pc      binaries  energy error
               0             1         0.757             3       0.0e+00
              20             2          1.26             4      -1.9e-07
              40            14          2.56             9       8.1e-05
              60            37          3.76             8       4.1e-04
              80            77          3.16             9       5.6e-04
             100            92          2.18             8       5.8e-04
             120           106          1.88             7       5.9e-04
             140           125          2.31             7       6.1e-04
             160           154          1.31             9       6.7e-04
    Half the mass had escaped by time 140 Myr.

That takes about 2 s. It generates stars of 0.08 to 10 solar masses (Msun), and puts them 8,000 parsecs (pc) from the galaxy's center. It takes a *snapshot* of them at the start, and eight more that are 20 million years (Myr) apart. The results go in the folder out/sun, which has to be new or empty.

The first line gives the stars' total mass and the *tidal radius*, which is the distance at which the galaxy's tide balances the cluster's pull. The table then has a row for each snapshot.

| Column | What it means |
|-|-|
| time | This is the time since the start. |
| escaped | This many stars have *escaped*. A star has escaped if it's both *unbound*, which means too fast for the other stars to hold, and beyond the *escape radius* from the cluster's center. That radius is twice the tidal radius, unless you choose another. An escaped star is only flagged. It's still followed, and it stops counting if it comes back. |
| half-mass | This radius around the center holds half the mass of the stars that haven't escaped. |
| binaries | This many pairs of stars are each other's nearest neighbor, and are bound together. |
| energy error | The total energy should never change, so this is how far it has drifted, as a fraction of what it was at the start. A run warns you if it passes 1%. |

The last line is the answer, and gives the first snapshot at which half the mass had escaped. If it says "Less than half the mass has escaped", ask for more `--snapshots`.

**Run several seeds before you trust a time,** since each gives another cluster of the same kind. With more snapshots, `--seed 1` to `--seed 12` give 120 to 200 Myr, with a median of 160.

## What it writes
The results folder gets these CSV files.

| File | A row for each | Columns |
|-|-|-|
| `snapshot-00000.csv` … | star | id, mass, position, velocity, and 1 if it has escaped |
| `history.csv` | snapshot | stars escaped, remaining mass, half-mass radius, binaries, center, energies, relative energy error, steps so far |
| `binaries.csv` | bound pair at each snapshot, tightest first | the two ids, binding energy, semi-major axis, eccentricity |
| `escapes.csv` | escape or return | id, distance from the center, energy for each unit of mass |

In real units, each column that has a unit gains a suffix: `_msun`, `_pc`, `_kms`, `_myr`, `_msun_kms2` for an energy, or `_kms2` for one per unit of mass.

The columns `kinetic`, `mutual`, `tidal` and `energy` are in the input's axes, and the energy error isn't worked out from them. It goes by the energy with every position and velocity taken from the center of mass of all the stars, escaped or not, so the cluster's own place and motion can't hide it, even in a tide.

If the folder is removed, moved or emptied during a run, or a link to it is repointed, the run stops with exit 3 at its next snapshot, and adds nothing. So it does if `history.csv`, `binaries.csv` or `escapes.csv` is removed, replaced, cut or added to.

A run exits with 1 if the stars can't be followed, as in a collision, with 2 for bad options or input, and with 3 if it can't write its files.

## Choosing the stars and the galaxy
`--help` lists all the options.

### Generated stars
`--stars` generates a Plummer sphere, which is the usual model of a round cluster.
- `--masses LOW:HIGH` draws each mass by Kroupa's law, regardless of its place, with 0.01 ≤ LOW ≤ HIGH ≤ 150 solar masses. Without it, each star has one solar mass. Without `--real-units`, the masses are then scaled to total 1.
- `--virial-radius` sets the cluster's size, and is 1 by default. A seed gives the same cluster in either units and at any size, apart from scale.

### Your own stars
`--input` reads a CSV file with the columns `mass_msun,x_pc,y_pc,z_pc,vx_kms,vy_kms,vz_kms`, or without `--real-units`, `mass,x,y,z,vx,vy,vz`. A file in the other units is refused. A snapshot will do:

    $ out/cluster --real-units --input out/sun/snapshot-00002.csv --orbit-radius 8 --out out/again
    …

### The galaxy
With `--orbit-radius` or `--tidal-radius`, the cluster is on a circular orbit around a point-mass galaxy, whose tide follows Hill's equations. Positions and velocities are then in axes that turn with the orbit, with x away from the galaxy and y along the orbit. Without either, the cluster is alone, and the escape radius is 20 by default.
- `--tidal-radius` is for the total mass of all the stars, escaped or not. So a run that starts from a snapshot gets the same galaxy from the same option.
- `--orbit-radius` is in kpc, and `--orbit-speed` is 220 km/s by default. Their ratio is the angular speed Ω, and the tidal radius is the cube root of GM/3Ω², for that same mass. Everything then goes as with that `--tidal-radius`.

### Units
With `--real-units`, every option, input, result and message is in solar masses, parsecs, km/s and Myr. Without it, you can use any units in which G is 1. The defaults suit a cluster whose mass and size are about 1, and they keep their numbers in real units, so there the interval is 1 Myr and the softening 0.001 pc. This dissolves 128 equal stars with G = 1:

    $ out/cluster --stars 128 --tidal-radius 3 --interval 20 --snapshots 6 --out out/run
            time       escaped   half-mass r      binaries  energy error
               0             1         0.733             4       0.0e+00
              20            11         0.773             1       8.6e-08
              40            29         0.781             2       1.2e-06
              60            40         0.777             6       3.2e-05
              80            48          0.78             5       6.6e-05
             100            63         0.795             3       1.4e-04
             120            78           1.5             6       2.0e-04
    Half the mass had escaped by time 120.

### The softening
The *softening* weakens gravity between stars that are very close, which saves following their tightest orbits. That can break up a real binary. So before it evolves anything, a run warns once if any two stars start closer than the softening and would be bound without it, and names one such pair. The results and the exit code are the same. If you see that warning:
- Set `--softening` well below your tightest pair's closest approach, or to 0. The run will be much slower, since it follows every orbit.
- Or replace each tight pair with one star, which has its total mass and the place and velocity of its center of mass.
- If the two are one star that's listed twice, remove a line.

A large generated cluster may have such a pair by chance.

## Carrying on with what's left
Late in a run, most of the time goes on stars that left long ago. `--remnant FILE` saves the *remnant*, which is the last snapshot without the stars that are flagged as escaped. The rest keep their order, ids and digits. This is the first example, carried on with its last 46 stars:

    $ out/cluster --real-units --stars 200 --masses 0.08:10 --orbit-radius 8 --interval 20 --snapshots 8 --out out/early --remnant out/left.csv
    …
    $ out/cluster --real-units --input out/left.csv --orbit-radius 8 --interval 20 --snapshots 3 --out out/late
    Mass 30.8293 Msun, tidal radius 3.88 pc.
      time (Myr)       escaped  half-mass pc      binaries  energy error
               0             9         0.582             2       0.0e+00
              20            18         0.589             1       4.3e-05
              40            28       0.00329             1       7.5e-05
              60            31       0.00489             1       9.8e-05
    Less than half the mass has escaped.

The second run is like any other. Its time starts at 0, its ids count from 1, and its tidal and escape radii and its "half the mass" go by the stars that it's given. Here the radii have shrunk, so 9 stars count as escaped at once. By 40 Myr one binary has most of the mass that's left, so the half-mass radius is just its size. The same `--orbit-radius` keeps the same galaxy, but the same `--tidal-radius` doesn't.

FILE can be in the results folder or outside it, and missing folders on the way to it are made.
- So that it can't pass for a run's result, it can't be named `history.csv`, `binaries.csv`, `escapes.csv`, or `snapshot-`, digits and `.csv`, in any folder. That's refused with exit 2.
- It has to be new, since a run never replaces a file. If the name is taken at the start, the run says so, exits with 3 and creates nothing.
- It's saved last. So if the name is taken later, or it can't be written, the run names it and exits with 3, but its other results are all there. Running `grep -v ',1$'` on the last snapshot then gives the same remnant.
- A run that's refused, or can't follow its stars, saves none.

## Which stars are the cluster
The center is where the stars are densest, among those that hadn't escaped at the snapshot before. A cluster is *whole* if two or more of those stars are bound together and have more than half of their mass. Then a light group can't take the center, however dense it is, since no star counts as denser than a ball that holds all the mass and reaches from it to the cluster's middle.

A whole cluster's center goes by its own size, so the escape radius only decides which of its unbound stars are flagged. A group that's passing or leaving has no part in the cluster's velocity, so it gets no other star flagged.

## Limits

### The physics
- **A cluster is chaotic.** A change in the last digit, or a version that rounds differently, soon gives another history.
- **Stars don't age or lose mass,** though a real one of 10 solar masses would be gone in about 25 Myr.
- **The default softening breaks up real binaries.** It weakens gravity within about 0.001 pc, which is 206 AU. So two suns that orbit 30 AU apart are too fast for their weakened pull, and are 6.6 pc apart after 1 Myr. A cluster with many such pairs dissolves far too soon, and the energy error doesn't show it. There's no warning for a pair that starts farther apart than the softening, and only comes that close later.
- **Hard binaries set both the cost and the error,** since close pairs aren't regularized. With the defaults, 256 stars in a tidal radius of 4 reach time 300 in about 50 s, with an energy error of about 1e-4. More `--softening` is faster, and limits how hard a binary can get. With none, one nearly head-on pass can spoil the energy.
- **A star that's listed twice can spoil the energy** if it's among more than a few others, since rounding parts the two, and they become a very tight binary.
- **`--accuracy` can't be below 1e-6,** since a lower one would gain nothing.

### What's counted
- **The conclusion gives the first time that half the mass had escaped,** even if stars come back. So it can disagree with the last row.
- **Wide chance pairs count as binaries,** even if the tide will soon part them.
- **A tight triple may never count as escaped,** however far it goes. Its stars hold each other, and only a pair is flagged as one body.

### Finding the cluster
- **If no bound stars have more than half of the mass, the densest place is the cluster,** even if that's a passing group. This happens late in a cluster's life, and the cluster is then taken to be within the escape radius of that place.
- **One star alone is never a whole cluster,** however heavy it is. If one star has half of a whole cluster's mass, a small escape radius can move the center, but only toward that star.
- **A passing group can still mislead a run.** One that's inside the cluster can draw the center part of the way toward it. One with more than about a third of the mass may be mistaken for the cluster, if it's passing through. And one that's in the core at little more than the escape speed may count as bound, and so shift the cluster's velocity.
- **A run that starts from a snapshot ignores its flags,** and begins afresh from all of its stars. So if the cluster is no longer whole, it can take a clump of escaped stars for the cluster, and stay with that. A remnant leaves those stars out.
- **Units can break a tie for the densest star,** which is the one way that they change an answer. Among a few stars of unequal mass that aren't a whole cluster, two can be exactly as dense, and rounding then chooses one. Scaling the masses can change that choice. That can move the center, and with it the half-mass radius and the flag of a star near the escape radius, but not the motions, the binaries or the energy error.

### The remnant
- **A remnant can split a binary** that lies across the escape radius, and keep just the inner star.
- **The same `--tidal-radius` gives a remnant a weaker tide,** since that tide only has to balance the mass that's left.
- **If every star is flagged, the remnant has only the header,** which `--input` refuses.

### Size and files
- **A million stars is allowed, but the one try was still setting up after 40 minutes.** `--stars` can't be any higher, though an input file has no such limit.
- **A folder that isn't empty is only refused after the stars are set up,** which took 94 s for 200,000 stars.
- **Three swaps of a run's files can go unnoticed:**
  - The run doesn't look at its earlier snapshots, so you can remove them, but it won't notice if they're replaced.
  - It may not notice `history.csv`, `binaries.csv` or `escapes.csv` being overwritten in place with just as many bytes.
  - A swap of the folder in the instant between its check and a save is noticed too late, or not at all. An emptied folder may then get that one snapshot, though the run still exits with 3. A swap after the last snapshot doesn't stop the remnant.

## Method and speed
The stars are moved by a fourth-order Hermite integrator. Each star has its own step, which is a power of two, so close encounters get shorter ones. At each of a star's steps, the pull of every other star is summed, with SIMD and on all cores.

Each pair's square root is estimated and then refined, which leaves its pull right to about 1e-13. A run changes to exact roots, which are slower, if its distances are beyond about 1e18 or under 1e-19, or if a star's pulls might cancel so finely that the error would shorten its steps.

These times are from a four-core Xeon with AVX-512, with G = 1, in a tide and with 20 snapshots. `bench/load.py out/cluster` measures them.

| Stars | To time | Takes | Memory |
|-|-|-|-|
| 128 | 120 | 6.1 s, the mean of 12 seeds | 3.0 MB |
| 300, with Salpeter masses | 100 | 8.9 s, likewise | 3.1 MB |
| 1,024 | 20 | 3.7 s | 3.9 MB |
| 4,096 | 2 | 5.4 s | 6.8 MB |

A small cluster's steps are mostly too brief to share among cores, so run its seeds side by side.

## What's proved, and what's tested
Stet's compiler proves some of the program's rules for every input. The rest are tested on examples and on random stars.

**These are proved,** for runs that don't panic, which means to crash on a failed check. The proofs are about bookkeeping: which star is stepped when, and what's saved. They don't say that the physics or the printed digits are right, that a run ends, or that it only stops for a good reason.
- **Steps.** Each star's step is a power of two of whole ticks, and is no longer than the one chosen for its accuracy. No star is stepped early or late, and all reach each snapshot together. Choosing that length, and moving the star, are only tested.
- **No star vanishes.** From start to end, the integrator holds each star just once, with its own mass. A star's motion only changes in its own steps.
- **Snapshots.** A run that succeeds has saved every snapshot, in order. Each has a line for every star that the run began with, giving its id, mass, position, velocity and flag. That these are the positions and velocities that the integrator has reached is only tested.
- **The starting stars.** Masses are drawn within the limits of `--masses`. The rest of generating or reading the stars is only tested.
- **The remnant** has the last snapshot's header, and its lines for just the stars that aren't flagged, in order. It's saved after every snapshot, and a run that asks for one only succeeds if it's saved. That `--remnant` changes no other result of a run that starts is only tested, and so is refusing a name that's taken or is a result's.
- **Escapes.** A star is flagged exactly when it's beyond the escape radius from the reported center, and the energy worked out for it is above 0. That's its kinetic energy relative to the cluster, in axes that don't turn, plus its potential. A pair that goes as one body shares one energy. The history's count is the number of flags. **It isn't proved that a flagged star is really unbound,** since working out the cluster's velocity, the groups, the potentials and the pairs is only tested.
- **From one snapshot to the next.** The escapes and returns that are listed are just the flags that changed. The center is found from just the stars that weren't flagged before, or from all if all were. The worst energy error never falls, and is never below a snapshot's. That the command starts with no star flagged, and remembers the flags and that error between snapshots, is only tested. So is working out the center, the energy and the warning.
- **The tide** is made for the stars' total mass, and they're moved and judged in the same one. Its formulas are only tested, and so is working out the tidal and escape radii from the options.
- **Units.** Reading and writing are both told the units that you chose, and each snapshot's header names them. Writing a snapshot never converts a mass or a position, or a velocity where G is 1. The conversions themselves, the other files' units, and refusing an input in the other units, are only tested.
- **Files.** A run never replaces or removes a file, and saves nothing until it has found its folder empty. It checks the folder again before each snapshot, but that the check notices a swap is only tested. A snapshot's row goes in the history after the rest of it is saved. That everything goes to the right file in the place that you named, that missing folders are made, and the exit codes, are only tested.

**These are checked as it runs.** At the start and at each snapshot, every star is finite, and near enough to the origin that distances can be squared. It's proved that each star that's written is finite. Each step also checks that its star's motion is finite, and that its clock is right.

**These are only tested:**
- Forces match a plain double loop, to 1e-12 of the sum of the terms' sizes. No proof covers the sums.
- Over short runs, the stars take as many steps as in a plain version of the integrator, and end within 1e-11 of the cluster's size from its answers. The whole command is compared with it too, with each of the integrator's options.
- Orbits match Kepler's, the figure eight, a tidal epicycle and a plain leapfrog, and keep their energy.
- A collision stops the run, even far from the origin, and the message names a star that was in it. A star whose pulls cancel doesn't stop it, or spoil its energy. A lone star that's listed several times goes as one, in few steps.
- The energy error is the same wherever the cluster is and however fast it moves, with a tide or without.
- A fast star that's lighter than the cluster doesn't get bound stars flagged as escaped, and a lone companion, whether a star or a binary, escapes just when Kepler says that it will.
- A group of up to 40 stars and 30% of the cluster's mass, near or far and however dense, gets no bound star flagged if it has twice the escape speed or more. At any speed, it leaves the center in the cluster. A whole cluster of equal stars has the same center at any escape radius, and in either order.
- A run in real units matches the same stars with G = 1, converted, in every column of every file. The one exception is a tie for the densest star.
- A run warns of the softening just when a plain loop over every pair finds one to warn of.
- Drawn masses follow Kroupa's law, and a generated cluster has the right energies at any size. Options that clash, or are too extreme, are refused.
- The generator and its seed, the binaries, the half-mass radius, the time by which half the mass had escaped, and the other columns are all tested. test/dissolve.py works out the results of three whole runs again from their snapshots: one with equal masses, one without, and one in real units.
- Results are the same on one core as on several. Two runs that start together can't share a folder or a remnant's name. A run whose folder is removed, moved or emptied, before any one of its file operations, stops and leaves another run's files alone. After a power cut, each snapshot that the history lists is all there, and a remnant is whole or missing.

## Changing the program
NOTES.md has the rules that a change has to keep. To check one, run `stet prove --thorough`, and then `stet test --thorough --scripts`.

In src/, `main` lists a run's steps, `options` reads the command line, and `setup` makes the stars and the tide. `evolution` moves the stars, `survey` measures them at each snapshot, and `place` finds the cluster among them. `report` words the results, and `results` saves them. Each module's tests are beside it, and those of the whole command are in main.tests and command/.
