# cluster

Evolves a star cluster by direct mutual gravity, to show how quickly it dissolves in its galaxy's tide. It uses a fourth-order Hermite integrator, sums every pair with SIMD on all cores, and gives each star its own power-of-two step.

## Running it
Build it with `stet release -o out/cluster`. This dissolves a Plummer sphere of 128 stars:

    $ out/cluster --stars 128 --tidal-radius 3 --interval 20 --snapshots 6 --out out/run
            time       escaped   half-mass r      binaries  energy error
               0             1         0.733             4       0.0e+00
              20            11         0.773             1       8.6e-08
              40            29          0.78             2       1.2e-06
              60            40         0.777             6       3.2e-05
              80            48          0.78             5       6.6e-05
             100            63          0.81             3       1.4e-04
             120            78           1.5             6       2.0e-04
    Half the mass had escaped by time 120.

A cluster is chaotic, so a change in the last digit, or a version that rounds differently, soon gives another history. Run several seeds before you trust a time.

To use your own stars, give it a CSV file with the columns `mass,x,y,z,vx,vy,vz`, in any units where G is 1. A snapshot will do:

    $ out/cluster --input out/run/snapshot-00002.csv --tidal-radius 3 --out out/again

`--help` lists the options. Their defaults suit a cluster whose mass and size are about 1.

With `--tidal-radius`, the cluster is on a circular orbit around a point-mass galaxy. Positions and velocities are then in axes that turn with the orbit, with x away from the galaxy and y along the orbit. Without it, the cluster is alone.

## What it writes
| File | A row for each | Columns |
|-|-|-|
| `snapshot-00000.csv` … | star | id, mass, position, velocity, and 1 if it has escaped |
| `history.csv` | snapshot | stars escaped, remaining mass, half-mass radius, binaries, center, energies, relative energy error, steps so far |
| `binaries.csv` | bound pair at each snapshot, tightest first | the two ids, binding energy, semi-major axis, eccentricity |
| `escapes.csv` | escape or return | id, distance from the center, energy for each unit of mass |

It exits with 1 if the stars can't be followed, as in a collision, with 2 for bad options or input, and with 3 if it can't write the results.

## Speed and accuracy
These are on a four-core Xeon with AVX-512, in a tide and with 20 snapshots. `bench/load.py out/cluster` times them.

| Stars | To time | Takes | Memory |
|-|-|-|-|
| 128 | 120 | 6.1 s, the mean of 12 seeds | 3.0 MB |
| 300, with Salpeter masses | 100 | 8.9 s, likewise | 3.1 MB |
| 1,024 | 20 | 3.7 s | 3.9 MB |
| 4,096 | 2 | 5.4 s | 6.8 MB |

A small cluster's steps are mostly too brief to share among cores, so run its seeds side by side.

Each pair's square root is estimated and then refined, which leaves its pull right to about 1e-13. A run changes to exact roots, which are slower, if its distances are beyond about 1e18 or under 1e-19, or if a star's pulls might cancel so finely that the error would shorten its steps.

Close pairs aren't regularized, so once hard binaries form they set both the cost and the error. With the defaults, 256 stars in a tidal radius of 4 reach time 300 in about 50 s, with an energy error of 3e-4. More `--softening` is faster, and limits how hard a binary can get. With none, one nearly head-on pass can spoil the energy. A run warns if the error passes 1%.

## What's proved, and what's tested
**Proved:**
- The schedule gives each star exactly one step at a time, a power of two of ticks that ends on a multiple of itself. It never passes the end of a step, the stars that it calls due are exactly those whose steps end next, and at a snapshot that's all of them.
- Advancing to a snapshot keeps the number of stars, and each one's mass. That each keeps its own motion, as they're reordered by step, is only tested.
- A star is marked as escaped exactly when its energy is above 0 and it's beyond the radius from the center. Working out that energy and that center is only tested.

**Checked as it runs:** each star's own clock agrees with the schedule, at every step and every snapshot, and its motion is finite.

**Only tested:**
- Forces match a plain double loop, to 1e-12 of the sum of the terms' sizes.
- Over short runs, the stars take as many steps as in a plain version of the integrator, and end within 1e-11 of the cluster's size from its answers.
- Orbits match Kepler's, the figure eight, a tidal epicycle and a plain leapfrog, and keep their energy.
- The generator, the binaries, the half-mass radius, and what's read and written. test/dissolve.py works out a whole run's results again from its snapshots.
- Results are the same on one core as on several. Two runs can't share a folder, and after a power cut, each snapshot that the history lists is all there.
