# cluster

Evolves a star cluster by direct mutual gravity, to show how quickly it dissolves in its galaxy's tide. It uses a fourth-order Hermite integrator, sums every pair with SIMD on all cores, and gives each star its own power-of-two step.

## Running it
Build it with `stet release -o out/cluster`. This dissolves a Plummer sphere of 128 stars:

    $ out/cluster --stars 128 --tidal-radius 3 --interval 20 --snapshots 6 --out out/run
            time       escaped   half-mass r      binaries  energy error
               0             1         0.733             4       0.0e+00
              20            10         0.783             2      -5.4e-09
              40            30          0.68             2       2.5e-07
              60            48         0.528             3       5.6e-06
              80            72         0.754             2       3.7e-05
             100            90          1.06             4       7.8e-05
             120           115          1.12             3       1.9e-04
    Half the mass had escaped by time 80.

To use your own stars, give it a CSV file with the columns `mass,x,y,z,vx,vy,vz`, in any units where G is 1. A snapshot will do:

    $ out/cluster --input out/run/snapshot-00002.csv --tidal-radius 3 --out out/again

`--help` lists the options. Their defaults suit a cluster whose mass and size are about 1.

With `--tidal-radius`, the cluster is on a circular orbit around a point-mass galaxy. Positions and velocities are then in axes that turn with the orbit, with x away from the galaxy and y along the orbit. Without it, the cluster is alone.

## What it writes
| File | A row for each | Columns |
|-|-|-|
| `snapshot-00000.csv` … | star | id, mass, position, velocity, and 1 if it has escaped |
| `history.csv` | snapshot | stars escaped, remaining mass, half-mass radius, binaries, center, energies, relative energy error, steps so far |
| `binaries.csv` | bound pair at each snapshot, tightest first | the two ids, binding energy, semi-major axis, eccentricity |
| `escapes.csv` | escape or return | id, distance from the center, energy for each unit of mass |

It exits with 1 if the stars can't be followed, as in a collision, with 2 for bad options or input, and with 3 if it can't write the results.

## Speed and accuracy
On a four-core Xeon, a pair takes about 2.5 ns on one core. One unit of time takes 0.3 s for 1,024 stars, and 80 s for 16,384.

Close pairs aren't regularized, so once hard binaries form they set both the cost and the error. With the defaults, 256 stars in a tidal radius of 4 reach time 300 in 80 s, with an energy error of 1e-4. More `--softening` is faster, and limits how hard a binary can get. With none, one nearly head-on pass can spoil the energy. A run warns if the error passes 1%.

## What's proved, and what's tested
**Proved:**
- The schedule gives each star exactly one step at a time, a power of two of ticks that ends on a multiple of itself. It never passes the end of a step, the stars that it calls due are exactly those whose steps end next, and at a snapshot that's all of them.
- Advancing to a snapshot keeps the number of stars, and each one's mass.
- A star is marked as escaped exactly when its energy is above 0 and it's beyond the radius from the center. Working out that energy and that center is only tested.

**Checked as it runs:** each star's own clock agrees with the schedule, at every step and every snapshot, and its motion is finite.

**Only tested:**
- Forces match a plain double loop, to 1e-12 of the sum of the terms' sizes.
- Orbits match Kepler's, the figure eight, a tidal epicycle and a plain leapfrog, and keep their energy.
- The generator, the binaries, the half-mass radius, and what's read and written. test/dissolve.py works out a whole run's results again from its snapshots.
- Results are the same on one core as on several. Two runs can't share a folder, and after a power cut, each snapshot that the history lists is all there.
