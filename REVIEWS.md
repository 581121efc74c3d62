# Reviews

## 2027-01-08, second review, at 10845e0
The code is as it was in the first review, below, so its bugs and questions are still open.

### Bugs, worst first
**1. A small, dense group that's passing by is taken for the cluster, and the whole cluster is flagged as escaped.** Generate 200 stars:

    cluster --real-units --stars 200 --masses 0.08:10 --snapshots 0 --out a

Copy `a/snapshot-00000.csv` to `in.csv`, and add these seven dwarfs, which are 30 pc away and leaving at 10 km/s:

    201,0.1,30,0,0,10,0,0,0
    202,0.1,30.05,0,0,10,0.1,0,0
    203,0.1,29.95,0,0,10,-0.1,0,0
    204,0.1,30,0.05,0,10,0,0.1,0
    205,0.1,30,-0.05,0,10,0,-0.1,0
    206,0.1,30,0,0.05,10.1,0,0,0
    207,0.1,30,0,-0.05,9.9,0,0,0

    cluster --real-units --input in.csv --interval 5 --snapshots 6 --out o --remnant left.csv

- **Right:** the 200 stars remain, and the half-mass radius starts at 0.757 pc. They have 99% of the mass, and by a separate calculation all are bound to each other at the start, and 184 at the end. SPEC.md says that a star only counts as escaped if it's unbound. Without the last line, the program agrees: it flags the six dwarfs and nothing else.
- **Seen:** all 200 are flagged in all seven snapshots, and it prints "Half the mass had escaped by time 0 Myr." The remnant has just the seven dwarfs. It exits with 0, with no warning. Snapshot 0 is the same with `--orbit-radius 8`.
- At 3 km/s the cluster is back by 5 Myr, but the conclusion is still "time 0". At 2 km/s nothing is wrongly flagged, but the first half-mass radius is 30.2 pc. With the group 5 pc away, inside the escape radius, it's 2.38 pc.
- This follows NOTES.md's rule for the center, but no owner would want the answer. README.md only warns of a cluster that has nearly dissolved, and this one is whole. I didn't see a whole cluster lost in a generated run.

**2. Two runs' results are mixed if the folder is removed or moved while the first is still going.** That happens if you forget a run in the background, clear its folder, and start again. The first run here takes a few seconds:

    cluster --stars 1000 --interval 10 --snapshots 3 --out o &
    sleep 0.5; rm -r o
    cluster --stars 100 --snapshots 0 --out o; wait

- **Right:** `o` has only the second run's results, and the first run stops with exit 3, as it does if its folder is just moved away. NOTES.md's rule 7 is that a run never "mixes its results with another run's", and README.md says that two runs can't share a folder.
- **Seen:** both exit with 0, with no warning. Snapshot 0 has 100 stars, and snapshots 1 to 3 have 1,000. history.csv has the second run's row 0 and then the first run's rows 1 to 3, so it reads as one whole run.
- It's the same with `mv o o.old`, or if `o` is a link that's pointed at a new folder. If the second run is slower (`--stars 2000 --interval 10 --snapshots 3`), it's the one that's stopped, with exit 3 and "snapshot-00001.csv: it already exists", and the first run fills its folder.
- With `rm o/*` and no second run, the first exits with 0, and leaves a history.csv with no header and no row 0.

### For the owner to decide
1. **The default softening breaks up real binaries at once, with no warning.** It's 0.001 pc, or 206 AU. Two suns on a circular orbit 30 AU apart (x = ±7.27e-5 pc, vy = ±3.845 km/s) aren't listed as a binary, and are 6.6 pc apart after 1 Myr, with an energy error of 3e-10. With `--softening 0` they stay a binary. When I split every other star of README.md's 200 into such a pair, half the mass had escaped by 10 Myr, against 140. README.md only says that softening "limits how hard a binary can get". Should a starting pair that only the softening unbinds bring a warning?
2. **The conclusion can disagree with the last row,** since an escape isn't final (NOTES.md says so) but the time of half the mass is. `--stars 10 --masses 0.08:100 --seed 50 --tidal-radius 3 --interval 5 --snapshots 20` says that half had escaped by time 60, and ends with 0.57 remaining. Two stars had drifted back inside the radius, still unbound. Of seeds 1 to 100, four disagree like this. Should the conclusion mention it?
3. **The number of binaries includes chance pairs that the tide will part** (NOTES.md says that the tide is left out). In README.md's run of 200 real stars, 2 of the last 9 are about twice as far apart as their own tidal radius, and one has a semi-major axis of 17 pc. Should they count?
4. **A folder that isn't empty is only refused after the stars are set up.** That took 94 s with `--stars 200000`, and a million hadn't got that far in 40 minutes. Should the folder be looked at first?

### What I tried, and found no other bug in
- 36 Kepler orbits, with eccentricities up to 0.999, mass ratios down to 1e-12 and three intervals. After ten turns, each was within 6e-4 of its semi-major axis from the right place.
- A cluster with tracers as light as 1e-300, a central mass of up to 1e6, a fast intruder of up to three times its mass, or a second cluster. A cluster up to 1,000 from the origin in a tide, or at 8 kpc and 220 km/s. Where the energy was spoiled, the run warned.
- 160 generated runs in a tide, with intervals of 10 to 250 Myr, searched for a flagged, bound group of five or more once half the stars had gone. Three had one, each of just five stars, when 14 or fewer remained.
- 19 odd CSV files, with stray quotes, comments, empty cells, bare CRs, Fortran's exponents and a second header. Each was read as CSV should be, or refused with exit 2. Also 14 odd options.
- Ctrl-C, SIGTERM and SIGKILL while writing, a limit on file size, and 100,001 snapshots.
- 100,000 stars for one short interval (36 s). I stopped a million after 40 minutes, while it was still working out its first pulls in 280 MB, so that size is still untried.

## 2027-01-08, at 371f15f

### Bugs, worst first
**1. A distant triple gets a bound star flagged as escaped, and `--remnant` then drops it.** This `in.csv` has a sun, a slow companion, and a tight triple that's leaving, 1,000 away:

    mass,x,y,z,vx,vy,vz
    10,0,0,0,0,0,0
    0.001,0,25,0,-0.6,0,0
    0.1,1000.005,0,0,1,2.2,-0.7
    0.1,999.995,0,0,1,-2.2,-0.7
    0.1,1000.06,0,0,1,0,1.4

    cluster --input in.csv --snapshots 2 --out o --remnant left.csv

- **Right:** star 2 remains. It's on a nearly circular orbit at a speed of 0.6, where escape takes 0.89, so its energy is -0.22. SPEC.md says that a star counts as escaped only when it's unbound, and NOTES.md that a star that's flying away has no part in the cluster's velocity. Without the triple's three lines, star 2 does remain.
- **Seen:** star 2 is flagged in all three snapshots, escapes.csv gives it an energy of +0.88, and the remnant has stars 1, 3, 4 and 5. It exits with 0, with no warning. README.md says that such a triple may never count as escaped, but not that it gets other stars flagged.
- It happens in a whole cluster too. Take snapshot 0 of `--stars 100`, and add a star of mass 0.001 at (0, 25, 0) with velocity (-0.2, 0, 0), whose energy is about -0.02. It remains, but with the same triple added it's flagged, at +0.052. I didn't see this in 168 generated runs.

**2. The half-mass radius is wrong, without warning, if the escape radius is less than the gaps between the stars.** No star has escaped in any of these, so the escape radius shouldn't matter.

| Options, with `--snapshots 0` | Half-mass radius | Right |
|-|-|-|
| `--stars 1000 --escape-radius 0.01`, as one might to count every unbound star | 1.4 | 0.75 |
| that snapshot as `--input`, outermost star first, with `--escape-radius 0.01` | 17.3 | 0.75 |
| `--stars 100 --virial-radius 500`, with the default escape radius | 703 | 357 |

- **Right:** the last column is what the same stars give with a large escape radius. NOTES.md puts the center by the densest star, going by six neighbors. In the first row that's star 426, which would give 0.85.
- **Seen:** the first row's center is just where star 1 is, though that's only the 743rd densest. So the answer goes by the order of the lines. Over snapshots 0 to 4 it reads 1.4, 1.2, 0.86, 0.831 and 0.765, as if the cluster were shrinking, where it really stays between 0.75 and 0.80.

### For the owner to decide
1. **A triple that has left still counts as the cluster's** (README.md says so). In bug 1's whole cluster it adds 0.3 to the remaining mass, and takes the half-mass radius from 0.72 to 1.01. It also goes in the remnant, so the next run's tidal and escape radii count its mass. Should a bound group be judged as one body?
2. **A run from a late snapshot can follow the wrong stars** (README.md says so), and so can its remnant. I ran `--real-units --stars 200 --masses 0.08:10 --orbit-radius 8 --interval 100 --snapshots 5` for seeds 1 to 40, and then gave each last snapshot to `--snapshots 0 --remnant`. In 7, that remnant had no star in common with the run's own. For seed 25, its center was 210 pc away. Should an input's `escaped` column be used, or at least bring a warning?
3. **A remnant's name that's taken is only reported at the end,** with exit 3 (NOTES.md's open questions). In a script that ignores the code, the next leg starts from the old file. Should there be a warning at the start?
4. **A remnant can split a binary** that lies across the escape radius. With its stars at 19.999 and 20.001, one was dropped, and the other kept its orbital speed. That's as the ticket says, and should be rare.
5. **A star that's listed twice spoils the energy** (README.md says so). One repeated line in `--stars 100` took the error at time 10 from 2e-7 to 3e-3, which is too little for the warning. Should a repeated line bring one?

### What I tried, and found no other bug in
- 2,500 random inputs of 1 to 30 stars, with ties, both units, tides, no softening, and scales from 1e-60 to 1e60, each with and without `--remnant`. There was no panic, hang or NaN. Each remnant was exact, a failed run left none, and the other results were the same bytes.
- 168 generated runs of 250 to 800 Myr, with and without a tide, searched for bound stars that were flagged by a separate calculation. A lone star in a tide matched its exact path.
- About 40 remnant paths: links, odd and long names, devices, the results' own names and missing folders. A `..` after a folder that doesn't exist yet gives exit 3, as it does for `--out`.
- Input through a pipe or a link, cut short, or with a byte order mark, CRLF, quotes, or repeated or missing columns. A full or closed standard output.
- 50,000 stars at snapshot 0 (2.6 s), a cold lattice of 8,000, and a bad last line after a million good ones. I didn't evolve a million.
