# Reviews

## 2027-01-08, at 371f15f

### Bugs, worst first
**1. A distant triple gets a bound star flagged as escaped, and `--remnant` then drops it.** This `in.csv` has a sun, a slow companion, and a tight triple that's leaving, 1,000 away:

    mass,x,y,z,vx,vy,vz
    10,0,0,0,0,0,0
    0.001,0,25,0,-0.6,0,0
    0.1,1000.005,0,0,1,2.2,-0.7
    0.1,999.995,0,0,1,-2.2,-0.7
    0.1,1000.06,0,0,1,0,1.4

    cluster --input in.csv --snapshots 2 --out o --remnant left.csv

- **Right:** star 2 remains. It's on a nearly circular orbit at a speed of 0.6, where escape takes 0.89, so its energy is -0.22. SPEC.md says that a star counts as escaped only when it's unbound, and NOTES.md that a star that's flying away has no part in the cluster's velocity. Without the triple's three lines, star 2 does remain.
- **Seen:** star 2 is flagged in all three snapshots, escapes.csv gives it an energy of +0.88, and the remnant has stars 1, 3, 4 and 5. It exits with 0, with no warning. README.md says that such a triple may never count as escaped, but not that it gets other stars flagged.
- It happens in a whole cluster too. Take snapshot 0 of `--stars 100`, and add a star of mass 0.001 at (0, 25, 0) with velocity (-0.2, 0, 0), whose energy is about -0.02. It remains, but with the same triple added it's flagged, at +0.052. I didn't see this in 168 generated runs.

**2. The half-mass radius is wrong, without warning, if the escape radius is less than the gaps between the stars.** No star has escaped in any of these, so the escape radius shouldn't matter.

| Options, with `--snapshots 0` | Half-mass radius | Right |
|-|-|-|
| `--stars 1000 --escape-radius 0.01`, as one might to count every unbound star | 1.4 | 0.75 |
| that snapshot as `--input`, outermost star first, with `--escape-radius 0.01` | 17.3 | 0.75 |
| `--stars 100 --virial-radius 500`, with the default escape radius | 703 | 357 |

- **Right:** the last column is what the same stars give with a large escape radius. NOTES.md puts the center by the densest star, going by six neighbors. In the first row that's star 426, which would give 0.85.
- **Seen:** the first row's center is just where star 1 is, though that's only the 743rd densest. So the answer goes by the order of the lines. Over snapshots 0 to 4 it reads 1.4, 1.2, 0.86, 0.831 and 0.765, as if the cluster were shrinking, where it really stays between 0.75 and 0.80.

### For the owner to decide
1. **A triple that has left still counts as the cluster's** (README.md says so). In bug 1's whole cluster it adds 0.3 to the remaining mass, and takes the half-mass radius from 0.72 to 1.01. It also goes in the remnant, so the next run's tidal and escape radii count its mass. Should a bound group be judged as one body?
2. **A run from a late snapshot can follow the wrong stars** (README.md says so), and so can its remnant. I ran `--real-units --stars 200 --masses 0.08:10 --orbit-radius 8 --interval 100 --snapshots 5` for seeds 1 to 40, and then gave each last snapshot to `--snapshots 0 --remnant`. In 7, that remnant had no star in common with the run's own. For seed 25, its center was 210 pc away. Should an input's `escaped` column be used, or at least bring a warning?
3. **A remnant's name that's taken is only reported at the end,** with exit 3 (NOTES.md's open questions). In a script that ignores the code, the next leg starts from the old file. Should there be a warning at the start?
4. **A remnant can split a binary** that lies across the escape radius. With its stars at 19.999 and 20.001, one was dropped, and the other kept its orbital speed. That's as the ticket says, and should be rare.
5. **A star that's listed twice spoils the energy** (README.md says so). One repeated line in `--stars 100` took the error at time 10 from 2e-7 to 3e-3, which is too little for the warning. Should a repeated line bring one?

### What I tried, and found no other bug in
- 2,500 random inputs of 1 to 30 stars, with ties, both units, tides, no softening, and scales from 1e-60 to 1e60, each with and without `--remnant`. There was no panic, hang or NaN. Each remnant was exact, a failed run left none, and the other results were the same bytes.
- 168 generated runs of 250 to 800 Myr, with and without a tide, searched for bound stars that were flagged by a separate calculation. A lone star in a tide matched its exact path.
- About 40 remnant paths: links, odd and long names, devices, the results' own names and missing folders. A `..` after a folder that doesn't exist yet gives exit 3, as it does for `--out`.
- Input through a pipe or a link, cut short, or with a byte order mark, CRLF, quotes, or repeated or missing columns. A full or closed standard output.
- 50,000 stars at snapshot 0 (2.6 s), a cold lattice of 8,000, and a bad last line after a million good ones. I didn't evolve a million.
