#!/usr/bin/env python3
"""Dissolves three small clusters with the built program, and works their results out again from the
snapshots alone, with plain loops that follow README.md and NOTES.md."""
import csv
import math
import os
import re
import subprocess

COUNT, SNAPSHOTS, TIDAL_RADIUS, SOFTENING = 60, 30, 3, 0.01
ESCAPE_RADIUS = 2 * TIDAL_RADIUS
EVERYONE = range(COUNT)
G = 0.004300917


def without_unit(name, cell):
    """G is 1 in pc and km/s, once each mass is multiplied by it. The program goes another way."""
    bare, *unit = re.split("_(msun_kms2|msun|pc|kms2|kms|myr)$", name)
    return bare, G * float(cell) if unit and "msun" in unit[0] else cell


def read(path):
    with open(f"{path}.csv") as file:
        return [dict(without_unit(*item) for item in row.items()) for row in csv.DictReader(file)]


def vector(row, prefix=""):
    return [float(row[prefix + axis]) for axis in "xyz"]


def expect_near(cell, expected):
    assert abs(float(cell) - expected) < 1e-12 * max(1, abs(expected)), (cell, expected)


class Snapshot:
    def __init__(self, stars):
        self.mass = [float(star["mass"]) for star in stars]
        self.spin = math.sqrt(sum(self.mass) / (3 * TIDAL_RADIUS**3))
        self.place, self.velocity = [vector(s) for s in stars], [vector(s, "v") for s in stars]
        self.unturned = [
            (v[0] - self.spin * p[1], v[1] + self.spin * p[0], v[2])
            for p, v in zip(self.place, self.velocity)
        ]

    def neighbors(self, i, group):
        return sorted((j for j in group if j != i), key=lambda j: self.apart(i, j))[:6]

    def apart(self, i, j):
        return math.dist(self.place[i], self.place[j])

    def mass_of(self, group):
        return sum(self.mass[i] for i in group)

    def mean(self, vectors, group):
        total = self.mass_of(group)
        return [sum(self.mass[i] * vectors[i][k] for i in group) / total for k in range(3)]

    def potential(self, group, others=EVERYONE):
        """For each unit of the group's mass, from the other stars."""
        return -sum(
            self.mass[i] * self.mass[j] / math.hypot(self.apart(i, j), SOFTENING)
            for i in group
            for j in others
            if j not in group
        ) / self.mass_of(group)

    def energies(self):
        tide = [self.spin**2 * (p[2] ** 2 - 3 * p[0] ** 2) / 2 for p in self.place]
        return {
            "kinetic": sum(m * math.hypot(*v) ** 2 / 2 for m, v in zip(self.mass, self.velocity)),
            "mutual": sum(self.mass[i] * self.potential([i]) / 2 for i in EVERYONE),
            "tidal": sum(m * each for m, each in zip(self.mass, tide)),
        }

    def internal_energy(self):
        """The total, with every position and velocity taken from the center of mass."""
        middle, drift = self.mean(self.place, EVERYONE), self.mean(self.velocity, EVERYONE)
        total = self.energies()["mutual"]
        for m, p, v in zip(self.mass, self.place, self.velocity):
            tide = self.spin**2 * ((p[2] - middle[2]) ** 2 - 3 * (p[0] - middle[0]) ** 2)
            total += m * (math.dist(v, drift) ** 2 + tide) / 2
        return total

    def middle(self, group):
        def median(measure):
            upper = -self.lower_median(group, lambda i: -measure(i))
            return (self.lower_median(group, measure) + upper) / 2

        return [median(lambda i: self.place[i][k]) for k in range(3)]

    def density(self, i, group, reach):
        ball = [i]
        for j in self.neighbors(i, group):
            if len(ball) > len(group) / 2 and self.mass_of(ball) >= self.mass_of(group) / 2:
                break
            ball.append(j)
        radius = min(self.apart(i, ball[-1]), reach) if ball[1:] else reach
        return self.mass_of(j for j in ball if self.apart(i, j) <= reach) / radius**3

    def center_and_reach(self, group):
        reach, middle, out = ESCAPE_RADIUS, None, dict.fromkeys(group, 0)
        bound = self.members(group, self.middle(group), math.inf)
        if len(bound) > 1 and self.mass_of(bound) > self.mass_of(set(group) - set(bound)):
            middle = self.middle(bound)
            size = self.half_mass_radius(bound, middle)
            out = {i: math.dist(self.place[i], middle) for i in group}
            reach = 4 * size or min(4 * sorted(out[i] for i in bound)[1], ESCAPE_RADIUS)

        density = {i: self.density(i, group, reach) for i in group}
        for i in group:
            if density[i] * out[i] ** 3 > self.mass_of(group):
                density[i] = self.mass_of(group) / out[i] ** 3

        anchor = middle or self.place[max(group, key=density.get)]
        near = [i for i in group if math.dist(self.place[i], anchor) <= reach]
        weights = {i: self.mass[i] * density[i] ** 2 for i in near}
        total = sum(weights.values())
        center = [sum(w * self.place[i][k] for i, w in weights.items()) / total for k in range(3)]
        return center, reach

    def binaries(self):
        """Each pair's binding energy, semi-major axis and squared eccentricity."""
        found, nearest = {}, [self.neighbors(i, EVERYONE)[0] for i in EVERYONE]
        for i, j in enumerate(nearest):
            mass, speed = self.mass_of([i, j]), math.dist(self.unturned[i], self.unturned[j])
            binding = mass / math.hypot(self.apart(i, j), SOFTENING) - speed**2 / 2
            if i < j and nearest[j] == i and binding > 0:
                ends = zip(self.place[i], self.place[j], self.unturned[i], self.unturned[j])
                outward = sum((q - p) * (v - u) for p, q, u, v in ends)
                momentum_squared = (self.apart(i, j) * speed) ** 2 - outward**2
                axis = mass / (2 * binding)
                energy = self.mass[i] * self.mass[j] / mass * binding
                found[i, j] = (energy, axis, 1 - momentum_squared / (mass * axis))
        return found

    def lower_median(self, group, measure):
        outward = sorted(group, key=measure)
        for k, i in enumerate(outward):
            if self.mass_of(outward[: k + 1]) >= self.mass_of(outward[k + 1 :]):
                return measure(i)

    def half_mass_radius(self, group, center):
        return self.lower_median(group, lambda i: math.dist(self.place[i], center))

    def bodies(self, group, center, size):
        """Each body's stars, and its potential."""
        total = self.mass_of(group)
        out = {i: max(math.dist(self.place[i], center), size) for i in group}
        near = {(min(i, j), max(i, j)) for i in group for j in self.neighbors(i, group)}
        close = [
            (i, j)
            for i, j in sorted(near, key=lambda pair: self.apart(*pair))
            if 3 * total * self.apart(i, j) ** 3 < self.mass_of([i, j]) * min(out[i], out[j]) ** 3
        ]
        body = {i: (i,) for i in group}
        for i, j in close:
            a, b = body[i], body[j]
            if a == b:
                continue
            own = self.mass_of(a + b) / math.dist(self.mean(self.place, a), self.mean(self.place, b))
            others = -(self.potential(a, group) + self.potential(b, group) + own) / 2
            speed = math.dist(self.mean(self.unturned, a), self.mean(self.unturned, b))
            if speed**2 / 2 <= own + max(others - total / min(out[i], out[j]), 0):
                body.update(dict.fromkeys(a + b, a + b))

        deepest = {i: -1.5 * total / out[i] if out[i] else -math.inf for i in group}
        return {one: max(self.potential(one, group), deepest[min(one)]) for one in body.values()}

    def members(self, group, center, reach):
        """The stars that are bound together."""
        inside = {i for i in group if math.dist(self.place[i], center) <= reach}
        depths = self.bodies(group, center, self.half_mass_radius(inside, center))

        def energies(bound, share):
            """`share` turns a body's own kinetic energy into that of two bodies."""
            stars = sum(bound, ())
            drift, total = self.mean(self.unturned, stars), self.mass_of(stars)
            speeds = {body: math.dist(self.mean(self.unturned, body), drift) for body in depths}
            return {
                body: share(self.mass_of(body), total) * speeds[body] ** 2 / 2 + depth
                for body, depth in depths.items()
            }

        def bound_part(bound):
            energy = energies(bound, lambda mass, total: total / max(total - mass, mass))
            own = [energy[body] for body in bound]
            kept = [body for body in bound if energy[body] <= max(0, min(own), max(own) / 2)]
            return bound if kept == bound else bound_part(kept)

        bound = bound_part([body for body in depths if inside & set(body)])
        for _ in range(3):
            energy = energies(bound, lambda mass, total: total / (total + mass))
            bound = bound_part([body for body in depths if energy[body] <= 0] or bound)
        return sum(bound, ())

    def judge(self, center, reach, pairs):
        """Each star's energy in the cluster, and the stars that remain."""
        groups = [[i] for i in EVERYONE]
        for i, j in pairs:
            if self.apart(i, j) < math.dist(self.mean(self.place, [i, j]), center):
                groups[i] = groups[j] = [i, j]
        drift = self.mean(self.unturned, self.members(EVERYONE, center, reach))
        energy = [
            math.dist(self.mean(self.unturned, group), drift) ** 2 / 2 + self.potential(group)
            for group in groups
        ]
        inside = [math.dist(place, center) <= ESCAPE_RADIUS for place in self.place]
        return energy, [i for i in EVERYONE if energy[i] <= 0 or inside[i]]


def check(stars, summary, listed_pairs, events, gone):
    """Returns the internal energy, and brings `gone` up to date."""
    now = Snapshot(stars)
    energies = now.energies()
    for name, value in {**energies, "energy": sum(energies.values())}.items():
        expect_near(summary[name], value)

    center, reach = now.center_and_reach([i for i in EVERYONE if i not in gone] or EVERYONE)
    assert math.dist(center, vector(summary, "center_")) < 1e-12 * max(1, math.hypot(*center))

    pairs = now.binaries()
    listed = [(int(row["first"]) - 1, int(row["second"]) - 1) for row in listed_pairs]
    assert listed == sorted(pairs, key=pairs.get, reverse=True)
    assert int(summary["binaries"]) == len(pairs)
    for row, pair in zip(listed_pairs, listed):
        # A barely bound pair's energy is a small difference of large terms.
        found = float(row["binding_energy"]), float(row["semi_major_axis"])
        assert all(math.isclose(a, b, rel_tol=1e-9) for a, b in zip(found, pairs[pair]))
        assert abs(float(row["eccentricity"]) ** 2 - pairs[pair][2]) < 1e-9

    energy, members = now.judge(center, reach, pairs)
    assert [star["escaped"] for star in stars] == ["0" if i in members else "1" for i in EVERYONE]
    assert int(summary["escaped"]) + len(members) == COUNT
    expect_near(summary["remaining_mass"], now.mass_of(members))

    distance = [math.dist(place, center) for place in now.place]
    for event in events:
        i = int(event["id"]) - 1
        assert event["event"] == ("returned" if i in gone else "escaped")
        gone ^= {i}
        expect_near(event["distance"], distance[i])
        expect_near(event["energy"], energy[i])
    assert gone == set(EVERYONE) - set(members)

    expect_near(summary["half_mass_radius"], now.half_mass_radius(members, center))
    return now.internal_energy()


def run(options):
    return subprocess.check_output([os.environ["PROGRAM"], *options.split()], text=True)


def dissolve(out, source, masses, tide=f"--tidal-radius {TIDAL_RADIUS}", interval=4, unit=""):
    options = f"{source} {tide} --softening {SOFTENING}"
    printed = run(f"{options} --interval {interval} --snapshots {SNAPSHOTS} --out {out}")

    history, pairs, events = (read(f"{out}/{name}") for name in ["history", "binaries", "escapes"])
    assert [float(row["time"]) for row in history] == [interval * n for n in range(SNAPSHOTS + 1)]
    gone, energies, half_gone = set(), [], []
    for number, summary in enumerate(history):
        stars = read(f"{out}/snapshot-{number:05}")
        assert [(int(s["id"]), float(s["mass"])) for s in stars] == list(enumerate(masses, 1))
        rows = ([row for row in each if row["snapshot"] == str(number)] for each in [pairs, events])
        energies.append(check(stars, summary, *rows, gone))
        error = (energies[-1] - energies[0]) / abs(energies[0])
        assert abs(error - float(summary["energy_error"])) < 1e-10 and abs(error) < 1e-4
        if math.fsum(m if i in gone else -m for i, m in enumerate(masses)) >= 0:
            half_gone.append(summary["time"])

    assert pairs and len(gone) > COUNT / 2
    assert printed.endswith(f"Half the mass had escaped by time {half_gone[0]}{unit}.\n")


dissolve("equal", f"--stars {COUNT}", [1 / COUNT] * COUNT)

# The same stars with unequal masses, which don't add up to 1.
masses = [(1 + i % 5) / 128 for i in EVERYONE]
with open("unequal.csv", "w") as file:
    first = read("equal/snapshot-00000")
    writer = csv.DictWriter(file, first[0].keys())
    writer.writeheader()
    writer.writerows({**star, "mass": mass} for star, mass in zip(first, masses))
dissolve("unequal", "--input unequal.csv", masses)

# Drawn masses in real units, on the orbit that gives them the same tidal radius.
real = f"--real-units --stars {COUNT} --masses 0.1:2 --virial-radius 1.25"
run(f"{real} --snapshots 0 --out drawn")
drawn = Snapshot(read("drawn/snapshot-00000"))
orbit = f"--orbit-radius {220 / drawn.spin / 1000}"
dissolve("real", real, drawn.mass, orbit, interval=12, unit=" Myr")
