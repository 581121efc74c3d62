#!/usr/bin/env python3
"""Dissolves a small cluster with the built program, and works its results out again from the
snapshots alone, with plain loops that follow README.md and NOTES.md."""
import csv
import math
import os
import subprocess

COUNT, SNAPSHOTS, TIDAL_RADIUS, SOFTENING = 60, 30, 3, 0.01
SPIN = math.sqrt(1 / (3 * TIDAL_RADIUS**3))


def read(name):
    with open(f"run/{name}.csv") as file:
        return list(csv.DictReader(file))


def vector(row, prefix=""):
    return [float(row[prefix + axis]) for axis in "xyz"]


def mean(vectors):  # Every star has the same mass.
    return [sum(parts) / len(vectors) for parts in zip(*vectors)]


def check(summary, listed_pairs, noted_escapes):
    stars = read(f"snapshot-{int(summary['snapshot']):05}")
    mass, everyone = 1 / COUNT, range(COUNT)
    assert [(int(s["id"]), float(s["mass"])) for s in stars] == [(i + 1, mass) for i in everyone]

    place, velocity = [vector(s) for s in stars], [vector(s, "v") for s in stars]
    unturned = [(v[0] - SPIN * p[1], v[1] + SPIN * p[0], v[2]) for p, v in zip(place, velocity)]

    def depth(i, j):
        return mass / math.hypot(math.dist(place[i], place[j]), SOFTENING)

    def potential(i, group):
        return -sum(depth(i, j) for j in everyone if j not in group)

    energy = mass * sum(
        math.hypot(*v) ** 2 / 2 + potential(i, [i]) / 2 + SPIN**2 * (p[2] ** 2 - 3 * p[0] ** 2) / 2
        for i, (p, v) in enumerate(zip(place, velocity))
    )
    assert abs(energy - float(summary["energy"])) < 1e-12

    nearest = [
        min((j for j in everyone if j != i), key=lambda j: math.dist(place[i], place[j]))
        for i in everyone
    ]
    partner = {
        i: j
        for i, j in enumerate(nearest)
        if nearest[j] == i and math.dist(unturned[i], unturned[j]) ** 2 / 2 < 2 * depth(i, j)
    }
    assert listed_pairs == {(i + 1, j + 1) for i, j in partner.items() if i < j}

    center = vector(summary, "center_")
    members = [i for i in everyone if stars[i]["escaped"] == "0"]
    drift = mean([unturned[i] for i in members])
    for i in everyone:
        group = [i]
        if i in partner:
            ends = [place[i], place[partner[i]]]
            if math.dist(*ends) < math.dist(mean(ends), center):
                group.append(partner[i])
        kinetic = math.dist(mean([unturned[k] for k in group]), drift) ** 2 / 2
        is_unbound = kinetic + sum(potential(k, group) for k in group) / len(group) > 0
        is_beyond = math.dist(place[i], center) > 2 * TIDAL_RADIUS
        assert (i not in members) == (is_unbound and is_beyond), (summary["snapshot"], i + 1)

    assert noted_escapes == {i + 1 for i in everyone if i not in members}
    assert int(summary["escaped"]) + len(members) == COUNT
    radii = sorted(math.dist(place[i], center) for i in members)
    assert abs(radii[(len(radii) - 1) // 2] - float(summary["half_mass_radius"])) < 1e-12
    return energy


options = f"--stars {COUNT} --tidal-radius {TIDAL_RADIUS} --softening {SOFTENING}"
options += f" --interval 4 --snapshots {SNAPSHOTS} --out run"
subprocess.run([os.environ["PROGRAM"], *options.split()], check=True, stdout=subprocess.DEVNULL)

history, pairs, events = read("history"), read("binaries"), read("escapes")
assert [float(row["time"]) for row in history] == [4 * n for n in range(SNAPSHOTS + 1)]
gone, energies = set(), []
for summary in history:
    for event in events:
        if event["snapshot"] == summary["snapshot"]:
            (gone.add if event["event"] == "escaped" else gone.remove)(int(event["id"]))
    now = [row for row in pairs if row["snapshot"] == summary["snapshot"]]
    energies.append(check(summary, {(int(r["first"]), int(r["second"])) for r in now}, gone))
    error = (energies[-1] - energies[0]) / abs(energies[0])
    assert abs(error - float(summary["energy_error"])) < 1e-10 and abs(error) < 1e-4

assert pairs and len(gone) > COUNT / 2
