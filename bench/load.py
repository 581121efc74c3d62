#!/usr/bin/env python3
"""Times builds of the program in turn: bench/load.py [--only WORD] [--seeds N] PROGRAM...

A cluster is chaotic, so two builds that round differently follow different histories, and one
seed's time says little. Compare the totals, and the time for each step."""
import argparse
import csv
import math
import os
import random
import statistics
import subprocess
import tempfile
import time


def direction(rng, length):
    z, angle = rng.uniform(-1, 1), rng.uniform(0, math.tau)
    across = length * math.sqrt(1 - z * z)
    return [across * math.cos(angle), across * math.sin(angle), length * z]


def write_salpeter_sphere(path, count, seed):
    """A Plummer sphere of mass 1 and virial radius about 1, whose masses span a factor of 50."""
    rng, scale, stars = random.Random(seed), 3 * math.pi / 16, []
    for _ in range(count):
        mass = (1 - rng.random() * (1 - 50**-1.35)) ** (-1 / 1.35)
        radius = ((0.999 * rng.random()) ** (-2 / 3) - 1) ** -0.5
        q = rng.random()
        while 0.1 * rng.random() > q * q * (1 - q * q) ** 3.5:
            q = rng.random()
        speed = q * math.sqrt(2 / math.hypot(radius, 1) / scale)
        stars.append([mass, *direction(rng, radius * scale), *direction(rng, speed)])
    total = sum(star[0] for star in stars)
    mean = [sum(star[0] * star[k] for star in stars) / total for k in range(7)]
    with open(path, "w") as file:
        print("mass,x,y,z,vx,vy,vz", file=file)
        for star in stars:
            print(star[0] / total, *(star[k] - mean[k] for k in range(1, 7)), sep=",", file=file)


def run(program, options):
    """Returns the seconds, the CPU seconds, the steps and the largest energy error."""
    with tempfile.TemporaryDirectory() as out:
        start, before = time.monotonic(), sum(os.times()[2:4])
        command = [program, *options.split(), "--snapshots", "20", "--out", out]
        subprocess.run(command, check=True, stdout=subprocess.DEVNULL)
        seconds, cpu = time.monotonic() - start, sum(os.times()[2:4]) - before
        with open(f"{out}/history.csv") as file:
            history = list(csv.DictReader(file))
    error = max(abs(float(row["energy_error"])) for row in history)
    return seconds, cpu, int(history[-1]["steps"]), error


parser = argparse.ArgumentParser(description=__doc__)
parser.add_argument("--only", default="")
parser.add_argument("--seeds", type=int, default=6)
parser.add_argument("programs", nargs="+")
arguments = parser.parse_args()
seeds = range(1, arguments.seeds + 1)

with tempfile.TemporaryDirectory() as inputs:
    for seed in seeds:
        write_salpeter_sphere(f"{inputs}/{seed}.csv", 300, seed)
    loads = {
        "tiny": ["-n 3 --tidal-radius 3 --interval 0.1"],
        "small 128": [f"-n 128 --seed {seed} --tidal-radius 3 --interval 6" for seed in seeds],
        "small 300": [f"-i {inputs}/{seed}.csv --tidal-radius 4 --interval 5" for seed in seeds],
        "large 1024": ["-n 1024 --tidal-radius 4 --interval 1"],
        "large 4096": ["-n 4096 --tidal-radius 4 --interval 0.1"],
    }
    for name, runs in loads.items():
        for program in arguments.programs if arguments.only in name else []:
            seconds, cpu, steps, errors = zip(*(run(program, options) for options in runs))
            print(
                f"{name:10} {sum(seconds):8.3f} s, {sum(cpu):7.2f} s of CPU, {sum(steps):11,} steps"
                f" of {1e9 * sum(seconds) / sum(steps):5.0f} ns, energy error"
                f" {statistics.median(errors):.1e} (worst {max(errors):.1e})  {program}",
                flush=True,
            )
