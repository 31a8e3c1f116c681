#!/usr/bin/env python3
"""Counts the plans that the built program, $PROGRAM, misses. README.md gives the results.

Each site has full racks, and is made around a layout that works. This takes about eight minutes.
"""
import os
import random
import re
import subprocess
import tempfile
from concurrent.futures import ThreadPoolExecutor


def run(text, seed):
    with tempfile.NamedTemporaryFile("w", suffix=".rack") as file:
        file.write(text)
        file.flush()
        command = [os.environ["PROGRAM"], file.name, "--seed", str(seed)]
        result = subprocess.run(command, capture_output=True, text=True)
    assert result.returncode in (0, 1), result.stderr
    return result


def make_site(rng, rack_counts, device_counts, has_crossings, has_feeds=False):
    """Groups are chains or trees of `short` cables. The `long` ones go between any two devices.

    With `has_crossings`, both kinds can go between racks, but only from some slots. With
    `has_feeds`, a few devices have an outside cable that reaches from only some of the racks.
    """
    rack_count, device_count = rng.randint(*rack_counts), rng.randint(*device_counts)
    has_spare_weight, has_pins, is_chain = (rng.random() < 0.5 for _ in range(3))
    homes = list(range(rack_count)) + rng.choices(range(rack_count), k=device_count - rack_count)
    racks, devices, cables = [], [], []
    for rack in range(rack_count):
        top, load, group = 0, 0, []
        for _ in range(homes.count(rack)):
            height = rng.choice([1, 1, 1, 2, 2, 2, 3, 4])
            weight = rng.randint(2, 12 * height)
            fixed = f"in R{rack} at {top + 1}"
            pin = rng.choice([fixed, f"in R{rack}"]) if has_pins and rng.random() < 0.15 else ""
            if rng.random() < 0.15:
                group = []
            if group:
                cables.append((group[-1] if is_chain else rng.choice(group), len(devices), "short"))
            group.append(len(devices))
            devices.append((f"{height}U {weight}kg", pin, fixed))
            top, load = top + height, load + weight
        racks.append(f"rack R{rack} {top}U {2000 if has_spare_weight else load}kg")

    long_count = rng.randint(1, 4) if has_crossings else rng.choice([0, device_count])
    cables += [(*rng.sample(range(device_count), 2), "long") for _ in range(long_count)]
    order = rng.sample(range(device_count), device_count)
    fed = rng.sample(range(device_count), rng.randint(2, 4)) if has_feeds else []
    sides = {i: rng.choice(["left", "right"]) for i in fed}

    def text(short, long, is_fixed, feed=lambda i: 99_000):
        lines = racks + [f"stock short data {short}mm", f"stock long data {long}mm"]
        for i in fed:
            lines += [f"stock feed{i} power {feed(i)}mm", f"outside o{i} {sides[i]} 2m feed{i} 1"]
        for i in order:
            size, pin, fixed = devices[i]
            lines.append(f"device d{i} {size} {fixed if is_fixed else pin}")
            lines += [f"front {kind} p{n}" for n, (a, b, kind) in enumerate(cables) if i in (a, b)]
            lines += [f"front feed{i} in"] if i in fed else []
        lines += [f"connect o{i}:1 d{i}:in slack 0m" for i in fed]
        lines += [f"connect d{a}:p{n} d{b}:p{n} slack 0m" for n, (a, b, _) in enumerate(cables)]
        return "\n".join(lines)

    # The known layout's routes say how short the stock can be.
    routes = re.findall(r"([\d.]+) m +0\.000 m +(\w+)", run(text(99_000, 99_000, True), 1).stdout)

    def longest(kind):
        lengths = [round(1000 * float(meters)) for meters, used in routes if used == kind]
        return max(lengths, default=1)

    short = max(longest("short"), 4000 if has_crossings else rng.choice([1, 2000]))
    long = longest("long") if has_crossings else 99_000

    def feed(i):
        return longest(f"feed{i}")

    assert run(text(short, long, True, feed), 1).returncode == 0
    return text(short, long, False, feed)


def count_misses(title, sites, *shape):
    def is_missed(number):
        return run(make_site(random.Random(number), *shape), 1 + number % 10).returncode

    with ThreadPoolExecutor(2) as pool:
        misses = sum(pool.map(is_missed, range(sites)))
    print(f"{title}: missed {misses} of {sites}", flush=True)
    return misses


small_misses = count_misses("2 or 3 racks, 12 to 30 devices", 1000, (2, 3), (12, 30), False)
count_misses("4 to 6 racks, 40 to 80 devices", 100, (4, 6), (40, 80), False)
count_misses("2 or 3 racks, with cables that barely cross", 300, (2, 3), (12, 30), True)
count_misses("2 or 3 racks, with outside cables", 300, (2, 3), (12, 30), False, True)
count_misses("4 to 6 racks, with outside cables", 100, (4, 6), (40, 80), False, True)
assert small_misses == 0
