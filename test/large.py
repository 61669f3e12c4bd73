#!/usr/bin/env python3
"""Drags things about in a large office on the real disk, checks the list, and acts on it.

An argument sets the number of permits, each of which has ten files.
"""
import csv
import io
import os
import random
import subprocess
import sys
import time

permit_count = int(sys.argv[1]) if len(sys.argv) > 1 else 5000
streets = ["Oak Street", "Elm Road", "North Main Street", "5th Avenue", "Mill Lane"]
rng = random.Random(1)


def make_permit(index):
    year = 2015 + index % 10
    number = f"BP-{year}-{index // 10 + 1:04}"
    address = f"{index // len(streets) + 1} {streets[index % len(streets)]}"
    folder = f"{year}/{number} {address}"
    papers = [f"{number} application.pdf", "receipt.pdf", "Plans/A-1.pdf", "Photos/IMG_0012.jpg"]
    papers += [f"Photos/{address} {side}.jpg" for side in ("front", "back")]
    papers += [f"Inspections/{number} inspection {n}.pdf" for n in range(1, 5)]
    for paper in papers:
        os.makedirs(os.path.dirname(f"office/{folder}/{paper}"), exist_ok=True)
        open(f"office/{folder}/{paper}", "w").close()
    return number, address, folder


def make_deep_folder(top, depth):
    """Returns an open folder whose path is longer than the system allows in one call."""
    folder = os.open(top, os.O_RDONLY)
    for _ in range(depth):
        os.mkdir("old-version", dir_fd=folder)
        below = os.open("old-version", os.O_RDONLY, dir_fd=folder)
        os.close(folder)
        folder = below
    return folder


permits = [make_permit(index) for index in range(permit_count)]
unfiled = [(f"EL-2025-{n:04}", f"{n} New Road") for n in range(1, permit_count // 50 + 1)]
with open("register.csv", "w", newline="") as register:
    csv.writer(register).writerows([("permit", "address")] + [permit[:2] for permit in permits] + unfiled)

expected = set()
(_, _, deep_host), (deep_number, _, deep_home), *chosen = rng.sample(permits, 2 + permit_count // 10)
for (number, _, source), (_, _, host) in zip(chosen[::2], chosen[1::2]):
    part = rng.choice(["", "/Photos", f"/Inspections/{number} inspection 2.pdf"])
    home, name = os.path.split(source + part)
    os.rename(f"office/{home}/{name}", f"office/{host}/Plans/{name}")
    slash = "" if name.endswith(".pdf") else "/"
    expected.add((f"{host}/Plans/{name}{slash}", f"{home}/", "yes"))

# Each permit with no folder has two documents waiting for one.
awaited = {}
for (number, _), (_, _, host) in zip(unfiled, chosen[1::2]):
    for stray in (f"{host}/{number} letter.pdf", f"{host}/{number.lower()} plan.pdf"):
        open(f"office/{stray}", "w").close()
        expected.add((stray, f"{os.path.dirname(host)}/", "no"))
        awaited[stray] = f"{number}/"

bottom = make_deep_folder(f"office/{deep_host}", 500)
for name in ("notes.txt", f"{deep_number}.pdf"):
    os.close(os.open(name, os.O_CREAT, dir_fd=bottom))
expected.add((f"{deep_host}/{'old-version/' * 500}{deep_number}.pdf", f"{deep_home}/", "no"))

start = time.monotonic()
run = subprocess.run([os.environ["PROGRAM"], "--csv", "register.csv", "office"], capture_output=True)
print(f"{permit_count * 10} files in {time.monotonic() - start:.1f} s")
assert (run.returncode, run.stderr) == (1, b""), (run.returncode, run.stderr)

rows = list(csv.DictReader(io.StringIO(run.stdout.decode("utf-8-sig"))))
found = {(row["stray"], row["home"], row["gap"]) for row in rows}
assert found == expected and len(rows) == len(expected), sorted(found ^ expected)[:6]


def run_decided(option):
    command = [os.environ["PROGRAM"], "--decisions", "decisions.csv", option, "register.csv", "office"]
    start = time.monotonic()
    run = subprocess.run(command, capture_output=True)
    print(f"{option} with {len(rows)} decisions in {time.monotonic() - start:.1f} s")
    assert (run.returncode, run.stderr) == (0, b""), (run.returncode, run.stderr)
    return run.stdout.decode("utf-8-sig")


def inodes():
    return sorted(entry.inode() for *_, folder in os.fwalk("office") for entry in os.scandir(folder))


# One whole round: a third are kept, and the rest go home, including the deep one.
for index, row in enumerate(rows):
    row["decision"] = "keep" if index % 3 == 0 and "old-version" not in row["stray"] else "move"
with open("decisions.csv", "w", newline="") as decisions:
    csv.writer(decisions).writerows([rows[0].keys()] + [row.values() for row in rows])

before = inodes()
moved, new_paths, made = [], [], set()
for row in rows:
    if row["decision"] == "move":
        folder = row["home"] + awaited.get(row["stray"], "")
        is_new = row["stray"] in awaited and folder not in made
        if is_new:
            made.add(folder)
        moved.append(f"Moved {row['stray']} to {folder}{' (a new folder)' if is_new else ''}")
        new_paths.append(folder + os.path.basename(row["stray"].rstrip("/")))
kept = sorted(row["stray"] for row in rows if row["decision"] == "keep")
*lines, summary, kept_line = run_decided("--move").splitlines()
assert lines == moved + [""] and summary.startswith("No likely strays")
assert kept_line == f"Kept as decided: {len(kept):,}."
assert made and inodes() == sorted(before + [os.stat(f"office/{folder}").st_ino for folder in made])
assert all(os.path.exists(f"office/{path}") for path in new_paths)
assert sorted(row["stray"] for row in csv.DictReader(io.StringIO(run_decided("--csv")))) == kept
