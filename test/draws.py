#!/usr/bin/env python3
# Checks the built program's draws against a second version that shares no code with it. Recorded
# seeds have to give their allocations for good, so if the two differ, mend the program.
import json, os, random, subprocess

WORD = 2**64


def numbers(seed):
    """xoshiro256**, seeded by SplitMix64."""
    state = []
    for _ in range(4):
        seed = (seed + 0x9E3779B97F4A7C15) % WORD
        z = (seed ^ seed >> 30) * 0xBF58476D1CE4E5B9 % WORD
        z = (z ^ z >> 27) * 0x94D049BB133111EB % WORD
        state.append(z ^ z >> 31)

    def rotate(x, bits):
        return (x << bits | x >> 64 - bits) % WORD

    a, b, c, d = state
    while True:
        yield rotate(b * 5 % WORD, 7) * 9 % WORD
        a, b, c, d = a ^ b ^ d, a ^ b ^ c, a ^ c ^ (b << 17) % WORD, rotate(b ^ d, 45)


def below(stream, n):
    """Lemire's method for a fair number below n."""
    return next(x * n // WORD for x in stream if x * n % WORD >= WORD % n)


def draw(shorts, winners, seed):
    stream, tickets, allocation = numbers(seed), sum(shorts.values()), {}
    for account in sorted(shorts, key=str.encode):
        held, hits = shorts[account], 0
        for drawn in range(min(held, winners)):
            hits += below(stream, tickets - drawn) < max(held, winners) - hits
        allocation[account] = hits
        winners -= hits
        tickets -= held
    return allocation


os.mkdir("programs")
with open("programs/M", "w") as file:
    file.write("#!/bin/sh\nexit 1\n")
os.chmod("programs/M", 0o755)

# Few characters, so that names often differ only in case, punctuation or length.
rng = random.Random(1)
batch = {}
for number in range(200):
    names = ["".join(rng.choices("AaZz0129-_.Ééｚ𝐀", k=rng.randint(1, 4))) for _ in range(30)]
    shorts = {name: rng.randrange(rng.choice([2, 100, 10 ** (number % 18)])) for name in names}
    batch[f"S{number}"] = (shorts, rng.randint(0, min(sum(shorts.values()), 500)))

with open("assignments.csv", "w") as file:
    file.write("series,member,contracts\n")
    file.writelines(f"{series},M,{assigned}\n" for series, (_, assigned) in batch.items())
with open("shorts.csv", "w", encoding="utf-8") as file:
    file.write("series,member,account,contracts\n")
    for series, (shorts, _) in batch.items():
        file.writelines(f"{series},M,{account},{n}\n" for account, n in shorts.items())

arguments = "run --assignments assignments.csv --shorts shorts.csv --programs programs --results out"
subprocess.run([os.environ["PROGRAM"], *arguments.split()], check=True, capture_output=True)

with open("out/results.json", encoding="utf-8") as file:
    results = json.load(file)["series"]
for series, (shorts, assigned) in batch.items():
    [share] = results[series]["shares"]
    assert share["allocation"] == draw(shorts, assigned, share["fallback"]["seed"]), share
