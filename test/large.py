#!/usr/bin/env python3
# Runs a large batch through the built program, and checks the saved results against the input.
import collections, json, os, random, subprocess

rng = random.Random(1)
scripts = {
    # This writes as it reads, so it would block if the runner didn't do both at once.
    "fifo": """exec awk '$1 == "assigned" { left = $2 }
        $1 == "short" { n = $3 < left ? $3 : left; left -= n; print $2, n }'""",
    "crashes": "exit 1",
    "silent": "cat > /dev/null",
}
os.mkdir("programs")
for member, script in scripts.items():
    with open(f"programs/{member}", "w") as file:
        file.write(f"#!/bin/sh\n{script}\n")
    os.chmod(f"programs/{member}", 0o755)

# One series has 100,000 accounts and about 50 million contracts for each member.
shorts, assigned = {}, {}
for number in range(500):
    for member in scripts:
        key = (f"XYZ {number}C", member)
        accounts = 100_000 if number == 0 else 100
        shorts[key] = {f"{member}-{n}": rng.randrange(1000) for n in range(accounts)}
        assigned[key] = rng.randint(0, sum(shorts[key].values()))

with open("assignments.csv", "w") as file:
    file.write("series,member,contracts,open\n")
    for (series, member), n in assigned.items():
        file.write(f"{series},{member},{n},{sum(shorts[series, member].values())}\n")
with open("shorts.csv", "w") as file:
    file.write("series,member,account,contracts\n")
    for (series, member), accounts in shorts.items():
        file.writelines(f"{series},{member},{account},{n}\n" for account, n in accounts.items())


def allocate(arguments):
    command = [os.environ["PROGRAM"], *arguments.split(), "--results", "results"]
    return subprocess.run(command, check=True, capture_output=True, text=True)


run = allocate("run --assignments assignments.csv --shorts shorts.csv --programs programs")
assert run.stdout == "500 series finalized, 0 held back\n", run.stdout
logged_seeds = collections.Counter(w for w in run.stderr.split() if w.startswith("seed="))

with open("results/results.json") as file:
    results = json.load(file)
for series, outcome in results["series"].items():
    for share in outcome["shares"]:
        key = (series, share["assignment"]["member"])
        contracts = assigned.pop(key)
        assert sum(share["allocation"].values()) == contracts, key
        assert all(0 <= n <= shorts[key][account] for account, n in share["allocation"].items()), key
        assert ("fallback" in share) == (key[1] != "fifo"), key
        if "fallback" in share:
            assert logged_seeds[f"seed={share['fallback']['seed']}"] == 1, key
assert not assigned, "some assignments were dropped"

# Of 1,000 fair seeds, none is in the top tenth of the range only once in 10^45 runs.
assert max(int(word.removeprefix("seed=")) for word in logged_seeds) >= 9 * 10**14

assert allocate("review").stdout.endswith("\n500 series finalized, 0 held back\n")
