#!/usr/bin/env python3
# Runs a large batch through the built program, and checks the saved results against the input.
import collections, json, os, random, shutil, subprocess

rng = random.Random(1)
scripts = {
    # This writes as it reads, so it would block if the runner didn't do both at once.
    "fifo": """exec awk '$1 == "assigned" { left = $2 }
        $1 == "short" { n = $3 < left ? $3 : left; left -= n; print $2, n }'""",
    "crashes": "exit 1",
    "silent": "cat > /dev/null",
}
os.mkdir("programs")
for member, script in scripts.items():
    with open(f"programs/{member}", "w") as file:
        file.write(f"#!/bin/sh\n{script}\n")
    os.chmod(f"programs/{member}", 0o755)

# One series has 100,000 accounts and about 50 million contracts for each member.
shorts, assigned = {}, {}
for number in range(500):
    for member in scripts:
        key = (f"XYZ {number}C", member)
        accounts = 100_000 if number == 0 else 100
        shorts[key] = {f"{member}-{n}": rng.randrange(1000) for n in range(accounts)}
        assigned[key] = rng.randint(0, sum(shorts[key].values()))

with open("assignments.csv", "w") as file:
    file.write("series,member,contracts,open\n")
    for (series, member), n in assigned.items():
        file.write(f"{series},{member},{n},{sum(shorts[series, member].values())}\n")
with open("shorts.csv", "w") as file:
    file.write("series,member,account,contracts\n")
    for (series, member), accounts in shorts.items():
        file.writelines(f"{series},{member},{account},{n}\n" for account, n in accounts.items())


def allocate(arguments, exit_code=0, only=()):
    command = [os.environ["PROGRAM"], *arguments.split(), "--results", "results"]
    command += [word for series in only for word in ["--only", series]]
    result = subprocess.run(command, capture_output=True, text=True)
    assert result.returncode == exit_code, (arguments, result.returncode, result.stderr)
    return result


run_batch = "run --assignments assignments.csv --shorts shorts.csv --programs programs"
run = allocate(run_batch)
assert run.stdout == "500 series finalized, 0 held back\n", run.stdout
logged_seeds = collections.Counter(w for w in run.stderr.split() if w.startswith("seed="))

with open("results/results.json") as file:
    results = json.load(file)
for series, outcome in results["series"].items():
    for share in outcome["shares"]:
        key = (series, share["assignment"]["member"])
        contracts = assigned.pop(key)
        assert sum(share["allocation"].values()) == contracts, key
        assert all(0 <= n <= shorts[key][account] for account, n in share["allocation"].items()), key
        assert ("fallback" in share) == (key[1] != "fifo"), key
        if "fallback" in share:
            assert logged_seeds[f"seed={share['fallback']['seed']}"] == 1, key
assert not assigned, "some assignments were dropped"

# Of 1,000 fair seeds, none is in the top tenth of the range only once in 10^45 runs.
assert max(int(word.removeprefix("seed=")) for word in logged_seeds) >= 9 * 10**14

assert allocate("review").stdout.endswith("\n500 series finalized, 0 held back\n")

# Every allocation reaches its member's notice, the program's at once and the draws once they're signed.
first = allocate("release", exit_code=1).stdout
assert first == "release 1\n  fifo: 500 series\ndraws waiting: 1000, series held back: 0\n", first
for member in ["crashes", "silent"]:
    assert allocate(f"sign --member {member} --by Ann").stdout == f"{member}: 500 signed off\n"
assert allocate("review --exceptions").stdout == "500 series finalized, 0 held back\n"
assert allocate("release").stdout.startswith("release 2\n  crashes: 500 series\n  silent: 500")

for number in [1, 2]:
    rows = sorted(
        (share["assignment"]["member"], series, account, n, share.get("fallback", {}).get("seed", ""))
        for series, outcome in results["series"].items()
        for share in outcome["shares"]
        for account, n in share["allocation"].items()
        if n > 0 and ("fallback" in share) == (number == 2)
    )
    expected = "release,series,member,account,contracts,seed\n" + "".join(
        f"{number},{series},{member},{account},{n},{seed}\n" for member, series, account, n, seed in rows
    )
    assert allocate(f"notice --release {number}").stdout == expected, number

# The batch comes out the same, apart from its draws, if one series goes first and the rest are named.
shutil.rmtree("results")
names = list(results["series"])
urgent = allocate(run_batch, exit_code=1, only=names[-1:])
assert urgent.stdout == "1 series finalized, 499 held back\n", urgent.stdout
assert allocate(run_batch, only=reversed(names)).stdout == run.stdout

with open("results/results.json") as file:
    named = json.load(file)
assert list(named["series"]) == names
for series in names:
    for full, share in zip(results["series"][series]["shares"], named["series"][series]["shares"], strict=True):
        if "fallback" in full:
            assert share["assignment"] == full["assignment"], series
            assert share["fallback"]["cause"] == full["fallback"]["cause"], series
        else:
            assert share == full, series
