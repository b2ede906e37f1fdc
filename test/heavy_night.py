#!/usr/bin/env python3
# Times the built program on results whose review has 780,000 lines. They're spread over as many
# allocations as possible, which would show any step that compares each allocation with the others.
import json, os, subprocess, time

SERIES, MEMBERS = 2600, 100


def share(member):
    # The whole short is assigned, so every seed gives this allocation.
    shorts = {f"M{member}-1": 500}
    assignment = {"member": f"M{member}", "contracts": 500, "shorts": shorts}
    fallback = {"fallback": {"cause": "crashed", "seed": member}} if member % 2 else {}
    return {"assignment": assignment, "allocation": shorts, **fallback}


outcome = {"status": "finalized", "at": "2027-01-07T12:00:00Z", "shares": [*map(share, range(MEMBERS))]}
os.mkdir("results")
with open("results/results.json", "w") as file:
    json.dump({"series": {f"XYZ {number}C": outcome for number in range(SERIES)}}, file)


def allocate(arguments, exit_code=0):
    start = time.monotonic()
    command = [os.environ["PROGRAM"], *arguments.split(), "--results", "results"]
    result = subprocess.run(command, capture_output=True, text=True)
    seconds = time.monotonic() - start
    print(f"{arguments}: {seconds:.1f}s")
    assert result.returncode == exit_code, (arguments, result.returncode, result.stderr)
    assert seconds < 20, arguments  # This leaves room for a slow or busy machine.
    return result.stdout.splitlines()


assert len(allocate("review")) >= 780_000
assert allocate("sign --member M1 --by Ann") == [f"M1: {SERIES} signed off"]
released = MEMBERS // 2 + 1
waiting = SERIES * (MEMBERS - released)
assert allocate("release", exit_code=1)[-1] == f"draws waiting: {waiting}, series held back: 0"
assert len(allocate("notice --release 1")) == 1 + SERIES * released
assert len(allocate("notice --release 1 --member M1")) == 1 + SERIES
assert sum("at RANDOM" in line for line in allocate("review --exceptions")) == waiting
