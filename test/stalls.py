#!/usr/bin/env python3
# Stalls the built program while it runs right programs, and checks that each keeps its answer.
import json, os, signal, subprocess, tempfile, time
from concurrent.futures import ThreadPoolExecutor


class Run:
    """A run in a folder of its own, with a series for each (member, script, number of accounts).

    Each account is short 2, and the right answer gives it 1. Members named CRASH... fill the log.
    """

    def __init__(self, members, options):
        self.members = members
        self.folder = tempfile.mkdtemp(dir=".")
        os.mkdir(f"{self.folder}/programs")
        assignments, shorts = "series,member,contracts\n", "series,member,account,contracts\n"
        for series, (member, script, size) in enumerate(members):
            assignments += f"S{series},{member},{size}\n"
            shorts += "".join(f"S{series},{member},{account},2\n" for account in accounts(size))
            self.write(f"programs/{member}", f"#!/bin/bash\n{script}\n")
            os.chmod(f"{self.folder}/programs/{member}", 0o755)
        self.write("a.csv", assignments)
        self.write("s.csv", shorts)
        self.options = options

    def write(self, name, text):
        with open(f"{self.folder}/{name}", "w") as file:
            file.write(text)

    def start(self):
        files = "--assignments a.csv --shorts s.csv --programs programs --results results"
        self.process = subprocess.Popen(
            [os.environ["PROGRAM"], "run", *files.split(), *self.options.split()],
            cwd=self.folder, stdout=subprocess.PIPE, stderr=subprocess.PIPE, text=True,
            process_group=0,
        )

    def wait_for_file(self, name):
        while not os.path.exists(f"{self.folder}/{name}") and self.process.poll() is None:
            time.sleep(0.01)

    def suspend(self, seconds):
        self.process.send_signal(signal.SIGSTOP)
        time.sleep(seconds)
        self.process.send_signal(signal.SIGCONT)

    def check(self):
        summary, _ = self.process.communicate(timeout=60)
        assert summary == f"{len(self.members)} series finalized, 0 held back\n", summary
        with open(f"{self.folder}/results/results.json") as file:
            outcomes = json.load(file)["series"].values()
        for (member, _, size), outcome in zip(self.members, outcomes, strict=True):
            [share] = outcome["shares"]
            if not member.startswith("CRASH"):
                assert "fallback" not in share, f"{member}: {share['fallback']['cause']}"
                assert share["allocation"] == dict.fromkeys(accounts(size), 1), member


def accounts(size):
    return [f"account{n:05}" for n in range(1, size + 1)]


ANSWER = """awk '$1 == "short" { print $2, 1 }'"""
BIG = ("BIG", f'exec > >(tee answers); a=$({ANSWER}); : > started; sleep 1; echo "$a"', 6000)
CRASHES = [("CRASH", "printf %0500d 0 >&2; exit 1", 1)] * 200


def suspend_once(run):
    run.wait_for_file("started")
    time.sleep(0.5)
    run.suspend(3)


def leave_log_unread(run):
    time.sleep(5)


def stall(case):
    run, hold_up = case
    run.start()
    try:
        hold_up(run)
        run.check()
    except (AssertionError, subprocess.TimeoutExpired) as e:
        return f"{hold_up.__name__}: {e}"
    finally:
        run.process.kill()


cases = [
    (Run([BIG], ""), suspend_once),
    (Run([BIG] + CRASHES, ""), leave_log_unread),
]

with ThreadPoolExecutor(len(cases)) as pool:
    failures = [failure for failure in pool.map(stall, cases) if failure]
assert not failures, "\n".join(failures)
