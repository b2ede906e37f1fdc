#!/usr/bin/env python3
# Stalls the built program while it runs right programs, and checks that each keeps its answer.
import json, os, random, signal, subprocess, tempfile, time
from concurrent.futures import ThreadPoolExecutor


class Run:
    """A run in a folder of its own, with a series for each (member, script, number of accounts).

    Each account is short 2, and the right answer gives it 1. The member CRASH fills the log.
    """

    def __init__(self, members, options):
        self.members = members
        self.folder = tempfile.mkdtemp(dir=".")
        os.mkdir(f"{self.folder}/programs")
        assignments, shorts = "series,member,contracts\n", "series,member,account,contracts\n"
        for series, (member, script, size) in enumerate(members):
            assignments += f"S{series},{member},{size}\n"
            shorts += "".join(f"S{series},{member},{account},2\n" for account in accounts(size))
            self.write(f"programs/{member}", f"#!/bin/bash\n: > started-{member}\n{script}\n")
            os.chmod(f"{self.folder}/programs/{member}", 0o755)
        self.write("a.csv", assignments)
        self.write("s.csv", shorts)
        self.options = options

    def write(self, name, text):
        with open(f"{self.folder}/{name}", "w") as file:
            file.write(text)

    def start(self):
        files = "--assignments a.csv --shorts s.csv --programs programs --results results"
        self.process = subprocess.Popen(
            [os.environ["PROGRAM"], "run", *files.split(), *self.options.split()],
            cwd=self.folder, stdout=subprocess.PIPE, stderr=subprocess.PIPE, text=True,
            process_group=0,
        )

    def wait_for_members(self):
        for member, _, _ in self.members:
            while not os.path.exists(f"{self.folder}/started-{member}"):
                assert self.process.poll() is None, f"{member} wasn't started"
                time.sleep(0.01)

    def suspend(self, seconds):
        self.process.send_signal(signal.SIGSTOP)
        time.sleep(seconds)
        self.process.send_signal(signal.SIGCONT)

    # A run that hangs may have a stopped child, which would outlive it.
    def kill(self):
        if self.process.poll() is None:
            with open(f"/proc/{self.process.pid}/task/{self.process.pid}/children") as file:
                for child in file.read().split():
                    os.kill(int(child), signal.SIGKILL)
            self.process.kill()

    def check(self):
        summary, log = self.process.communicate(timeout=60)
        assert summary == f"{len(self.members)} series finalized, 0 held back\n", summary
        assert self.process.returncode == 0, self.process.returncode
        assert log == "" or CRASHES[0] in self.members, log
        with open(f"{self.folder}/results/results.json") as file:
            outcomes = json.load(file)["series"].values()
        for (member, _, size), outcome in zip(self.members, outcomes, strict=True):
            [share] = outcome["shares"]
            if member != "CRASH":
                assert f'member="{member}"' not in log, member
                assert "fallback" not in share, f"{member}: {share['fallback']['cause']}"
                assert share["allocation"] == dict.fromkeys(accounts(size), 1), member


def accounts(size):
    return [f"account{n:05}" for n in range(1, size + 1)]


ANSWER = """awk '$1 == "short" { print $2, 1 }'"""
BIG = ("BIG", f'exec > >(tee answers); a=$({ANSWER}); sleep 1; echo "$a"', 6000)
# This has more input than a pipe holds, so it has to wait while the runner is stalled.
LATE_READER = ("LATE_READER", f'sleep 1; a=$({ANSWER}); echo "$a"', 20_000)
QUICK = ("QUICK", "echo account00001 1", 1)
CRASHES = [("CRASH", "printf %0500d 0 >&2; exit 1", 1)] * 200


# Ways for a right program to read its input and print its answer. {pause} is its thinking time.
SHAPES = [
    "{pause}; {answer}",
    "exec > >(tee /dev/stderr); a=$({answer}); {pause}; echo \"$a\"",
    "exec > >(tac); {answer}; {pause}",
    "a=$({answer}); {pause}; setsid cat <<< \"$a\" &",
    "{pause}; {answer} <&0 &",
    "sleep 600 & exec > >(cat); {pause}; {answer}",
]


def draw_members(rng):
    def member(number, shape):
        script = shape.format(answer=ANSWER, pause=f"sleep {rng.uniform(0.5, 1.5):.2f}")
        return (f"M{number}", script, rng.randint(1, 40_000))

    return [member(number, shape) for number, shape in enumerate(SHAPES)]


def suspend_once(run):
    run.wait_for_members()
    time.sleep(0.3)
    run.suspend(3)


def suspend_past_limit(run):
    run.wait_for_members()
    run.suspend(5)


# A pager may do this.
def leave_log_unread(run):
    time.sleep(6)


# The runner spends nearly all of six seconds in stalls of this length.
def suspend_often(seconds, gap=0.001):
    def hold_up(run):
        run.wait_for_members()
        for _ in range(round(6 / seconds)):
            run.suspend(seconds)
            time.sleep(gap)

    hold_up.__name__ = f"suspend_often({seconds})"
    return hold_up


def stop_group_often(run):
    for _ in range(1000):
        for kind in [signal.SIGSTOP, signal.SIGCONT]:
            os.killpg(run.process.pid, kind)
            time.sleep(0.002)


# Job control signals the whole group, at any moment and whatever the runner is doing.
def suspend_job(seed):
    def hold_up(run):
        rng, end = random.Random(seed), time.monotonic() + 4
        while time.monotonic() < end:
            for kind in [rng.choice([signal.SIGSTOP, signal.SIGSTOP, signal.SIGTSTP]), signal.SIGCONT]:
                os.killpg(run.process.pid, kind)
                time.sleep(rng.uniform(0, 0.003))

    hold_up.__name__ = f"suspend_job({seed})"
    return hold_up


def read_log_slowly(run):
    for _ in range(40):
        time.sleep(0.15)
        os.read(run.process.stderr.fileno(), 4096)


def stall(case):
    run, hold_up = case
    run.start()
    try:
        hold_up(run)
        run.check()
    except (AssertionError, subprocess.TimeoutExpired) as e:
        return f"{hold_up.__name__}: {e}"
    finally:
        run.kill()


cases = [
    (Run([BIG], ""), suspend_once),
    (Run([BIG] + CRASHES, ""), leave_log_unread),
    (Run([LATE_READER], "--timeout 4s"), suspend_past_limit),
    (Run([LATE_READER] + CRASHES, "--timeout 3s --jobs 16"), leave_log_unread),
    (Run([QUICK] * 3000, "--timeout 2s"), stop_group_often),
]

rng = random.Random(1)
often = [suspend_often(seconds) for seconds in [0.06, 0.19, 1.5, 6]]
for hold_up in [suspend_once, leave_log_unread, read_log_slowly, *often]:
    cases.append((Run(draw_members(rng) + CRASHES, "--timeout 4s --jobs 8"), hold_up))

for seed in range(2):
    members = draw_members(rng) + [QUICK] * 800
    cases.append((Run(members, f"--jobs {rng.randint(7, 50)}"), suspend_job(seed)))

# A helper has 7 MB to pass on, and the runner can only read a few times between stalls.
huge = ("HUGE", f'a=$({ANSWER}); cat <<< "$a" &', 450_000)
cases.append((Run([huge], ""), suspend_often(0.025, gap=0.00005)))

with ThreadPoolExecutor(3) as pool:
    failures = [failure for failure in pool.map(stall, cases) if failure]
assert not failures, "\n".join(failures)

# However it was stopped before, a run saves and ends on SIGTERM.
run = Run([("SLOW", "exec sleep 600", 1)] + [QUICK] * 3000, "--timeout 600s")
run.start()
try:
    suspend_job(2)(run)
    run.process.terminate()
    summary, _ = run.process.communicate(timeout=20)
finally:
    run.kill()
assert run.process.returncode == -signal.SIGTERM and summary.endswith(" held back\n"), summary
