#!/usr/bin/env python3
# Runs the commands that README.md shows, in order, and compares what they print with what it shows.
import os, pathlib, re, shutil, subprocess, textwrap

project = pathlib.Path(__file__).resolve().parent.parent
shutil.copytree(project / "example", "example")
os.mkdir("tmp")
os.symlink(os.environ["PROGRAM"], "tmp/main")


# A draw differs from run to run, in its seed and in the last column of its table.
def without_draws(text):
    return re.sub(r"(?<=seed )\d+|(?<=\d) +\d+$", "", text, flags=re.MULTILINE).strip()


# An example is a `$` line with its continuations, and the indented or blank lines that follow.
readme = (project / "README.md").read_text(encoding="utf-8")
examples = re.findall(r"^    \$ ((?:.*\\\n)*.*)\n((?:    [^$].*\n|\n)*)", readme, re.MULTILINE)
assert len(examples) == readme.count("\n    $ ") > 0

for command, shown in examples:
    if command != "stet build":
        result = subprocess.run(command, shell=True, capture_output=True, encoding="utf-8")
        assert result.returncode < 2 and result.stderr == "", result
        assert without_draws(result.stdout) == without_draws(textwrap.dedent(shown)), result
