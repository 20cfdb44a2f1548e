#!/usr/bin/env python3
# Runs the example's commands as README.md gives them, and expects the output that it shows. The
# built program, $PROGRAM, takes the place of `stet build`, and a free port that of the config's.
import os
import pathlib
import re
import shutil
import subprocess

PROJECT = pathlib.Path(__file__).resolve().parent.parent
README = (PROJECT / "README.md").read_text()

config = (PROJECT / "example/config.json").read_text()
assert config in README

for folder in "example", "test":
    shutil.copytree(PROJECT / folder, folder)
pathlib.Path("example/config.json").write_text(config.replace(":8470", f":{os.environ['PORT']}"))
os.mkdir("tmp")
os.symlink(os.environ["PROGRAM"], "tmp/main")

# Each block of commands is followed by a block of what they print.
steps = re.findall(r"```sh\n(.*?)```.*?```text\n(.*?)```", README, re.DOTALL)
assert len(steps) == 2, steps
for commands, printed in steps:
    script = commands.replace("stet build\n", "")
    run = subprocess.run(["sh", "-ec", script], stdout=subprocess.PIPE, text=True, timeout=700)
    assert (run.returncode, run.stdout) == (0, printed), run
