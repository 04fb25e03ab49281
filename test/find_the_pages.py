#!/usr/bin/env python3
"""Saves pages on a real disk, where the program's limits apply, and looks for them."""
import os
import subprocess

os.mkdir("home")
os.mkdir("disk")
os.symlink("../disk", "home/sheets")
command = [os.environ["PROGRAM"], "--grade", "easy", "--case", "16", "--out", "sheets"]
result = subprocess.run(command, cwd="home", capture_output=True, text=True)
assert (result.returncode, result.stderr) == (0, ""), result
assert result.stdout == "sheets/sofa-easy-16.svg\nsheets/sofa-easy-16-answer.svg\n", result
assert sorted(os.listdir("disk")) == ["sofa-easy-16-answer.svg", "sofa-easy-16.svg"]
