#!/usr/bin/env python3
"""What `build` does when --out is a real link, pipe or device, or is filled during the build."""
import os
import subprocess
from pathlib import Path

SURVEY = "village,latitude,longitude,q\nA,47,8,x\n"
NOTES = "my notes\n"


def start_build(survey, out):
    command = [os.environ["PROGRAM"], "build", survey, "--out", out]
    return subprocess.Popen(command, stdout=subprocess.DEVNULL, stderr=subprocess.PIPE, text=True)


def outcome(build):
    try:
        _, errors = build.communicate(timeout=20)
    finally:
        build.kill()
    return build.returncode, errors


def refused(message):
    return 1, f"dialectmap: {message}\n"


Path("small.csv").write_text(SURVEY)
Path("notes").write_text(NOTES)
os.symlink("notes", "to_notes")
os.symlink("linked", "to_index")
os.mkfifo("pipe")
os.mkdir("folder")

for out, expected in [
    ("to_notes", refused("to_notes isn't an index, so it wasn't replaced")),
    ("to_index", (0, "")),  # This creates the index, and the next replaces it.
    ("to_index", (0, "")),
    ("/dev/null", (0, "")),
    ("/dev/zero", (0, "")),
    ("pipe", refused("\"pipe\": it's a pipe, a socket or a device that can't be used here")),
    ("folder", refused("\"folder\": it's a folder")),
]:
    assert outcome(start_build("small.csv", out)) == expected, out
assert Path("notes").read_text() == NOTES and Path("linked").read_bytes().startswith(b"DMAP")

# Opening the pipe waits until the build has begun to read its survey from it.
build = start_build("pipe", "late")
with open("pipe", "w", encoding="utf-8") as pipe:
    Path("late").write_text(NOTES)
    pipe.write(SURVEY)
assert outcome(build) == refused("late isn't an index, so it wasn't replaced")
assert Path("late").read_text() == NOTES
