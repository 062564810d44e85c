#!/usr/bin/env python3
"""A cell may have any number of forms, so a command's time has to grow no faster than they do."""
import os
import subprocess

from listings import table

FORMS = 150_000


def run(*arguments, stdin=""):
    """Each command takes well under a second."""
    command = [os.environ["PROGRAM"], *arguments]
    done = subprocess.run(command, input=stdin, capture_output=True, encoding="utf-8", timeout=20)
    assert (done.returncode, done.stderr) == (0, ""), done.stderr
    return done.stdout


def cell(letter):
    return "|".join(f"{letter}{number}" for number in range(FORMS))


# A and B have no form in common, and B and C have only their last.
survey = f"""village,latitude,longitude,q
A,47,8,{cell("a")}
B,47,9,{cell("b")}|last
C,47,10,{cell("c")}|last
"""
with open("forms.csv", "w", encoding="utf-8") as file:
    file.write(survey)

run("build", "forms.csv", "-o", "forms")
assert table(run("place", "forms", "-", stdin=run("show", "forms", "C"))) == [
    ["B", "100.0%", "1", "0"],
    ["C", "100.0%", "1", "0"],
    ["A", "0.0%", "0", "1"],
]
assert table(run("boundaries", "forms")) == [
    ["A", "B", "75.8", "100.0%", "1", "0"],
    ["B", "C", "75.8", "0.0%", "0", "1"],
]
assert run("export", "forms") == survey
assert len(table(run("questions", "forms"))[0]) == 2 + 3 * FORMS + 1
assert run("where", "forms", "q").count(": 1 village\n") == 3 * FORMS
assert run("where", "forms", "q", "last") == "last: 2 villages\n  B, C\n"
assert run("draw", "forms").count("<line") == 1
assert run("draw", "forms", "-q", "q").count("<line") == 1

with open("same.csv", "w", encoding="utf-8") as file:
    file.write(run("forms", "forms"))
assert run("where", "forms", "q", "--types", "same.csv") == run("where", "forms", "q")

# One row makes each of A's forms a blend of all of B's.
with open("blend.csv", "w", encoding="utf-8") as file:
    file.write(f"question,form,type\n,{cell('a')},{cell('b')}\nq,last,\n")
blend = ["--types", "blend.csv"]
assert table(run("place", "forms", "-", *blend, stdin=run("show", "forms", "A"))) == [
    ["A", "100.0%", "1", "0"],
    ["B", "100.0%", "1", "0"],
    ["C", "0.0%", "0", "1"],
]
assert table(run("boundaries", "forms", *blend)) == [
    ["B", "C", "75.8", "100.0%", "1", "0"],
    ["A", "B", "75.8", "0.0%", "0", "1"],
]
assert len(table(run("questions", "forms", *blend))[0]) == 2 + 2 * FORMS
gathered = ", ".join(sorted(cell("a").split("|")) + ["b7"])
assert run("where", "forms", "q", "b7", *blend) == f"b7: 2 villages ({gathered})\n  A, B\n"
assert run("draw", "forms", "-q", "q", *blend).count("<line") == 1
