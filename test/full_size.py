#!/usr/bin/env python3
"""Runs each command of the built program on an atlas of the spec's size, and checks the answers
against plain counting in the survey."""
import os
import random
import subprocess
import time
from itertools import groupby
from xml.etree import ElementTree

from listings import table, words_by_line

VILLAGES, QUESTIONS = 900, 4000
rng = random.Random(1)
names = [f"v{row}" for row in range(VILLAGES)]
sites = [(rng.uniform(46, 47.7), rng.uniform(7, 10)) for _ in names]


def make_column():
    """Each form has a region. Some villages have two forms, a stray form or none."""
    centers = rng.sample(sites, rng.randint(2, 6))
    forms = [f"Förm{number}" for number in range(len(centers))]
    column = []
    for north, east in sites:
        _, form = min(((north - y) ** 2 + (east - x) ** 2, f) for (y, x), f in zip(centers, forms))
        luck = rng.random()
        if luck < 0.05:
            form = ""
        elif luck < 0.10:
            form += "|" + rng.choice(forms)
        elif luck < 0.12:
            form = rng.choice(forms)
        column.append(form)
    return column


def run(*arguments, stdin="", warnings=()):
    start = time.monotonic()
    done = subprocess.run(
        [os.environ["PROGRAM"], *arguments], input=stdin, capture_output=True, encoding="utf-8"
    )
    expected = "".join(f"dialectmap: warning: {warning}\n" for warning in warnings)
    assert (done.returncode, done.stderr) == (0, expected), done.stderr
    print(f"{arguments[0]}: {time.monotonic() - start:.3f} s")
    return done.stdout


def count_runs(order):
    return sum(len(list(groupby(column[row] for row in order))) for column in columns)


def tally(first, second):
    """Returns the agreements and the disagreements."""
    verdicts = [
        a == b or bool(set(a.split("|")) & set(b.split("|")))
        for a, b in zip(first, second)
        if a and b
    ]
    return verdicts.count(True), verdicts.count(False)


def share_unlike(line):
    differ, agree = map(int, line[-2:])
    return differ / (differ + agree)


def write_survey():
    survey = "village,latitude,longitude," + ",".join(f"q{q}" for q in range(QUESTIONS)) + "\n"
    for name, (north, east) in zip(names, sites):
        survey += f"{name},{north:.4f},{east:.4f},{','.join(cells[name])}\n"
    with open("survey.csv", "w", encoding="utf-8") as file:
        file.write(survey)
    return survey


def well_founded(lines, noun):
    """Returns the lines of a whole ranking that the default keeps, and its warning."""
    counts = [int(line[-1]) + int(line[-2]) for line in lines]
    least = (max(counts) + 1) // 2
    kept = [line for line, count in zip(lines, counts) if count >= least]
    left_out = f"left out {len(lines) - len(kept):,} {noun}"
    return kept, f"{left_out} with fewer than {least:,} questions to compare (see --min-compared)"


columns = [make_column() for _ in range(QUESTIONS)]
cells = dict(zip(names, zip(*columns)))
survey = write_survey()

stages = words_by_line(run("build", "survey.csv", "-o", "atlas"))[:3]
before, linked, after = (int(line[-1].replace(",", "")) for line in stages)
chain = [int(name[1:]) for _, name in words_by_line(run("chain", "atlas"))]
assert sorted(chain) == list(range(VILLAGES))
assert before == count_runs(range(VILLAGES)) and after == count_runs(chain)
assert after < linked < before / 2
assert sum(int(line[1]) for line in table(run("questions", "atlas"))) == after
assert run("export", "atlas") == survey

listed = run("where", "atlas", "q7", "Förm1").replace(",", "").split()[3:]
assert listed == [names[row] for row in chain if "Förm1" in columns[7][row].split("|")]

visitor = run("show", "atlas", "v7")
assert visitor.splitlines()[1:] == [f"q{q},{cell}" for q, cell in enumerate(cells["v7"])]
tallies = [(name, *tally(cells["v7"], cells[name])) for name in names]
tallies.sort(key=lambda each: (each[2] / (each[1] + each[2]), -each[1]))
homes = table(run("place", "atlas", "-", "--top", str(VILLAGES), stdin=visitor))
assert [(name, int(agree), int(differ)) for name, _, agree, differ in homes] == tallies

boundaries = table(run("boundaries", "atlas", "--top", "100000"))
assert 2 * VILLAGES < len(boundaries) < 3 * VILLAGES
for a, b, _, _, differ, agree in boundaries:
    assert (int(agree), int(differ)) == tally(cells[a], cells[b])
shares = [share_unlike(line) for line in boundaries]
assert shares == sorted(shares, reverse=True)

for options in [[], ["--question", "q7"]]:
    drawn = ElementTree.fromstring(run("draw", "atlas", *options))
    assert len(drawn.findall(".//{*}polygon")) == VILLAGES and drawn.findall(".//{*}line")

# What `forms` prints changes nothing. Then two forms are merged, one is a blend and one is dropped.
with open("same.csv", "w", encoding="utf-8") as file:
    file.write(run("forms", "atlas"))
queries = [["boundaries", "--top", "100000"], ["place", "-", "--top", "100000"], ["draw"]]
queries.append(["draw", "-q", "q7"])
for command, *options in [*queries, ["questions"], ["where", "q7"]]:
    expected = run(command, "atlas", *options, stdin=visitor)
    assert run(command, "atlas", *options, "--types", "same.csv", stdin=visitor) == expected


def by_hand(text):
    return text.replace("Förm1", "Förm0").replace("Förm2", "Förm0|Förm3").replace("Förm4", "")


with open("types.csv", "w", encoding="utf-8") as file:
    file.write("question,form,type\n,Förm4,\n")
    file.writelines(f"q{q},Förm1,Förm0\nq{q},Förm2,Förm0|Förm3\n" for q in range(QUESTIONS))
with open("edited.csv", "w", encoding="utf-8") as file:
    file.write(by_hand(survey))
run("build", "edited.csv", "-o", "edited")
for command, *options in queries:
    expected = run(command, "edited", *options, stdin=by_hand(visitor))
    assert run(command, "atlas", *options, "--types", "types.csv", stdin=visitor) == expected

listed = run("where", "atlas", "q7", "Förm0", "--types", "types.csv").split("\n", 1)[1]
assert listed.replace(",", "").split() == [
    names[row] for row in chain if "Förm0" in by_hand(columns[7][row])
]

# Now one village in twenty has answered 2% of the questions, and one has its coordinates swapped.
for name in names[::20]:
    cells[name] = [cell if rng.random() < 0.02 else "" for cell in cells[name]]
sites[3] = sites[3][::-1]
write_survey()
run("build", "survey.csv", "-o", "odd")
every = ["--top", "100000"]

homes = table(run("place", "odd", "-", *every, "--min-compared", "1", stdin=visitor))
kept, left_out = well_founded(homes, "villages")
assert table(run("place", "odd", "-", *every, stdin=visitor, warnings=[left_out])) == kept
assert {line[0] for line in kept} == set(names) - set(names[::20])

stray = "1 village has no neighbor: v3"
boundaries = table(run("boundaries", "odd", *every, "--min-compared", "1", warnings=[stray]))
assert len(boundaries) > 2 * VILLAGES and max(float(line[2]) for line in boundaries) < 25
kept, left_out = well_founded(boundaries, "pairs of neighbors")
assert table(run("boundaries", "odd", *every, warnings=[stray, left_out])) == kept
drawn = ElementTree.fromstring(run("draw", "odd", warnings=[stray, left_out]))
assert len(drawn.findall(".//{*}polygon")) == VILLAGES
assert len(drawn.findall(".//{*}line")) == sum(line[4] != "0" for line in kept)

# One village's list has its pairs from the whole one. v0 and v20 were barely surveyed.
for name in ["v0", "v7", "v20", "v451", "v899"]:
    own = [[name, b if a == name else a, *rest] for a, b, *rest in boundaries if name in (a, b)]
    own.sort(key=lambda line: (-share_unlike(line), -int(line[4]), names.index(line[1])))
    chosen = ["boundaries", "odd", *every, "--village", name]
    assert table(run(*chosen, "--min-compared", "1")) == own
    kept, left_out = well_founded(own, "pairs of neighbors")
    warnings = [left_out.replace("out 1 pairs", "out 1 pair")] if kept != own else []
    assert table(run(*chosen, warnings=warnings)) == kept
assert run("boundaries", "odd", "--village", "v3") == "v3 has no neighbor.\n"

# Now two villages are mistyped as 0,0, where they're each other's neighbors.
sites[5] = sites[6] = (0, 0)
write_survey()
run("build", "survey.csv", "-o", "split")
split = "the map falls into 2 separate groups (see --reach)"
run("boundaries", "split", "--min-compared", "1", warnings=[split, stray])
run("draw", "split", "-q", "q7", warnings=[split, stray])
assert table(run("boundaries", "split", "--village", "v5", warnings=[split]))[0][:2] == ["v5", "v6"]
assert run("boundaries", "split", "--village", "v3", warnings=[split]) == "v3 has no neighbor.\n"
