#!/usr/bin/env python3
# Matches large and oddly shaped skeletons with themselves, and reads each picture back as XML,
# and each map as CSV.
import csv
import io
import os
import random
import subprocess
import xml.etree.ElementTree as ElementTree

rng = random.Random(1)
shapes = {
    "one joint": [None],
    "a deep chain": [None] + list(range(49_999)),
    "a wide fan": [None] + [0] * 1_999,
    "a full binary tree": [None] + [(joint - 1) // 2 for joint in range(1, 8_191)],
    "a random tree": [None] + [rng.randrange(joint) for joint in range(1, 10_000)],
}

for shape, parents in shapes.items():
    names = [f"<骨&'{joint}\">" for joint in range(len(parents))]
    with open("joints", "w", encoding="utf-8") as file:
        for name, parent in zip(names, parents):
            file.write(f"{name} {'-' if parent is None else names[parent]}\n")

    subprocess.run([os.environ["PROGRAM"], "joints", "joints", "-o", "out.svg"], check=True)
    figures = ElementTree.parse("out.svg").findall("*[@class='figure']")
    assert len(figures) == 2, shape
    for figure in figures:
        dots = figure.findall(".//*[@class='joint']")
        assert [dot[0].text for dot in dots] == names, shape
        places = [(dot.get("cx"), dot.get("cy")) for dot in dots]
        bones = [
            ((bone.get("x1"), bone.get("y1")), (bone.get("x2"), bone.get("y2")))
            for bone in figure.findall(".//*[@class='bone']")
        ]
        given = [(places[parents[joint]], places[joint]) for joint in range(1, len(parents))]
        assert bones == given, shape

    command = [os.environ["PROGRAM"], "joints", "joints", "--map"]
    mapped = subprocess.run(command, check=True, capture_output=True, encoding="utf-8").stdout
    rows = list(csv.reader(io.StringIO(mapped)))[1:]
    assert [row[0] for row in rows] == names, shape
    assert all(row[2] == "uncertain" or row[1:] == [row[0], "best guess"] for row in rows), shape

# Every branch of a wide fan is paired, with a joint in one of three lookalikes.
with open("fan", "w") as fan, open("pairs", "w") as pairs:
    fan.write("root -\n")
    for branch in range(40_001):
        fan.write(f"b{branch} root\n")
        pairs.write(f"b{branch} a3\n")

with open("three", "w") as file:
    file.write("root -\n")
    for name in "abc":
        file.write("*1 root\n*2 *1\n*3 *2\n*4 *1\n*5 *1\n".replace("*", name))

command = [os.environ["PROGRAM"], "fan", "three", "--pairs", "pairs", "--text"]
report = subprocess.run(command, check=True, capture_output=True, text=True).stdout
assert report.count("your pairing, uncertain") == 40_001

# Every joint of a long chain is paired. First the pairings have another prefix than the list's, and
# then the list's names differ in nothing but their prefixes.
for listed, written in [("take3:Ben:j{}", "Anna:j{}"), ("part{}:j", "part{}:j")]:
    names = [listed.format(joint) for joint in range(200_000)]
    with open("chain", "w") as chain, open("pairs", "w") as pairs:
        for joint, name in enumerate(names):
            chain.write(f"{name} {names[joint - 1] if joint else '-'}\n")
            pairs.write(f"{written.format(joint)} {written.format(joint)}\n")

    command = [os.environ["PROGRAM"], "chain", "chain", "--pairs", "pairs", "--map"]
    mapped = subprocess.run(command, check=True, capture_output=True, text=True).stdout
    assert mapped.splitlines()[1:] == [f"{name},{name},your pairing" for name in names], listed

# Every one of many props is paired with the limb that it hangs from, or with the spine or the head.
performer = os.path.join(os.path.dirname(__file__), "..", "examples", "performer.txt")
mounts = ["LeftArm", "RightArm"] * 20_000 + ["Spine2", "Head"] * 500
props = "".join(f"prop{number} {mount}\n" for number, mount in enumerate(mounts))
with open(performer) as bare, open("laden", "w") as laden, open("pairs", "w") as pairs:
    laden.write(bare.read() + props)
    pairs.write(props)

command = [os.environ["PROGRAM"], "laden", performer, "--pairs", "pairs", "--map"]
mapped = subprocess.run(command, check=True, capture_output=True, text=True).stdout
drivers = {row[0]: row[1] for row in csv.reader(io.StringIO(mapped))}
assert all(drivers[name] == name for name in ["Hips", "Spine2", "Head", "LeftHand", "RightHand"])
