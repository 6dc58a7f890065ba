#!/usr/bin/env python3
# Checks that replays, from the smallest to the largest, are XML whose animations a browser accepts.
# A browser silently ignores an animation that breaks one of these rules.
import os
import subprocess
import xml.etree.ElementTree as xml

LARGEST = "--plan ppppcccc/////_^/_^/_^/_^ --closing 96"
COMMANDS = [
    "play --plan pc/_^ --closing 1",
    "play --plan pc/_^ --closing 1 abe-up",
    "match --seed 21",
    f"match {LARGEST} --seed 3 --pink intern --cyan intern",
    f"match {LARGEST} --seed 3 --positions 200000",
    f"play {LARGEST} --overtime --positions 200000" + " abe-down wes-down abe-off wes-off" * 96,
]

for command in COMMANDS:
    subprocess.run([os.environ["PROGRAM"], *command.split()], check=True, stdout=subprocess.DEVNULL)
    elements = list(xml.parse("replay.svg").iter())
    ids = [element.get("id") for element in elements if element.get("id")]
    assert len(ids) == len(set(ids)), command

    for element in elements:
        for name, value in element.items():
            if name == "href" or value.startswith("url("):
                assert value.split("#")[1].rstrip(")") in ids, (command, value)

        if element.get("keyTimes"):
            times = [float(time) for time in element.get("keyTimes").split(";")]
            assert len(times) == len(element.get("values").split(";")), command
            assert times == sorted(times) and times[0] == 0 and times[-1] <= 1, command
            assert times[-1] == 1 or element.get("calcMode") == "discrete", command
