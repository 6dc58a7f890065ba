#!/usr/bin/env python3
# Plays the built program through real pipes, answering each prompt only once it has been shown.
import os
import signal
import subprocess

LARGEST = "--plan ppppcccc/////_^/_^/_^/_^ --closing 96"
signal.alarm(120)  # Output that's held back would leave both sides waiting.
signal.signal(signal.SIGINT, signal.default_int_handler)  # The program mustn't inherit "ignore".


def start(command):
    words = [os.environ["PROGRAM"], *command.split()]
    return subprocess.Popen(words, stdin=subprocess.PIPE, stdout=subprocess.PIPE, text=True)


def read_choices(game):
    line = next(line for line in game.stdout if " to move: " in line)
    return line.split(": ")[1].split(" (")[0].split()


def send(game, line):
    print(line, file=game.stdin, flush=True)


def saved_moves(name):
    with open(name) as file:
        return file.read().splitlines()[2:]


# The longest game in the largest building, with a hint and an undo at every turn. Abe and Wes only
# hop on and off below the desks, so it lasts until closing time.
options = f"{LARGEST} --positions 20000"
moves = ["abe-down", "wes-down", "abe-off", "wes-off"] * 24
game = start(f"versus {options} --cyan person --save longest")
for turn, move in enumerate(moves):
    choices = read_choices(game)
    assert saved_moves("longest") == moves[:turn]
    if turn > 0:
        send(game, "undo")
        read_choices(game)
        send(game, moves[turn - 1])
        assert read_choices(game) == choices
    send(game, "hint")
    hint = game.stdout.readline()
    assert hint.startswith(choices[0]) or turn < 90 and hint == "Too hard to judge.\n", (turn, hint)
    send(game, move)

ending = game.stdout.read().split("\n\n")[-1]
assert game.wait() == 0 and "at closing time" in ending
assert ending == start(f"play {options} -f longest -o played.svg").communicate()[0]
subprocess.run(["cmp", "replay.svg", "played.svg"], check=True)

# With overtime the same dawdling goes on for another day, and still ends. It resumes at closing time.
with open("overtime", "w") as file:
    print("# --plan 'ppppcccc/////_^/_^/_^/_^' --closing 96 --overtime", *moves, sep="\n", file=file)
game = start(f"versus {options} --overtime --cyan person --save overtime")
output = game.communicate("\n".join(moves * 4))[0]
assert game.returncode == 0 and saved_moves("overtime") == moves * 4
assert "Turn 384, overtime. Pink 0, Cyan 0. Nobody leads." in output and "Turn 385" not in output
assert "Cyan wins 0-0 in overtime, for moving second." in output

# A move is shown, and already saved, while the boss is still thinking about his reply.
for stop in [signal.SIGINT, signal.SIGHUP, signal.SIGKILL]:
    game = start(f"versus {LARGEST} --cyan boss --save {stop.name}")
    read_choices(game)
    send(game, "dov-up")
    assert game.stdout.readline().startswith(" 1. Pink  dov-up")
    game.send_signal(stop)
    assert game.wait() != 0 and saved_moves(stop.name) == ["dov-up"]

# The default memory is enough for a hint in the default building, even at its hardest.
game = start("versus --cyan person")
output = game.communicate("hint\nabe-down\nxan-down\nbob-down\nxan-off\nhint\nbob-off\nhint\n")[0]
assert "Too hard" not in output and " wins on turn " in output
