#!/usr/bin/env python3
"""Rings on the built program, $PROGRAM, through a pseudo-terminal and in real time."""
import codecs
import fcntl
import json
import os
import pty
import re
import select
import signal
import struct
import subprocess
import tempfile
import termios
import time

ROWS, COLUMNS = 30, 100
UP, DOWN = "\x1b[A", "\x1b[B"
PIECE = re.compile(r"\x1b\[([0-?]*)[ -/]*([@-~])|[^\x1b]|\x1b[^\[]")


class Screen:
    """Just enough of a terminal to follow a program that sends only what has changed."""

    def __init__(self):
        self.cells, self.row, self.column, self.unread = {}, 0, 0, ""
        self.decoder = codecs.getincrementaldecoder("utf-8")()

    def play(self, output):
        self.unread += self.decoder.decode(output)
        at = 0
        while piece := PIECE.match(self.unread, at):
            at = piece.end()
            if piece[2] == "H":
                self.row, self.column = (int(n) - 1 for n in (piece[1] or "1;1").split(";"))
            elif piece[2] == "K":
                for column in range(0 if piece[1] == "2" else self.column, COLUMNS):
                    self.cells.pop((self.row, column), None)
            elif piece[2] == "J":
                self.cells.clear()
            elif piece[0].isprintable():
                self.cells[self.row, self.column] = piece[0]
                self.column += 1
        self.unread = self.unread[at:]

    def text(self):
        return "\n".join(
            "".join(self.cells.get((row, column), " ") for column in range(COLUMNS))
            for row in range(ROWS)
        )


class Trainer:
    def __init__(self, state_folder):
        self.keyboard, terminal = pty.openpty()
        fcntl.ioctl(terminal, termios.TIOCSWINSZ, struct.pack("4H", ROWS, COLUMNS, 0, 0))
        env = {**os.environ, "XDG_STATE_HOME": state_folder, "TERM": "xterm-256color"}
        self.process = subprocess.Popen(
            [os.environ["PROGRAM"]], stdin=terminal, stdout=terminal, env=env
        )
        os.close(terminal)
        self.screen = Screen()
        self.wait_for("Ropesight")

    def __enter__(self):
        return self

    def __exit__(self, *_):
        self.process.kill()
        self.process.wait()

    def type(self, keys):
        os.write(self.keyboard, keys.encode())

    def wait_for(self, text):
        deadline = time.monotonic() + 30
        while text not in self.screen.text():
            assert time.monotonic() < deadline, f"it didn't show {text!r}:\n{self.screen.text()}"
            if select.select([self.keyboard], [], [], 0.1)[0]:
                self.screen.play(os.read(self.keyboard, 65536))

    def watch(self, seconds):
        deadline = time.monotonic() + seconds
        while time.monotonic() < deadline:
            if select.select([self.keyboard], [], [], 0.1)[0]:
                self.screen.play(os.read(self.keyboard, 65536))

    def strike_row_1_and_stop(self, change_count):
        """Starts a go in which her first move is earlier, and ends at its results."""
        self.type("\r")
        self.wait_for(f"Row 1 of {change_count}")
        self.type("j")
        self.wait_for("✓ move")
        self.type("\x1b")
        self.wait_for("ring it again")

    def quit(self):
        self.type("q")
        try:
            while os.read(self.keyboard, 65536):
                pass
        except OSError:
            pass  # This is how a read says that the program has closed the terminal.
        assert self.process.wait() == 0


def pasted(text):
    return f"\x1b[200~{text}\x1b[201~"


def logbook_path(folder):
    return f"{folder}/ropesight/logbook.json"


def read_saved(folder):
    with open(logbook_path(folder)) as file:
        return json.load(file)


def a_wrong_move_is_saved_before_a_kill(folder):
    with Trainer(folder) as trainer:
        trainer.type("\r")
        trainer.wait_for("Row 1 of 60")
        trainer.type("l")
        trainer.wait_for("wrong move")
        trainer.type("\x1b")
        trainer.wait_for("drill rows 1 to 8")
        deadline = time.monotonic() + 30
        while not os.path.exists(logbook_path(folder)):
            assert time.monotonic() < deadline, "nothing was saved"
            time.sleep(0.05)

    [(line, progress)] = read_saved(folder)["logbook"]["lines"]
    assert line == {"stage": 6, "notation": "x16x16x16x16x16x12", "bell": 1}, line
    assert progress["rows"][0] == [1, {"latest": "lost", "fade": 0}], progress


def a_drill_is_saved_when_her_terminal_is_closed(folder):
    with Trainer(folder) as trainer:
        trainer.type("d")
        trainer.wait_for("Drilling rows 1 to 8")
        trainer.type("l")
        trainer.wait_for("wrong move")
        os.close(trainer.keyboard)
        trainer.process.send_signal(signal.SIGHUP)
        trainer.process.wait(30)

    [(_, progress)] = read_saved(folder)["logbook"]["lines"]
    assert progress["rows"][0] == [1, {"latest": "lost", "previous": "lost", "fade": 0}], progress


def space_carries_on_only_after_a_hold_up(folder):
    with Trainer(folder) as trainer:
        trainer.type("d")
        trainer.wait_for("Drilling rows 1 to 8")
        for keys in [" ", "  "]:
            trainer.process.send_signal(signal.SIGSTOP)
            time.sleep(1)
            trainer.type(keys)
            time.sleep(0.5)
            trainer.process.send_signal(signal.SIGCONT)
            trainer.watch(1)
            trainer.wait_for("Paused")
            trainer.type(" ")
            trainer.wait_for("Drilling rows 1 to 8")

        trainer.type("\x1b")
        trainer.wait_for("Ropesight")


def the_largest_course_can_be_rung(folder):
    """It has the most leads that 16 bells allow, and is far longer than any peal."""
    with Trainer(folder) as trainer:
        trainer.type("n" + UP * 10 + pasted("9.450." + "9D.1450." * 500))
        trainer.wait_for("Comes round in 140,280 changes")
        trainer.wait_for("In full   9D.1450.9D.1450.")
        trainer.type("\r" + "+" * 10)
        trainer.strike_row_1_and_stop(140280)
        trainer.quit()


def the_longest_touch_can_be_rung(folder):
    """Three bobbed leads of this method make the longest touch that's allowed."""
    with Trainer(folder) as trainer:
        trainer.type("n" + DOWN * 10 + pasted("xx" * 994 + "x16x16x16x16x16x12"))
        trainer.wait_for("Comes round in 10,000 changes")
        trainer.type("\rcs")
        trainer.wait_for("over 6,000 changes")
        trainer.type("\x7fb")
        trainer.wait_for("Comes round in 6,000 changes")
        trainer.type("\r")
        trainer.strike_row_1_and_stop(6000)
        trainer.quit()


def the_longest_touch_takes_its_guide_from_the_plain_course(folder):
    """Once she knows all of that, it has its guide just at its bobs and the row that she tried."""
    saved = read_saved(folder)
    plain_course = {key: saved["logbook"]["last_line"][key] for key in ("stage", "notation", "bell")}
    known = [[row, {"latest": "clean", "previous": "clean", "fade": 3}] for row in range(1, 10_001)]
    saved["logbook"]["lines"].append([plain_course, {"rows": known}])
    with open(logbook_path(folder), "w") as file:
        json.dump(saved, file)

    with Trainer(folder) as trainer:
        trainer.wait_for("6 bells, 6,000 changes")
        trainer.wait_for("99% faded")
        trainer.type("\r")
        trainer.wait_for("Row 3 of 6000")
        assert "○" not in trainer.screen.text(), trainer.screen.text()
        trainer.type("\x1b")
        trainer.wait_for("ring it again")
        trainer.type("\x1b")
        trainer.wait_for("99% faded")


def a_call_is_made_in_time_and_then_marked(folder):
    with Trainer(folder) as trainer:
        trainer.type("nx1x1\rcb\r\r")
        trainer.wait_for("Bob!")
        trainer.wait_for("bob 4 B")


# The stories share one logbook, so each starts with the touch, pace and drill that the last left.
STORIES = [
    a_wrong_move_is_saved_before_a_kill,
    a_drill_is_saved_when_her_terminal_is_closed,
    space_carries_on_only_after_a_hold_up,
    the_largest_course_can_be_rung,
    the_longest_touch_can_be_rung,
    the_longest_touch_takes_its_guide_from_the_plain_course,
    a_call_is_made_in_time_and_then_marked,
]

with tempfile.TemporaryDirectory() as state_folder:
    for story in STORIES:
        print(story.__name__.replace("_", " "), flush=True)
        story(state_folder)
