#!/usr/bin/env python3
"""Runs the built program from a real shell, and reads its folder while Ctrl-Z has it suspended."""
import atexit
import json
import os
import pty
import select
import time

LAWN = {"bag_size": 8, "map": ["H...", "...."], "routes": ["EEESWWWN"]}
RIGHT, CTRL_Z = "\x1b[C", "\x1a"


class Shell:
    def __init__(self, folder):
        """Opens LAWN in a new folder, and waits until it has been saved."""
        self.folder = folder
        os.mkdir(folder)
        self.write_lawn(LAWN)
        pid, self.keyboard = pty.fork()
        if pid == 0:
            os.execvp("sh", ["sh", "-i"])
        atexit.register(os.close, self.keyboard)
        self.press(f'PS1=ready:; stty rows 24 cols 80; "$PROGRAM" {folder}\n')
        self.wait_for("Lawn")
        while not os.path.exists(f"{folder}/numbered-map.txt"):
            time.sleep(0.1)
        time.sleep(0.5)

    def press(self, *keys):
        for key in keys:
            os.write(self.keyboard, key.encode())
            time.sleep(0.1)

    def wait_for(self, text):
        output = b""
        while text.encode() not in output:
            assert select.select([self.keyboard], [], [], 20)[0], f"no {text!r} in {output!r}"
            output += os.read(self.keyboard, 4096)
        return output.decode(errors="replace")

    def resume(self):
        self.press("fg\n")
        self.wait_for("Lawn")

    def quit(self, code):
        self.press("q")
        output = self.wait_for("ready:")
        self.press('echo "code $?"; exit\n')
        return output + self.wait_for(f"code {code}")

    def write_lawn(self, lawn):
        with open(f"{self.folder}/lawn.json", "w") as file:
            json.dump(lawn, file)

    def saved(self):
        with open(f"{self.folder}/lawn.json") as lawn:
            with open(f"{self.folder}/numbered-map.txt") as numbered_map:
                return json.load(lawn), numbered_map.read()


shell = Shell("reversed")
shell.press("3", "p", "r", CTRL_Z)
shell.wait_for("Stopped")
lawn, map_text = shell.saved()
assert lawn["paper"] == "sideways" and lawn["routes"] == ["SEEENWWW"], lawn
directions = map_text[map_text.index("Go ") :]
assert directions.startswith("Go south 1 to column 1, row 2, and cut east 3."), map_text
shell.resume()
shell.press("u")
shell.quit(0)
lawn, _ = shell.saved()
assert lawn["paper"] == "sideways" and lawn["routes"] == ["EEESWWWN"], lawn

shell = Shell("bed")
shell.press("+", RIGHT, "b", CTRL_Z)
shell.wait_for("Stopped")
lawn, map_text = shell.saved()
assert lawn["bag_size"] == 9 and lawn["map"][0] == "H#..", lawn
assert map_text == "There's no kept route that fits the grounds.\n", map_text
shell.resume()
shell.quit(0)

shell = Shell("overwritten")
shell.write_lawn({**LAWN, "routes": ["EEESWWWN", "ESWN", "EESWWN"]})
restored = shell.saved()
shell.press("+", RIGHT, "b", CTRL_Z)
output = shell.wait_for("elsewhere") + shell.quit(1)
assert "Stopped" not in output and shell.saved() == restored
