"""Runs the built program, $PROGRAM, on a terminal of its own, for the scripts beside this file."""
import atexit
import fcntl
import json
import os
import pty
import select
import struct
import subprocess
import termios


class Session:
    def __init__(self, folder, rows=None, bag_size=None, stderr=None):
        """Opens a new lawn with this map, or else the folder's, and waits for the first screen."""
        self.folder = folder
        if rows is not None:
            os.mkdir(folder)
            with open(f"{folder}/lawn.json", "w") as file:
                json.dump({"bag_size": bag_size, "map": rows}, file)

        self.keyboard, terminal = pty.openpty()
        fcntl.ioctl(terminal, termios.TIOCSWINSZ, struct.pack("4H", 24, 80, 0, 0))
        command = [os.environ["PROGRAM"], folder]
        self.program = subprocess.Popen(command, stdin=terminal, stdout=terminal, stderr=stderr)
        atexit.register(self.program.kill)
        os.close(terminal)
        screen = b""
        while b"Lawn" not in screen:
            screen += os.read(self.keyboard, 4096)

    def type(self, keys):
        os.write(self.keyboard, keys)

    def wait_briefly(self):
        """Takes what the program has drawn, so that it isn't held up."""
        if select.select([self.keyboard], [], [], 0.02)[0]:
            os.read(self.keyboard, 65536)

    def wait_for_exit(self):
        """Returns the seconds of processor time that the program took."""
        try:
            while os.read(self.keyboard, 4096):
                pass
        except OSError:
            pass  # On Linux, this is how a read says that the program has closed the terminal.
        before = os.times()
        assert self.program.wait() == 0
        return os.times().children_user - before.children_user

    def read(self, name):
        with open(f"{self.folder}/{name}") as file:
            return file.read()
