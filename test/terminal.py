"""Runs the built program, $PROGRAM, on a pseudo-terminal, for the scripts beside this file."""
import fcntl
import os
import pty
import re
import select
import struct
import subprocess
import termios
import time

ESCAPE = re.compile(rb"\x1b\[[0-9;?<>=]*[ -/]*[@-~]")


class Program:
    def __init__(self, *arguments):
        self.keyboard, terminal = pty.openpty()
        fcntl.ioctl(terminal, termios.TIOCSWINSZ, struct.pack("4H", 24, 100, 0, 0))
        self.process = subprocess.Popen(
            [os.environ["PROGRAM"], *arguments], stdin=terminal, stdout=terminal
        )
        os.close(terminal)

    def __enter__(self):
        return self

    def __exit__(self, *_):
        self.process.kill()
        self.process.wait()

    def press(self, keys):
        os.write(self.keyboard, keys.encode())

    def wait_for(self, text, seconds=60):
        """Only changed cells are sent, so this asks for the whole screen with Ctrl-L."""
        deadline = time.monotonic() + seconds
        output = b""
        while text.replace(" ", "").encode() not in ESCAPE.sub(b"", output).replace(b" ", b""):
            assert time.monotonic() < deadline, f"it didn't show {text}: {output[-3000:]}"
            if select.select([self.keyboard], [], [], 0.2)[0]:
                output += os.read(self.keyboard, 65536)
            elif output:
                self.press("\x0c")

    def quit(self):
        self.press("q")
        try:
            while os.read(self.keyboard, 65536):
                pass
        except OSError:
            pass  # On Linux, this is how a read says that the program has closed the terminal.
        assert self.process.wait() == 0
