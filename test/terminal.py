"""Runs the built program, $PROGRAM, on a pseudo-terminal, for the scripts beside this file."""
import fcntl
import os
import pty
import select
import struct
import subprocess
import termios
import tty


class Reducer:
    def __init__(self, *arguments, waiting="", is_raw=False):
        """The keys in `waiting` are typed before it starts."""
        self.keyboard, terminal = pty.openpty()
        fcntl.ioctl(terminal, termios.TIOCSWINSZ, struct.pack("4H", 24, 80, 0, 0))
        if is_raw:
            tty.setraw(terminal)
        os.write(self.keyboard, waiting.encode())
        command = [os.environ["PROGRAM"], *arguments]
        self.process = subprocess.Popen(command, stdin=terminal, stdout=terminal)
        os.close(terminal)

    def __enter__(self):
        return self

    def __exit__(self, *_):
        self.process.kill()
        self.process.wait()
        os.close(self.keyboard)

    def press(self, keys, *expected):
        """Types the keys, and returns the first of the expected texts that's drawn."""
        # Only what has changed is drawn, so Ctrl-L follows, to have the whole screen drawn.
        os.write(self.keyboard, keys.encode() + b"\x0c")
        return self.wait_for(*expected)

    def wait_for(self, *expected):
        output = b""
        while True:
            for text in expected:
                if text.encode() in output:
                    return text
            assert select.select([self.keyboard], [], [], 30)[0], (expected, output)
            output += os.read(self.keyboard, 65536)

    def quit(self):
        """Returns all that's written from then on."""
        os.write(self.keyboard, b"q")
        output = b""
        try:
            while more := os.read(self.keyboard, 65536):
                output += more
        except OSError:
            pass  # On Linux, this is how a read says that the program has closed the terminal.
        assert self.process.wait() == 0
        return output
