"""Types into the built program, $PROGRAM, on a terminal of its own."""
import fcntl
import os
import pty
import re
import struct
import subprocess
import termios
import threading

DOWN = b"\x1b[B"

# This accepts the selected set, past any warning, and closes its sheet.
ACCEPT = b"ay\r"


def type_keys(folder, keys):
    """Returns the words of the first screen, as far as the queue."""
    keyboard, terminal = pty.openpty()
    fcntl.ioctl(terminal, termios.TIOCSWINSZ, struct.pack("4H", 24, 80, 0, 0))
    program = subprocess.Popen([os.environ["PROGRAM"], folder], stdin=terminal, stdout=terminal)
    os.close(terminal)
    screen = b""
    while b"Queue" not in screen:
        screen += os.read(keyboard, 4096)

    threading.Thread(target=os.write, args=(keyboard, keys + b"q"), daemon=True).start()
    try:
        while os.read(keyboard, 65536):
            pass
    except OSError:
        pass  # On Linux, this is how a read says that the program has closed the terminal.
    assert program.wait() == 0
    return " ".join(re.sub(r"\x1b\[[0-9;?]*[a-zA-Z]", " ", screen.decode(errors="replace")).split())


def processor_seconds(folder, keys):
    before = os.times().children_user
    type_keys(folder, keys)
    return os.times().children_user - before
