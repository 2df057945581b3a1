"""Types into the built program, PROGRAM, on a terminal of its own."""
import fcntl
import os
import select
import struct
import subprocess
import termios


def audit(folder, keys):
    """Audits 7 January in the folder with these keys, and returns all that the program wrote."""
    ours, theirs = os.openpty()
    fcntl.ioctl(ours, termios.TIOCSWINSZ, struct.pack("4H", 24, 80, 0, 0))
    program = subprocess.Popen(
        [os.environ["PROGRAM"], folder, "2027-01-07"],
        stdin=theirs, stdout=theirs, stderr=theirs, env={**os.environ, "TERM": "xterm"},
    )
    os.close(theirs)
    output = b""
    try:
        while chunk := read(ours):
            output += chunk
            if keys and b"Queue" in output:
                os.write(ours, keys.encode())
                keys = ""
        assert program.wait(10) == 0, output
    finally:
        program.kill()
        os.close(ours)
    return output.decode()


def read(terminal):
    assert select.select([terminal], [], [], 60)[0], "the program is still waiting"
    try:
        return os.read(terminal, 65536)
    except OSError:  # This is how Linux reports that the other end has closed.
        return b""
