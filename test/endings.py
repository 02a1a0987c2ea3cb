#!/usr/bin/env python3
# Ends the built program, PROGRAM, in each way that there is, on a terminal of its own.
import fcntl
import os
import pty
import signal
import subprocess
import termios

LEAVE_SCREEN = b"\x1b[?1049l"


def start(at_hangup=signal.SIG_DFL):
    terminal, inner = pty.openpty()

    def take_terminal():
        fcntl.ioctl(0, termios.TIOCSCTTY, 0)
        signal.signal(signal.SIGHUP, at_hangup)
        signal.signal(signal.SIGINT, signal.SIG_DFL)

    child = subprocess.Popen(
        [os.environ["PROGRAM"], "--seed", "5"],
        stdin=inner,
        stdout=inner,
        stderr=inner,
        start_new_session=True,
        preexec_fn=take_terminal,
    )
    os.close(inner)
    drawn = b""
    while b"quit" not in drawn:
        drawn += os.read(terminal, 65536)
    return child, terminal


def outcome(child, terminal):
    """Returns the exit code, and what's left on the shell's screen."""
    output = b""
    try:
        while piece := os.read(terminal, 65536):
            output += piece
    except OSError:  # This is how Linux says that the other end has closed.
        pass
    os.close(terminal)
    return child.wait(), output.split(LEAVE_SCREEN)[1]


def expect(name, found, due):
    assert found == due, f"{name}: {found}, and not {due}"


signal.alarm(60)

for number in [signal.SIGTERM, signal.SIGINT, signal.SIGHUP]:
    child, terminal = start()
    child.send_signal(number)
    expect(number.name, outcome(child, terminal), (-number, b""))

# Where hangups are ignored, a closed terminal only shows as the end of the input.
for at_hangup, code in [(signal.SIG_DFL, -signal.SIGHUP), (signal.SIG_IGN, 130)]:
    child, terminal = start(at_hangup)
    os.close(terminal)
    expect(f"a closed terminal with {at_hangup.name}", child.wait(), code)

for keys, code in [(b"q", 0), (b"\x03", 130), (b"g1\x03", 130)]:
    child, terminal = start()
    os.write(terminal, keys)
    expect(keys, outcome(child, terminal), (code, b"seed 5\r\n"))
