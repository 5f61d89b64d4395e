#!/usr/bin/env python3
# Ends the built program by real signals and by closing a real terminal, and looks for the edit.
import fcntl, os, pty, select, signal, struct, termios, time

film = b"1\n00:00:01,000 --> 00:00:02,000\nHello\n"
edited = film.replace(b"02,000", b"02,100")


def read_until(terminal, expected):
    """Returns the output up to `expected`, or all of it if that's None."""
    output = b""
    while expected is None or expected not in output:
        assert select.select([terminal], [], [], 60)[0], f"it hangs after {output}"
        try:
            chunk = os.read(terminal, 65536)
        except OSError:  # Linux reports the end of a terminal's output as an error.
            chunk = b""
        if not chunk:
            assert expected is None, f"it ended after {output}"
            break
        output += chunk
    return output


def start(has_edit):
    child, terminal = pty.fork()
    if child == 0:
        fcntl.ioctl(0, termios.TIOCSWINSZ, struct.pack("HHHH", 24, 80, 0, 0))
        for kind in endings:  # Whatever runs this script may be ignoring some of them.
            signal.signal(kind, signal.SIG_DFL)
        os.execve(os.environ["PROGRAM"], ["retime", "a.srt"], {"TERM": "xterm"})

    read_until(terminal, b"Start")
    if has_edit:
        os.write(terminal, b".\x0c")  # Ctrl-L asks for the whole screen.
        read_until(terminal, b"unsaved")
    return child, terminal


def check(child, kind, has_edit):
    status = os.waitpid(child, 0)[1]
    assert os.WIFSIGNALED(status) and os.WTERMSIG(status) == kind, f"{kind!r}: status {status}"
    files = {}
    for name in os.listdir():
        if name.endswith(".srt"):
            with open(name, "rb") as file:
                files[name] = file.read()
    assert files == {"a.srt": film, **({"a.rescued.srt": edited} if has_edit else {})}, (kind, files)
    if has_edit:
        os.remove("a.rescued.srt")


names = "TERM HUP INT QUIT USR1 USR2 ALRM VTALRM PROF XCPU IO PWR RTMIN RTMAX"
endings = [getattr(signal, f"SIG{name}") for name in names.split()]

with open("a.srt", "wb") as file:
    file.write(film)

for has_edit in [True, False]:
    child, terminal = start(has_edit)
    os.close(terminal)
    check(child, signal.SIGHUP, has_edit)

    for kind in endings:
        child, terminal = start(has_edit)
        os.kill(child, kind)

        # The name has to come after the editor's screen has gone, or nobody would see it.
        after_screen = read_until(terminal, None).split(b"\x1b[?1049l")[-1]
        assert (b"a.rescued.srt" in after_screen) == has_edit, (kind, after_screen)
        check(child, kind, has_edit)
        os.close(terminal)

# A terminal that has frozen, as over a dead connection, holds up the editor while it draws.
child, terminal = start(True)
for _ in range(200):
    os.write(terminal, b"\x0c")
    time.sleep(0.005)
os.kill(child, signal.SIGTERM)
time.sleep(7)
os.close(terminal)
check(child, signal.SIGTERM, True)

# These don't end a program, so they mustn't end the editor.
child, terminal = start(True)
for kind in [signal.SIGWINCH, signal.SIGCHLD, signal.SIGCONT, signal.SIGURG]:
    os.kill(child, kind)
os.write(terminal, b"w")
read_until(terminal, b"Saved")
os.write(terminal, b"q")
read_until(terminal, None)
assert os.waitpid(child, 0)[1] == 0 and not os.path.exists("a.rescued.srt")
