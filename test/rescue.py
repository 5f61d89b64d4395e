#!/usr/bin/env python3
# Ends the built program by real signals and by closing a real terminal, and looks for the edit.
import os, signal, time
from terminal import Editor, redraw

film = b"1\n00:00:01,000 --> 00:00:02,000\nHello\n"
edited = film.replace(b"02,000", b"02,100")


def start(has_edit):
    editor = Editor.open("a.srt")
    if has_edit:
        editor.press(".", "unsaved")
    return editor


def check(exit_code, kind, has_edit):
    assert exit_code == -kind, f"{kind!r}: exit code {exit_code}"
    files = {}
    for name in os.listdir():
        if name.endswith(".srt"):
            with open(name, "rb") as file:
                files[name] = file.read()
    assert files == {"a.srt": film, **({"a.rescued.srt": edited} if has_edit else {})}, (kind, files)
    if has_edit:
        os.remove("a.rescued.srt")


names = "TERM HUP INT QUIT USR1 USR2 ALRM VTALRM PROF XCPU IO PWR RTMIN RTMAX"
endings = [getattr(signal, f"SIG{name}") for name in names.split()]

with open("a.srt", "wb") as file:
    file.write(film)

for has_edit in [True, False]:
    check(start(has_edit).close(), signal.SIGHUP, has_edit)

    for kind in endings:
        editor = start(has_edit)
        editor.send_signal(kind)

        # The name has to come after the editor's screen has gone, or nobody would see it.
        after_screen = editor.read_to_end().split(b"\x1b[?1049l")[-1]
        assert (b"a.rescued.srt" in after_screen) == has_edit, (kind, after_screen)
        check(editor.exit_code(), kind, has_edit)

# A terminal that has frozen, as over a dead connection, holds up the editor while it draws.
editor = start(True)
for _ in range(200):
    editor.type(redraw)
    time.sleep(0.005)
editor.send_signal(signal.SIGTERM)
time.sleep(7)
check(editor.close(), signal.SIGTERM, True)

# These don't end a program, so they mustn't end the editor.
editor = start(True)
for kind in [signal.SIGWINCH, signal.SIGCHLD, signal.SIGCONT, signal.SIGURG]:
    editor.send_signal(kind)
editor.type("w")
editor.wait_for("Saved")
editor.type("q")
assert editor.exit_code() == 0 and not os.path.exists("a.rescued.srt")
