#!/usr/bin/env python3
# Runs each kind of edit through the built program on a file some thirty times the size of a film's,
# and checks what's saved against arithmetic done here.
import fcntl, os, pty, re, select, signal, struct, sys, termios, time

count = int(sys.argv[1]) if len(sys.argv) > 1 else 50_000


def stamp(ms):
    return f"{ms // 3600000:02}:{ms // 60000 % 60:02}:{ms // 1000 % 60:02},{ms % 1000:03}"


def film(times):
    cues = (
        f"{i + 1}\r\n{stamp(start)} --> {stamp(end)}\r\n<i>Re\u0301plique {i}</i>\r\n字幕 كلمة\r\n\r\n"
        for i, (start, end) in enumerate(times)
    )
    return "".join(cues).encode("utf-16")


def song(delay):
    cues = (
        f"\n{stamp(start)} --> {stamp(start + 2000)}\nNever <{stamp(start + 500)}>again\n"
        for start in range(delay, delay + count * 3000, 3000)
    )
    return ("WEBVTT\n" + "".join(cues).replace(",", ".")).encode()


def press(keys, expected):
    began = time.monotonic()
    # Only the cells that change are sent, so Ctrl-L asks for the whole screen.
    os.write(terminal, keys.encode() + b"\x0c")
    output = b""
    while expected.encode() not in re.sub(rb"\x1b\[[0-9;?]*[a-zA-Z]", b"", output):
        assert select.select([terminal], [], [], 60)[0], f"{keys!r} didn't show {expected!r}"
        output += os.read(terminal, 65536)
    print(f"{time.monotonic() - began:6.2f} s  {keys[:30]!r}")


def saved(name="film.srt"):
    with open(name, "rb") as file:
        return file.read()


def start_editor(name, contents, options=()):
    with open(name, "wb") as file:
        file.write(contents)

    child, terminal = pty.fork()
    if child == 0:
        fcntl.ioctl(0, termios.TIOCSWINSZ, struct.pack("HHHH", 24, 80, 0, 0))
        arguments = ["retime", name, *options]
        os.execve(os.environ["PROGRAM"], arguments, {"TERM": "xterm", "LANG": "C.UTF-8"})

    output = b""
    while b"Start" not in output:  # Keys that are typed before it starts would be read as a line.
        output += os.read(terminal, 65536)
    return child, terminal


def exit_code():
    try:
        while os.read(terminal, 65536):
            pass
    except OSError:  # Linux reports the end of a terminal's output as an error.
        pass
    return os.waitstatus_to_exitcode(os.waitpid(child, 0)[1])


times = [(i * 3000, i * 3000 + 2000) for i in range(count)]
child, terminal = start_editor("film.srt", film(times))
press("n", "no warnings")
press("-" * 12 + "a\r", "which moved 0 ")

# Pinning the last subtitle at twice its time doubles every time between the two anchors.
last = times[-1][0] * 2
press(f"\x1b[Fa{stamp(last)}\r", f"which moved {count - 2:,} ")
press("w", "Saved")
between = [(start * 2, end * 2) for start, end in times[1:-1]]
assert saved() == film([times[0]] + between + [(last, last + 2000)])

press("kk" + "]" * 20 + "s\rmm" + "u" * 25 + "u", "nothing to undo")
press("w", "Saved")
assert saved() == film(times)

os.write(terminal, b"q")
assert exit_code() == 0

# A pin takes every word time along. That's saved under another name, and a second pin is rescued.
child, terminal = start_editor("song.vtt", song(0))
press("a10\r", f"which moved {count - 1:,} ")
press("Wlater.vtt\r", "Saved")
press("a20\r", "Pinned at 00:00:20")
os.kill(child, signal.SIGTERM)
assert exit_code() == -signal.SIGTERM
for name, delay in [("song.vtt", 0), ("later.vtt", 10_000), ("later.rescued.vtt", 20_000)]:
    assert saved(name) == song(delay), name

# So does a shift. The first one here is refused only at the very last end.
child, terminal = start_editor("song.vtt", song(0))
press(f"o{stamp(1_000_000 * 3_600_000 - (count * 3000 - 1000))}\r", "outside the film")
press("\x151:30\r", f"Shifted {count:,} subtitles.")
press("o-2.5\r", "00:01:27.500")
press("w", "Saved")
assert saved("song.vtt") == song(87_500)
press("uuu", "nothing to undo")
os.write(terminal, b"qy")
assert exit_code() == 0 and saved("song.vtt") == song(0)

# Every subtitle is too brief, and the first of each pair has to move both of its edges.
limits = ["--cps", "50", "--least", "0.833", "--gap", "0.083"]
starts = [500 + i // 2 * 3000 + i % 2 * 800 for i in range(count)]
times = [(start, start + 500) for start in starts]
fitted = [
    (start, start + 833) if i % 2 or i == count - 1 else (start - 116, start + 717)
    for i, start in enumerate(starts)
]
child, terminal = start_editor("film.srt", film(times), limits)
press("F", f"Changed {count:,} subtitles. 0 left")
press("w", "Saved")
assert saved() == film(fitted)
press("F", "Changed 0 subtitles. 0 left")
press("u\x1b[Ff", f"Changed 1 subtitle. {count - 1:,} left")
os.write(terminal, b"qn")
assert exit_code() == 0

# Each overlaps all the others and covers none, so comparing those that overlap would take very long.
child, terminal = start_editor("film.srt", film((i, i + count + 1000) for i in range(count)), limits)
press("F", f"Changed 0 subtitles. {count:,} left")
os.write(terminal, b"q")
assert exit_code() == 0
