#!/usr/bin/env python3
# Runs each kind of edit through the built program on a file some thirty times the size of a film's,
# and checks what's saved against arithmetic done here.
import signal, sys, time
from terminal import Editor

count = int(sys.argv[1]) if len(sys.argv) > 1 else 50_000
client_limits = "--cps 50 --least 0.833 --gap 0.083"


def stamp(ms):
    return f"{ms // 3600000:02}:{ms // 60000 % 60:02}:{ms // 1000 % 60:02},{ms % 1000:03}"


def film(times):
    cues = (
        f"{i + 1}\r\n{stamp(start)} --> {stamp(end)}\r\n<i>Re\u0301plique {i}</i>\r\n字幕 كلمة\r\n\r\n"
        for i, (start, end) in enumerate(times)
    )
    return "".join(cues).encode("utf-16")


def song(delay):
    cues = (
        f"\n{stamp(start)} --> {stamp(start + 2000)}\nNever <{stamp(start + 500)}>again\n"
        for start in range(delay, delay + count * 3000, 3000)
    )
    return ("WEBVTT\n" + "".join(cues).replace(",", ".")).encode()


class TimedEditor(Editor):
    def press(self, keys, expected):
        began = time.monotonic()
        super().press(keys, expected)
        print(f"{time.monotonic() - began:6.2f} s  {keys[:30]!r}")


def open_file(name, contents, options=""):
    with open(name, "wb") as file:
        file.write(contents)
    return TimedEditor.open(f"{name} {options}", LANG="C.UTF-8")


def saved(name="film.srt"):
    with open(name, "rb") as file:
        return file.read()


def stretch_edit_and_undo():
    times = [(i * 3000, i * 3000 + 2000) for i in range(count)]
    editor = open_file("film.srt", film(times))
    editor.press("n", "no warnings")
    editor.press("-" * 12 + "a\r", "which moved 0 ")

    # Pinning the last subtitle at twice its time doubles every time between the two anchors.
    last = times[-1][0] * 2
    editor.press(f"\x1b[Fa{stamp(last)}\r", f"which moved {count - 2:,} ")
    editor.press("w", "Saved")
    between = [(start * 2, end * 2) for start, end in times[1:-1]]
    assert saved() == film([times[0]] + between + [(last, last + 2000)])

    editor.press("kk" + "]" * 20 + "s\rmm" + "u" * 25 + "u", "nothing to undo")
    editor.press("w", "Saved")
    assert saved() == film(times)

    editor.type("q")
    assert editor.exit_code() == 0


def pin_word_times_and_rescue():
    """A pin takes every word time along. That's saved under another name, and a second is rescued."""
    editor = open_file("song.vtt", song(0))
    editor.press("a10\r", f"which moved {count - 1:,} ")
    editor.press("Wlater.vtt\r", "Saved")
    editor.press("a20\r", "Pinned at 00:00:20")
    editor.send_signal(signal.SIGTERM)
    assert editor.exit_code() == -signal.SIGTERM
    for name, delay in [("song.vtt", 0), ("later.vtt", 10_000), ("later.rescued.vtt", 20_000)]:
        assert saved(name) == song(delay), name


def shift_word_times():
    """A shift takes every word time along. The first here is refused only at the very last end."""
    editor = open_file("song.vtt", song(0))
    editor.press(f"o{stamp(1_000_000 * 3_600_000 - (count * 3000 - 1000))}\r", "outside the film")
    editor.press("\x151:30\r", f"Shifted {count:,} subtitles.")
    editor.press("o-2.5\r", "00:01:27.500")
    editor.press("w", "Saved")
    assert saved("song.vtt") == song(87_500)
    editor.press("uuu", "nothing to undo")
    editor.type("qy")
    assert editor.exit_code() == 0 and saved("song.vtt") == song(0)


def fit_brief_subtitles():
    """Every subtitle is too brief, and the first of each pair has to move both of its edges."""
    starts = [500 + i // 2 * 3000 + i % 2 * 800 for i in range(count)]
    times = [(start, start + 500) for start in starts]
    fitted = [
        (start, start + 833) if i % 2 or i == count - 1 else (start - 116, start + 717)
        for i, start in enumerate(starts)
    ]
    editor = open_file("film.srt", film(times), client_limits)
    editor.press("F", f"Changed {count:,} subtitles. 0 left")
    editor.press("w", "Saved")
    assert saved() == film(fitted)
    editor.press("F", "Changed 0 subtitles. 0 left")
    editor.press("u\x1b[Ff", f"Changed 1 subtitle. {count - 1:,} left")
    editor.type("qn")
    assert editor.exit_code() == 0


def fit_overlapping_subtitles():
    """Each overlaps all the others and covers none, so comparing such pairs would take very long."""
    times = [(i, i + count + 1000) for i in range(count)]
    editor = open_file("film.srt", film(times), client_limits)
    editor.press("F", f"Changed 0 subtitles. {count:,} left")
    editor.type("q")
    assert editor.exit_code() == 0


stretch_edit_and_undo()
pin_word_times_and_rescue()
shift_word_times()
fit_brief_subtitles()
fit_overlapping_subtitles()
