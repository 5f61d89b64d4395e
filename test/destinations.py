#!/usr/bin/env python3
# Names each kind of thing that a path can lead to as the place to save. The editor has to save an
# edit there, or else refuse to start, before there's any work to lose.
import os
from terminal import Editor, redraw, shows

film = b"1\n00:00:01,000 --> 00:00:03,000\nHello\n"


def outcome(arguments):
    """Nudges a start and saves, and returns what came of it."""
    with open("film.srt", "wb") as file:
        file.write(film)

    editor = Editor(arguments)
    output = editor.read_until("Start")
    if not shows(output, "Start"):
        return "refused" if editor.exit_code() == 1 and shows(output, "with -o") else "lost"

    editor.type("]w" + redraw)
    output = editor.read_until("Saved", "Not")
    editor.close()
    return "saved" if shows(output, "Saved") else "lost"


os.mkdir("folder")
os.mkfifo("fifo")
os.symlink("film.srt", "link")
os.symlink("later.srt", "dangling")
os.symlink("folder", "folder_link")
os.symlink("missing", "dangling_folder")

for arguments, saved_in in [
    ("film.srt", "film.srt"),
    ("link", "film.srt"),
    ("film.srt -o folder/new.srt", "folder/new.srt"),
    ("film.srt -o dangling", "later.srt"),
    ("<(cat film.srt) -o piped.srt", "piped.srt"),
    ("<(cat film.srt)", None),
    ("film.srt -o folder", None),
    ("film.srt -o folder/", None),
    ("film.srt -o folder_link", None),
    ("film.srt -o missing/", None),
    ("film.srt -o fifo", None),
    ("film.srt -o /dev/stdout", None),
]:
    found = outcome(arguments)
    assert found == ("saved" if saved_in else "refused"), f"{arguments}: the edit was {found}"
    if saved_in:
        with open(saved_in, "rb") as file:
            assert file.read() == film.replace(b"01,000", b"01,100"), arguments

# The same goes for each kind of thing on the way there. The system says which can be written to.
for first in ["folder", "folder_link", "missing", "film.srt", "fifo", "dangling_folder"]:
    for second in ["", "/..", "/missing", "/missing/.."]:
        path = f"{first}{second}/deep.srt"
        try:
            open(path, "x").close()
            os.remove(path)
            expected = "saved"
        except (FileNotFoundError, NotADirectoryError):
            expected = "refused"

        os.symlink(path, "shortcut")
        for output in [path, "shortcut"]:
            found = outcome(f"film.srt -o {output}")
            assert found == expected, f"{output}, for {path}: the edit was {found}"
            if found == "saved":
                os.remove(path)
        os.remove("shortcut")
