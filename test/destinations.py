#!/usr/bin/env python3
# Names each kind of thing that a path can lead to as the place to save. The editor has to save an
# edit there, or else refuse to start, before there's any work to lose.
import fcntl, os, pty, select, struct, termios

film = b"1\n00:00:01,000 --> 00:00:03,000\nHello\n"


def outcome(arguments):
    """Nudges a start and saves, and returns what came of it."""
    with open("film.srt", "wb") as file:
        file.write(film)

    child, terminal = pty.fork()
    if child == 0:
        fcntl.ioctl(0, termios.TIOCSWINSZ, struct.pack("HHHH", 24, 80, 0, 0))
        command = f'exec "$PROGRAM" {arguments}'
        os.execvpe("bash", ["bash", "-c", command], {**os.environ, "TERM": "xterm"})

    output, has_typed = b"", False
    while b"Saved" not in output and b"Not" not in output:
        assert select.select([terminal], [], [], 60)[0], f"{arguments} hangs"
        try:
            chunk = os.read(terminal, 65536)
        except OSError:  # Linux reports the end of a terminal's output as an error.
            chunk = b""
        if not chunk:
            break
        output += chunk
        if b"Start" in output and not has_typed:
            os.write(terminal, b"]w\x0c")  # Ctrl-L asks for the whole screen.
            has_typed = True

    os.close(terminal)
    code = os.waitstatus_to_exitcode(os.waitpid(child, 0)[1])
    if b"Saved" in output:
        return "saved"
    return "refused" if not has_typed and code == 1 and b"with -o" in output else "lost"


os.mkdir("folder")
os.mkfifo("fifo")
os.symlink("film.srt", "link")
os.symlink("later.srt", "dangling")
os.symlink("folder", "folder_link")
os.symlink("missing", "dangling_folder")

for arguments, saved_in in [
    ("film.srt", "film.srt"),
    ("link", "film.srt"),
    ("film.srt -o folder/new.srt", "folder/new.srt"),
    ("film.srt -o dangling", "later.srt"),
    ("<(cat film.srt) -o piped.srt", "piped.srt"),
    ("<(cat film.srt)", None),
    ("film.srt -o folder", None),
    ("film.srt -o folder/", None),
    ("film.srt -o folder_link", None),
    ("film.srt -o missing/", None),
    ("film.srt -o fifo", None),
    ("film.srt -o /dev/stdout", None),
]:
    found = outcome(arguments)
    assert found == ("saved" if saved_in else "refused"), f"{arguments}: the edit was {found}"
    if saved_in:
        with open(saved_in, "rb") as file:
            assert file.read() == film.replace(b"01,000", b"01,100"), arguments

# The same goes for each kind of thing on the way there. The system says which can be written to.
for first in ["folder", "folder_link", "missing", "film.srt", "fifo", "dangling_folder"]:
    for second in ["", "/..", "/missing", "/missing/.."]:
        path = f"{first}{second}/deep.srt"
        try:
            open(path, "x").close()
            os.remove(path)
            expected = "saved"
        except (FileNotFoundError, NotADirectoryError):
            expected = "refused"

        os.symlink(path, "shortcut")
        for output in [path, "shortcut"]:
            found = outcome(f"film.srt -o {output}")
            assert found == expected, f"{output}, for {path}: the edit was {found}"
            if found == "saved":
                os.remove(path)
        os.remove("shortcut")
