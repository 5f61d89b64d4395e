# Runs the built program on a terminal of its own, for the scripts in this folder.
import fcntl, os, pty, re, select, signal, struct, termios

# Only the cells that change are sent, so a script presses Ctrl-L to get the whole screen.
redraw = "\x0c"


class Editor:
    def __init__(self, arguments, **variables):
        """Starts the program with these environment variables. Bash reads the arguments."""
        self.arguments = arguments
        self.child, self.terminal = pty.fork()
        if self.child == 0:
            fcntl.ioctl(0, termios.TIOCSWINSZ, struct.pack("HHHH", 24, 80, 0, 0))
            # Whatever runs the script may be ignoring some signals.
            for kind in signal.valid_signals() - {signal.SIGKILL, signal.SIGSTOP}:
                signal.signal(kind, signal.SIG_DFL)
            command = ["bash", "-c", f'exec "$0" {arguments}', os.environ["PROGRAM"]]
            os.execvpe("bash", command, {"PATH": os.environ["PATH"], "TERM": "xterm", **variables})

    @classmethod
    def open(cls, arguments, **variables):
        """Waits for the first screen too, since keys typed before it would be read as a line."""
        editor = cls(arguments, **variables)
        editor.wait_for("Start")
        return editor

    def type(self, keys):
        os.write(self.terminal, keys.encode())

    def press(self, keys, expected):
        self.type(keys + redraw)
        self.wait_for(expected)

    def wait_for(self, expected):
        output = self.read_until(expected)
        assert shows(output, expected), f"{self.arguments} ended without {expected!r}: {output}"

    def read_until(self, *texts):
        """Returns the output until it shows one of the texts, or ends."""
        output = b""
        while not any(shows(output, text) for text in texts):
            is_ready = select.select([self.terminal], [], [], 60)[0]
            assert is_ready, f"{self.arguments} hangs, with none of {texts} in {output}"
            try:
                chunk = os.read(self.terminal, 65536)
            except OSError:  # Linux reports the end of a terminal's output as an error.
                chunk = b""
            if not chunk:
                break
            output += chunk
        return output

    def read_to_end(self):
        return self.read_until()

    def send_signal(self, kind):
        os.kill(self.child, kind)

    def close(self):
        """Closes the terminal. Returns the exit code, or minus the signal that ended the program."""
        os.close(self.terminal)
        return self._wait()

    def exit_code(self):
        """Returns the same, but leaves the terminal open until the program has ended by itself."""
        self.read_to_end()
        code = self._wait()
        os.close(self.terminal)
        return code

    def _wait(self):
        return os.waitstatus_to_exitcode(os.waitpid(self.child, 0)[1])


def shows(output, text):
    return text.encode() in re.sub(rb"\x1b\[[0-9;?]*[a-zA-Z]", b"", output)
