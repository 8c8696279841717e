"""A run of the built program that a script can get in the way of, and end as it likes."""
import contextlib, json, os, select, signal, termios, time

from driving import launch, play, wait_for, write_plan

NEW_NAME = "ZZZ"
CLOSING = "closing the terminal"


def is_save_under_way():
    """A save takes its turn, and then writes a hidden file beside the plan."""
    with contextlib.suppress(FileNotFoundError):
        return any(name.startswith(".") and os.path.getsize(name) for name in os.listdir())


class Session:
    """The program, with this plan open. With none, it opens what's at the path, or else the sample."""

    def __init__(self, plan=None, path="p.json"):
        if plan:
            write_plan(plan, path)
        else:
            play([path, "--sample"], [("", "Outline")])
        self.path = path
        self.child, self.terminal = launch([path])
        self.running = [self.child]
        wait_for(self.terminal, "Outline")

    def __enter__(self):
        return self

    def __exit__(self, *_):
        for child in self.running:
            os.kill(child, signal.SIGKILL)
            os.waitpid(child, 0)

    def send(self, event, then_wait=0):
        """The event is CLOSING, a signal or some keys."""
        if event == CLOSING:
            os.close(self.terminal)
            self.terminal = None
        elif isinstance(event, signal.Signals):
            os.kill(self.child, event)
        else:
            os.write(self.terminal, event.encode())
        self.pause(then_wait)

    def pause(self, seconds):
        deadline = time.monotonic() + seconds
        while time.monotonic() < deadline:
            time.sleep(0.01)
            if self.terminal and select.select([self.terminal], [], [], 0)[0]:
                with contextlib.suppress(OSError):
                    os.read(self.terminal, 1 << 16)

    def rename(self):
        self.send(f"4e{NEW_NAME}\r")
        wait_for(self.terminal, f"{NEW_NAME} ✓ valid")

    def change_from_outside(self, replacement=None):
        """With no replacement, it only adds a blank line."""
        with open(self.path, "w" if replacement else "a") as file:
            file.write(replacement or "\n")

    def stop_a_colleague_in_a_save(self):
        """They undo each edit, so a save that isn't stopped in time changes nothing."""
        colleague, terminal = launch([self.path])
        self.running.append(colleague)
        wait_for(terminal, "Outline")
        for _ in range(100):
            termios.tcflush(terminal, termios.TCIFLUSH)
            os.write(terminal, b"4e!\ru")
            deadline = time.monotonic() + 0.5
            while not is_save_under_way() and time.monotonic() < deadline:
                pass
            os.kill(colleague, signal.SIGSTOP)
            os.waitpid(colleague, os.WUNTRACED)
            if is_save_under_way():
                return
            os.kill(colleague, signal.SIGCONT)
        assert False, "no save was stopped in time"

    def stall_terminal(self):
        output = os.open(f"/proc/{self.child}/fd/1", os.O_WRONLY | os.O_NOCTTY)
        termios.tcflow(output, termios.TCOOFF)
        os.close(output)

    def wait_for_exit(self):
        """Returns the exit code, or minus the signal that ended it."""
        deadline = time.monotonic() + 30
        while (ended := os.waitpid(self.child, os.WNOHANG))[0] == 0:
            assert time.monotonic() < deadline, "it didn't end"
            self.pause(0.02)
        self.running.remove(self.child)
        return os.waitstatus_to_exitcode(ended[1])

    def expect_edit_only_in(self, name):
        """Waits for the end, and looks in the working folder for the name that `rename` gave."""
        self.wait_for_exit()
        plans = {file: json.load(open(file)) for file in os.listdir() if not file.startswith(".")}
        edited = [file for file in plans if plans[file]["arrangements"][0]["name"].endswith(NEW_NAME)]
        assert edited == [name], f"the edit is in {edited}"
        assert set(plans) == {self.path, name}, f"it left {set(plans)}"
