#!/usr/bin/env python3
"""Ends the built program at bad moments, which a simulated machine doesn't have, and looks for the
edit that was made before."""
import contextlib, fcntl, json, multiprocessing, os, select, signal, tempfile, termios, time

from driving import countries_plan, launch, play, wait_for

NEW_NAME = "ZZZ"
KEYS = {"q": "q", "Ctrl-C": "\x03"}


def is_save_under_way():
    """A save takes its turn, and then writes a hidden file beside the plan."""
    with contextlib.suppress(FileNotFoundError):
        return any(name.startswith(".") and os.path.getsize(name) for name in os.listdir())


class Session:
    """The program, with p.json open in a new working folder."""

    def __init__(self, plan=None):
        os.chdir(tempfile.mkdtemp(dir=TOP))
        if plan:
            with open("p.json", "w") as file:
                json.dump(plan, file)
        else:
            play(["p.json", "--sample"], [("", "Outline")])
        self.child, self.terminal = launch(["p.json"])
        self.running = [self.child]
        wait_for(self.terminal, "Outline")

    def __enter__(self):
        return self

    def __exit__(self, *_):
        for child in self.running:
            os.kill(child, signal.SIGKILL)
            os.waitpid(child, 0)

    def press(self, keys, then_wait=0):
        os.write(self.terminal, keys.encode())
        self.pause(then_wait)

    def pause(self, seconds):
        deadline = time.monotonic() + seconds
        while time.monotonic() < deadline:
            time.sleep(0.01)
            if self.terminal and select.select([self.terminal], [], [], 0)[0]:
                with contextlib.suppress(OSError):
                    os.read(self.terminal, 1 << 16)

    def rename(self):
        self.press(f"4e{NEW_NAME}\r")
        wait_for(self.terminal, f"{NEW_NAME} ✓ valid")

    def change_from_outside(self):
        with open("p.json", "a") as file:
            file.write("\n")

    def stop_a_colleague_in_a_save(self):
        """They undo each edit, so a save that isn't stopped in time changes nothing."""
        colleague, terminal = launch(["p.json"])
        self.running.append(colleague)
        wait_for(terminal, "Outline")
        for _ in range(100):
            termios.tcflush(terminal, termios.TCIFLUSH)
            os.write(terminal, b"du")
            deadline = time.monotonic() + 0.5
            while not is_save_under_way() and time.monotonic() < deadline:
                pass
            os.kill(colleague, signal.SIGSTOP)
            os.waitpid(colleague, os.WUNTRACED)
            if is_save_under_way():
                return
            os.kill(colleague, signal.SIGCONT)
        assert False, "no save was stopped in time"

    def stall_terminal(self):
        output = os.open(f"/proc/{self.child}/fd/1", os.O_WRONLY | os.O_NOCTTY)
        termios.tcflow(output, termios.TCOOFF)
        os.close(output)

    def end_by(self, way):
        if way == "closing":
            os.close(self.terminal)
            self.terminal = None
        elif way in KEYS:
            self.press(KEYS[way])
        else:
            os.kill(self.child, signal.Signals[way])

    def expect_edit_only_in(self, name):
        deadline = time.monotonic() + 30
        while os.waitpid(self.child, os.WNOHANG)[0] == 0:
            assert time.monotonic() < deadline, "it didn't end"
            self.pause(0.02)
        self.running.remove(self.child)

        plans = {file: json.load(open(file)) for file in os.listdir() if not file.startswith(".")}
        edited = [file for file in plans if plans[file]["arrangements"][0]["name"].endswith(NEW_NAME)]
        assert edited == [name], f"the edit is in {edited}"
        assert set(plans) == {"p.json", name}, f"it left {set(plans)}"


def during_a_suggestion(way, has_conflict):
    with Session(countries_plan(80, 200)) as session:
        if has_conflict:
            session.change_from_outside()
        before = open("p.json").read()
        session.rename()
        session.press("s", then_wait=0.05)
        session.end_by(way)
        session.expect_edit_only_in("p.json.unsaved" if has_conflict else "p.json")
        assert (open("p.json").read() == before) == has_conflict


def with_keys_waiting():
    with Session(countries_plan(100, 500)) as session:
        session.change_from_outside()
        session.rename()
        session.press("1" + "J" * 90, then_wait=1)
        session.end_by("closing")
        session.expect_edit_only_in("p.json.unsaved")


def during_the_last_save(way):
    with Session() as session:
        session.stop_a_colleague_in_a_save()
        session.press(f"4e{NEW_NAME}\r", then_wait=0.1)
        session.press("q", then_wait=1)
        session.end_by(way)
        session.expect_edit_only_in("p.json.unsaved")


def on_a_stalled_terminal(way):
    with Session() as session:
        session.change_from_outside()
        session.rename()
        session.stall_terminal()
        session.end_by(way)
        session.expect_edit_only_in("p.json.unsaved")


CASES = [
    *[(during_a_suggestion, way, has_conflict) for way in ["closing", "SIGTERM"] for has_conflict in [True, False]],
    (with_keys_waiting,),
    *[(during_the_last_save, way) for way in ["closing", "Ctrl-C", "SIGTERM"]],
    *[(on_a_stalled_terminal, way) for way in ["SIGTERM", "SIGHUP"]],
]


def failure_of(case):
    check, *arguments = case
    try:
        check(*arguments)
    except AssertionError as failure:
        return f"{check.__name__} {arguments}: {failure}"


# The cases mostly wait, so several run at once, each in a process with its own working folder.
TOP = os.getcwd()
with multiprocessing.get_context("fork").Pool(6) as pool:
    failures = [failure for failure in pool.imap(failure_of, CASES) if failure]
assert not failures, "\n".join([f"{len(failures)} of {len(CASES)} cases failed:", *failures])
