#!/usr/bin/env python3
"""Ends the built program at bad moments, which a simulated machine doesn't have, and looks for the
edit that was made before."""
import contextlib, itertools, json, multiprocessing, os, select, signal, tempfile, termios, time
from signal import SIGHUP, SIGINT, SIGTERM

from driving import branch, countries_plan, launch, play, wait_for

NEW_NAME = "ZZZ"
CLOSING = "closing the terminal"


def is_save_under_way():
    """A save takes its turn, and then writes a hidden file beside the plan."""
    with contextlib.suppress(FileNotFoundError):
        return any(name.startswith(".") and os.path.getsize(name) for name in os.listdir())


class Session:
    """The program, with p.json open in a new working folder."""

    def __init__(self, plan=None):
        os.chdir(tempfile.mkdtemp(dir=TOP))
        if plan:
            with open("p.json", "w") as file:
                json.dump(plan, file)
        else:
            play(["p.json", "--sample"], [("", "Outline")])
        self.child, self.terminal = launch(["p.json"])
        self.running = [self.child]
        wait_for(self.terminal, "Outline")

    def __enter__(self):
        return self

    def __exit__(self, *_):
        for child in self.running:
            os.kill(child, signal.SIGKILL)
            os.waitpid(child, 0)

    def send(self, event, then_wait=0):
        """The event is CLOSING, a signal or some keys."""
        if event == CLOSING:
            os.close(self.terminal)
            self.terminal = None
        elif isinstance(event, signal.Signals):
            os.kill(self.child, event)
        else:
            os.write(self.terminal, event.encode())
        self.pause(then_wait)

    def pause(self, seconds):
        deadline = time.monotonic() + seconds
        while time.monotonic() < deadline:
            time.sleep(0.01)
            if self.terminal and select.select([self.terminal], [], [], 0)[0]:
                with contextlib.suppress(OSError):
                    os.read(self.terminal, 1 << 16)

    def rename(self):
        self.send(f"4e{NEW_NAME}\r")
        wait_for(self.terminal, f"{NEW_NAME} ✓ valid")

    def change_from_outside(self):
        with open("p.json", "a") as file:
            file.write("\n")

    def stop_a_colleague_in_a_save(self):
        """They undo each edit, so a save that isn't stopped in time changes nothing."""
        colleague, terminal = launch(["p.json"])
        self.running.append(colleague)
        wait_for(terminal, "Outline")
        for _ in range(100):
            termios.tcflush(terminal, termios.TCIFLUSH)
            os.write(terminal, b"4e!\ru")
            deadline = time.monotonic() + 0.5
            while not is_save_under_way() and time.monotonic() < deadline:
                pass
            os.kill(colleague, signal.SIGSTOP)
            os.waitpid(colleague, os.WUNTRACED)
            if is_save_under_way():
                return
            os.kill(colleague, signal.SIGCONT)
        assert False, "no save was stopped in time"

    def stall_terminal(self):
        output = os.open(f"/proc/{self.child}/fd/1", os.O_WRONLY | os.O_NOCTTY)
        termios.tcflow(output, termios.TCOOFF)
        os.close(output)

    def expect_edit_only_in(self, name):
        deadline = time.monotonic() + 30
        while os.waitpid(self.child, os.WNOHANG)[0] == 0:
            assert time.monotonic() < deadline, "it didn't end"
            self.pause(0.02)
        self.running.remove(self.child)

        plans = {file: json.load(open(file)) for file in os.listdir() if not file.startswith(".")}
        edited = [file for file in plans if plans[file]["arrangements"][0]["name"].endswith(NEW_NAME)]
        assert edited == [name], f"the edit is in {edited}"
        assert set(plans) == {"p.json", name}, f"it left {set(plans)}"


def during_a_suggestion(way, has_conflict):
    with Session(countries_plan(80, 200)) as session:
        if has_conflict:
            session.change_from_outside()
        before = open("p.json").read()
        session.rename()
        session.send("s", then_wait=0.05)
        session.send(way)
        session.expect_edit_only_in("p.json.unsaved" if has_conflict else "p.json")
        assert (open("p.json").read() == before) == has_conflict


def with_keys_waiting():
    with Session(countries_plan(100, 500)) as session:
        session.change_from_outside()
        session.rename()
        session.send("1" + "J" * 90, then_wait=1)
        session.send(CLOSING)
        session.expect_edit_only_in("p.json.unsaved")


def during_the_last_save(way):
    with Session() as session:
        session.stop_a_colleague_in_a_save()
        session.send(f"4e{NEW_NAME}\r", then_wait=0.1)
        session.send("q", then_wait=1)
        session.send(way)
        session.expect_edit_only_in("p.json.unsaved")


def on_a_stalled_terminal(way):
    with Session() as session:
        session.change_from_outside()
        session.rename()
        session.stall_terminal()
        session.send(way)
        session.expect_edit_only_in("p.json.unsaved")


def tangled_plan():
    """Once its first line is deleted, checking it would take years. Every route still asks, but only
    because 21 people can't have a seat each when there are 20 seats."""
    people, seats = range(21), range(20)
    steps = [{"screen": "Ask"}]
    for person in people:
        unseated = {"screen": "Ask"}
        for seat in seats:
            unseated = branch({"lacks": f"{person} in {seat}"}, unseated)
            for other in range(person):
                shared = branch({"has": f"{other} in {seat}"}, {"screen": "Ask"})
                steps.append(branch({"has": f"{person} in {seat}"}, shared))
        steps.append(unseated)

    screens = [{"name": "Ask", "seconds": 1, "collects": ["f"]}, {"name": "Use", "seconds": 1, "needs": ["f"]}]
    return {"screens": screens, "arrangements": [{"name": "A", "steps": steps + [{"screen": "Use"}]}]}


# For each moment: the plan, whether the terminal has stalled, and the keys or the signal that lead to it.
MOMENTS = {
    "idle": (None, False, ""),
    "in endless work": (tangled_plan(), False, "1d"),
    "with keys waiting": (countries_plan(100, 300), False, "1" + "JK" * 1000),
    "after q": (None, False, "q"),
    "after a signal": (None, False, SIGINT),
    "stalled": (None, True, "1"),
    "stalled, after q": (None, True, "q"),
    "stalled, after Ctrl-Z": (None, True, "\x1a"),
}
OBSTACLES = {
    "nothing": lambda session: None,
    "a conflict": Session.change_from_outside,
    "a stuck save": Session.stop_a_colleague_in_a_save,
}


def at_any_moment(moment, obstacle, way):
    plan, is_stalled, lead_in = MOMENTS[moment]
    with Session(plan) as session:
        OBSTACLES[obstacle](session)
        session.rename()
        if is_stalled:
            session.stall_terminal()
        session.send(lead_in, then_wait=0.05 if obstacle == "nothing" else 0.3)
        session.send(way)
        session.expect_edit_only_in("p.json" if obstacle == "nothing" else "p.json.unsaved")


RARE_SIGNALS = "QUIT USR1 USR2 ALRM XCPU VTALRM PROF IO PWR RTMIN RTMAX".split()
CASES = [
    *[(during_a_suggestion, way, has_conflict) for way in [CLOSING, SIGTERM] for has_conflict in [True, False]],
    (with_keys_waiting,),
    *[(during_the_last_save, way) for way in [CLOSING, "\x03", SIGTERM]],
    *[(on_a_stalled_terminal, way) for way in [SIGTERM, SIGHUP]],
    *itertools.product([at_any_moment], MOMENTS, OBSTACLES, [CLOSING, SIGTERM, SIGINT]),
    *[(at_any_moment, "idle", "a conflict", signal.Signals[f"SIG{name}"]) for name in RARE_SIGNALS],
]


def failure_of(case):
    check, *arguments = case
    try:
        check(*arguments)
    except AssertionError as failure:
        return f"{check.__name__} {arguments}: {failure}"


# The cases mostly wait, so several run at once, each in a process with its own working folder.
TOP = os.getcwd()
os.nice(10)  # run.py times the program meanwhile.
with multiprocessing.get_context("fork").Pool(8) as pool:
    failures = [failure for failure in pool.imap(failure_of, CASES) if failure]
assert not failures, "\n".join([f"{len(failures)} of {len(CASES)} cases failed:", *failures])
