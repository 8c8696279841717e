#!/usr/bin/env python3
"""Ends the built program at bad moments, which a simulated machine doesn't have, and looks for the
edit that was made before."""
import itertools, os, signal
from signal import SIGHUP, SIGINT, SIGTERM

from driving import branch, countries_plan, run_cases
from session import CLOSING, NEW_NAME, Session


def during_a_suggestion(way, has_conflict):
    with Session(countries_plan(80, 200)) as session:
        if has_conflict:
            session.change_from_outside()
        before = open("p.json").read()
        session.rename()
        session.send("s", then_wait=0.05)
        session.send(way)
        session.expect_edit_only_in("p.json.unsaved" if has_conflict else "p.json")
        assert (open("p.json").read() == before) == has_conflict


def with_keys_waiting():
    with Session(countries_plan(100, 500)) as session:
        session.change_from_outside()
        session.rename()
        session.send("1" + "J" * 90, then_wait=1)
        session.send(CLOSING)
        session.expect_edit_only_in("p.json.unsaved")


def during_the_last_save(way):
    with Session() as session:
        session.stop_a_colleague_in_a_save()
        session.send(f"4e{NEW_NAME}\r", then_wait=0.1)
        session.send("q", then_wait=1)
        session.send(way)
        session.expect_edit_only_in("p.json.unsaved")


def on_a_stalled_terminal(way):
    with Session() as session:
        session.change_from_outside()
        session.rename()
        session.stall_terminal()
        session.send(way)
        session.expect_edit_only_in("p.json.unsaved")


def tangled_plan():
    """Once its first line is deleted, checking it would take years. Every route still asks, but only
    because 21 people can't have a seat each when there are 20 seats."""
    people, seats = range(21), range(20)
    steps = [{"screen": "Ask"}]
    for person in people:
        unseated = {"screen": "Ask"}
        for seat in seats:
            unseated = branch({"lacks": f"{person} in {seat}"}, unseated)
            for other in range(person):
                shared = branch({"has": f"{other} in {seat}"}, {"screen": "Ask"})
                steps.append(branch({"has": f"{person} in {seat}"}, shared))
        steps.append(unseated)

    screens = [{"name": "Ask", "seconds": 1, "collects": ["f"]}, {"name": "Use", "seconds": 1, "needs": ["f"]}]
    return {"screens": screens, "arrangements": [{"name": "A", "steps": steps + [{"screen": "Use"}]}]}


# For each moment: the plan, whether the terminal has stalled, and the keys or the signal that lead to it.
MOMENTS = {
    "idle": (None, False, ""),
    "in endless work": (tangled_plan(), False, "1d"),
    "with keys waiting": (countries_plan(100, 300), False, "1" + "JK" * 1000),
    "after q": (None, False, "q"),
    "after a signal": (None, False, SIGINT),
    "stalled": (None, True, "1"),
    "stalled, after q": (None, True, "q"),
    "stalled, after Ctrl-Z": (None, True, "\x1a"),
}
OBSTACLES = {
    "nothing": lambda session: None,
    "a conflict": Session.change_from_outside,
    "a stuck save": Session.stop_a_colleague_in_a_save,
}


def at_any_moment(moment, obstacle, way):
    plan, is_stalled, lead_in = MOMENTS[moment]
    with Session(plan) as session:
        OBSTACLES[obstacle](session)
        session.rename()
        if is_stalled:
            session.stall_terminal()
        session.send(lead_in, then_wait=0.05 if obstacle == "nothing" else 0.3)
        session.send(way)
        session.expect_edit_only_in("p.json" if obstacle == "nothing" else "p.json.unsaved")


RARE_SIGNALS = "QUIT USR1 USR2 ALRM XCPU VTALRM PROF IO PWR RTMIN RTMAX".split()
CASES = [
    *[(during_a_suggestion, way, has_conflict) for way in [CLOSING, SIGTERM] for has_conflict in [True, False]],
    (with_keys_waiting,),
    *[(during_the_last_save, way) for way in [CLOSING, "\x03", SIGTERM]],
    *[(on_a_stalled_terminal, way) for way in [SIGTERM, SIGHUP]],
    *itertools.product([at_any_moment], MOMENTS, OBSTACLES, [CLOSING, SIGTERM, SIGINT]),
    *[(at_any_moment, "idle", "a conflict", signal.Signals[f"SIG{name}"]) for name in RARE_SIGNALS],
]

os.nice(10)  # run.py times the program meanwhile.
run_cases(CASES, at_once=8)  # They mostly wait.
