#!/usr/bin/env python3
"""Types into the built program on a terminal of its own: on the sample, and on plans that are far
larger than a real kiosk's."""
import json, os, random, signal

from driving import branch, countries_plan, play, read_to_end, run_cases, wait_for, write_plan
from session import CLOSING, Session

LARGEST = 2**32 - 1


def large_plan():
    """1,000 screens under 100 traits, and 200 travelers, with the largest durations and weights.
    Each screen needs a fact that's collected both with and without the trait before its own."""
    screens, steps = [], []
    for n in range(1000):
        group = n // 10
        needs = [f"f{group - 1}"] if group else []
        screens.append({"name": f"S{n}", "seconds": LARGEST, "needs": needs, "collects": [f"f{group}"]})
        when = {"lacks" if n % 2 else "has": f"t{group}"}
        steps.append(branch(when, {"screen": f"S{n}"}))

    travelers = [{"name": f"T{n}", "weight": LARGEST, "traits": [f"t{n % 100}"]} for n in range(200)]
    return {"screens": screens, "travelers": travelers, "arrangements": [{"name": "Large", "steps": steps}]}


def checked_plan():
    """1,000 lines of screens that are only sound because of who was turned away before them."""
    screens, steps = [], []
    for n in range(200):
        screens += [
            {"name": f"Check {n}", "seconds": 1, "turns_away": [f"t{n}"]},
            {"name": f"Ask {n}", "seconds": 1, "collects": [f"f{n}"]},
            {"name": f"Print {n}", "seconds": 1, "needs": [f"f{n}"], "prints": True},
        ]
        collecting = branch({"lacks": f"t{n}"}, {"screen": f"Ask {n}"})
        steps += [{"screen": f"Check {n}"}, collecting]
    for n in range(200):
        steps += [{"screen": f"Print {n}"}, {"screen": f"Check {n}"}, {"screen": f"Print {n}"}]

    return {"screens": screens, "arrangements": [{"name": "Checked", "steps": steps}]}


def unordered_plan(count):
    """One screen in four is a check with a traveler of its own, and most need an earlier fact."""
    screens, steps, travelers = [], [], []
    for n in range(count):
        screen = {"name": f"S{n}", "seconds": 1 + n * 7 % 30, "collects": [f"f{n}"]}
        if n >= 5:
            screen["needs"] = sorted({f"f{n // 10 * 5}", f"f{n * 37 % (n // 5) * 5}"})
        if n % 4 == 3:
            screen["turns_away"] = [f"t{n}"]
            travelers.append({"name": f"T{n}", "weight": 1 + n * 11 % 17, "traits": [f"t{n}", "bags"]})
        screens.append(screen)
        step = {"screen": f"S{n}"}
        steps.append(branch({"has": "bags"}, step) if n % 5 == 1 else step)

    return {"screens": screens, "travelers": travelers, "arrangements": [{"name": "Long", "steps": steps}]}


def varied_countries(seed):
    """Some plan of 60 countries. Its first screen keeps everyone waiting, so there's a quicker order."""
    draw, plan = random.Random(seed), countries_plan(60, 160)
    welcome, steps = {"name": "Welcome", "seconds": 100}, plan["arrangements"][0]["steps"]

    def sometimes():
        return draw.random() < 0.5

    if sometimes():
        for screen in plan["screens"]:
            screen["seconds"] = draw.randint(1, 30)
        for traveler in plan["travelers"]:
            traveler["weight"] = draw.randint(1, 30)
    if sometimes():
        steps[61:] = [branch({"lacks": f"x{draw.randrange(10)}"}, step) for step in steps[61:]]
    if sometimes():
        draw.shuffle(steps)
    if sometimes():
        plan["screens"].append({"name": "Country?", "seconds": 3, "collects": [f"c{n}" for n in range(60)]})
        steps.insert(0, {"screen": "Country?"})
    if sometimes():
        steps[:] = [branch({"lacks": "local"}, *steps)]

    plan["screens"].append(welcome)
    steps.insert(0, {"screen": "Welcome"})
    return plan


def arrangement(path, position):
    return json.load(open(path))["arrangements"][position]


def suggest(plan, at_first, outcome):
    """Opens the plan and presses s, expecting each text in turn. Returns the new arrangement, and how
    long it took to come."""
    write_plan(plan, "plan.json")
    waits = play(["plan.json"], [("", at_first), ("s", outcome)])
    return arrangement("plan.json", 1), waits[1]


def editing_the_sample():
    play(["plan.json", "--sample"], [
        ("", "Average 137.7 s"),
        ("Jx", "it breaks a rule"),
        ("u]x", "Exported to flow.md"),
        ("4e!\r", "Checks first!"),
    ])
    assert open("flow.md").read().startswith("# Checks first\n")
    assert arrangement("plan.json", 1)["name"] == "Checks first!"


def exporting_a_large_plan():
    write_plan(large_plan(), "large.json")
    play(["large.json", "--export", "large.md"], [
        ("", f"Average {500 * LARGEST}.0 s"),
        ("s", "No quicker order was found."),
        ("J3", "Weight"),
        ("x", "Exported to large.md"),
    ])
    assert open("large.md").read().count("- **S") == 1000


def mending_a_plan_of_many_checks():
    write_plan(checked_plan(), "checked.json")
    play(["checked.json"], [("", "✓ valid"), ("d", "✗ 2 problems"), ("s", "✓ valid")])
    assert arrangement("checked.json", 1)["name"] == "Checked reordered"


def suggesting_in_time(count, outlook):
    suggested, seconds = suggest(unordered_plan(count), "Long ✓ valid", outlook)
    assert seconds < 2, f"it took {seconds:.1f} s"
    assert suggested["name"] == "Long reordered"


def suggesting_for_many_countries(countries, count, change, limit):
    plan = countries_plan(countries, count)
    suggested, seconds = suggest(plan, "A ✓ valid", f"Average {change}. A quicker order may exist.")
    assert seconds < limit, f"it took {seconds:.1f} s"
    steps = plan["arrangements"][0]["steps"]
    scans, rest = steps[:countries + 1], steps[countries + 1:]
    assert suggested["steps"] == scans + rest[::4] + [step for n, step in enumerate(rest) if n % 4]


def suggesting_for_varied_countries(seed):
    _, seconds = suggest(varied_countries(seed), "Outline", "A reordered ✓ valid")
    assert seconds < 2, f"it took {seconds:.1f} s"


def printing_last_in_a_large_plan():
    """Of 1,000 screens, a quarter are checks. Those that print collect nothing that another needs."""
    plan = unordered_plan(1000)
    printouts = [screen for screen in plan["screens"][2::5] if "turns_away" not in screen]
    for screen in printouts:
        screen["prints"] = True
    suggested, _ = suggest(plan, "problems", "Long reordered ✓ valid")
    assert suggested["steps"][-len(printouts):] == [{"screen": screen["name"]} for screen in printouts]


def work_apart_from_the_team():
    """Moves to an empty working folder, with another for plans at ../team."""
    os.mkdir("team")
    os.mkdir("elsewhere")
    os.chdir("elsewhere")


def delete_a_line_in_a_conflict(session, replacement=None):
    session.change_from_outside(replacement)
    session.send("d")
    wait_for(session.terminal, "Not saved")


def rescuing_a_large_plan_at_a_hangup():
    work_apart_from_the_team()
    with Session(large_plan(), "../team/large.json") as session:
        delete_a_line_in_a_conflict(session, replacement="{}")
        session.send(CLOSING)
        assert session.wait_for_exit() == -signal.SIGHUP
    assert open("../team/large.json").read() == "{}"
    assert len(arrangement("large.json.unsaved", 0)["steps"]) == 999
    play(["large.json.unsaved"], [("", "Large ✓ valid")])


def rescuing_past_taken_names(name):
    """The runtime's limits let a plan of any name be rescued to the working folder."""
    def expect_rescue_to(rescued):
        with Session(path=f"../team/{name}") as session:
            team = sorted(os.listdir("../team"))
            delete_a_line_in_a_conflict(session)
            session.send("q")
            said = read_to_end(session.terminal)
            assert session.wait_for_exit() == 1
        assert rescued.encode() in said and f"team/{rescued}".encode() not in said, said
        assert len(arrangement(rescued, 0)["steps"]) == 10
        assert sorted(os.listdir("../team")) == team

    work_apart_from_the_team()
    expect_rescue_to(f"{name}.unsaved")

    write_plan({}, "../other.json")
    os.mkdir(f"{name}.unsaved2")
    os.symlink("../team/missing", f"{name}.unsaved3")
    os.symlink("../other.json", f"{name}.unsaved4")
    expect_rescue_to(f"{name}.unsaved5")


# They run one at a time, since some are timed.
run_cases([
    (editing_the_sample,),
    (exporting_a_large_plan,),
    (mending_a_plan_of_many_checks,),
    (suggesting_in_time, 16, "No order is quicker."),
    (suggesting_in_time, 200, "A quicker order may exist."),
    (suggesting_for_many_countries, 80, 200, "16.1 s → 15.3 s", 2),
    (suggesting_for_many_countries, 100, 250, "16.5 s → 15.4 s", 5),
    *[(suggesting_for_varied_countries, seed) for seed in range(12)],
    (printing_last_in_a_large_plan,),
    (rescuing_a_large_plan_at_a_hangup,),
    *[(rescuing_past_taken_names, name) for name in ["p.json", ".p.json", "p.json.unsaved", "a plan*", "größe.json"]],
])
