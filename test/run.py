#!/usr/bin/env python3
"""Types into the built program on a terminal of its own: on the sample, and on plans that are far
larger than a real kiosk's."""
import json, os, random, signal

from driving import branch, countries_plan, launch, play, read_to_end, wait_for

LARGEST = 2**32 - 1


def large_plan():
    """1,000 screens under 100 traits, and 200 travelers, with the largest durations and weights.
    Each screen needs a fact that's collected both with and without the trait before its own."""
    screens, steps = [], []
    for n in range(1000):
        group = n // 10
        needs = [f"f{group - 1}"] if group else []
        screens.append({"name": f"S{n}", "seconds": LARGEST, "needs": needs, "collects": [f"f{group}"]})
        when = {"lacks" if n % 2 else "has": f"t{group}"}
        steps.append({"branch": {"when": when, "steps": [{"screen": f"S{n}"}]}})

    travelers = [{"name": f"T{n}", "weight": LARGEST, "traits": [f"t{n % 100}"]} for n in range(200)]
    return {"screens": screens, "travelers": travelers, "arrangements": [{"name": "Large", "steps": steps}]}


def checked_plan():
    """1,000 lines of screens that are only sound because of who was turned away before them."""
    screens, steps = [], []
    for n in range(200):
        screens += [
            {"name": f"Check {n}", "seconds": 1, "turns_away": [f"t{n}"]},
            {"name": f"Ask {n}", "seconds": 1, "collects": [f"f{n}"]},
            {"name": f"Print {n}", "seconds": 1, "needs": [f"f{n}"], "prints": True},
        ]
        asking = {"branch": {"when": {"lacks": f"t{n}"}, "steps": [{"screen": f"Ask {n}"}]}}
        steps += [{"screen": f"Check {n}"}, asking]
    for n in range(200):
        steps += [{"screen": f"Print {n}"}, {"screen": f"Check {n}"}, {"screen": f"Print {n}"}]

    return {"screens": screens, "arrangements": [{"name": "Checked", "steps": steps}]}


def unordered_plan(count):
    """One screen in four is a check with a traveler of its own, and most need an earlier fact."""
    screens, steps, travelers = [], [], []
    for n in range(count):
        screen = {"name": f"S{n}", "seconds": 1 + n * 7 % 30, "collects": [f"f{n}"]}
        if n >= 5:
            screen["needs"] = sorted({f"f{n // 10 * 5}", f"f{n * 37 % (n // 5) * 5}"})
        if n % 4 == 3:
            screen["turns_away"] = [f"t{n}"]
            travelers.append({"name": f"T{n}", "weight": 1 + n * 11 % 17, "traits": [f"t{n}", "bags"]})
        screens.append(screen)
        step = {"screen": f"S{n}"}
        steps.append({"branch": {"when": {"has": "bags"}, "steps": [step]}} if n % 5 == 1 else step)

    return {"screens": screens, "travelers": travelers, "arrangements": [{"name": "Long", "steps": steps}]}


def varied_countries(seed):
    """Some plan of 60 countries. Its first screen keeps everyone waiting, so there's a quicker order."""
    draw, plan = random.Random(seed), countries_plan(60, 160)
    welcome, steps = {"name": "Welcome", "seconds": 100}, plan["arrangements"][0]["steps"]

    def sometimes():
        return draw.random() < 0.5

    if sometimes():
        for screen in plan["screens"]:
            screen["seconds"] = draw.randint(1, 30)
        for traveler in plan["travelers"]:
            traveler["weight"] = draw.randint(1, 30)
    if sometimes():
        steps[61:] = [branch({"lacks": f"x{draw.randrange(10)}"}, step) for step in steps[61:]]
    if sometimes():
        draw.shuffle(steps)
    if sometimes():
        plan["screens"].append({"name": "Country?", "seconds": 3, "collects": [f"c{n}" for n in range(60)]})
        steps.insert(0, {"screen": "Country?"})
    if sometimes():
        steps[:] = [branch({"lacks": "local"}, *steps)]

    plan["screens"].append(welcome)
    steps.insert(0, {"screen": "Welcome"})
    return plan


play(["plan.json", "--sample"], [
    ("", "Average 137.7 s"),
    ("Jx", "it breaks a rule"),
    ("u]x", "Exported to flow.md"),
    ("4e!\r", "Checks first!"),
])
assert open("flow.md").read().startswith("# Checks first\n")
assert json.load(open("plan.json"))["arrangements"][1]["name"] == "Checks first!"

with open("large.json", "w") as file:
    json.dump(large_plan(), file)
play(["large.json", "--export", "large.md"], [
    ("", f"Average {500 * LARGEST}.0 s"),
    ("s", "No quicker order was found."),
    ("J3", "Weight"),
    ("x", "Exported to large.md"),
])
assert open("large.md").read().count("- **S") == 1000

with open("checked.json", "w") as file:
    json.dump(checked_plan(), file)
play(["checked.json"], [("", "✓ valid"), ("d", "✗ 2 problems"), ("s", "✓ valid")])
assert json.load(open("checked.json"))["arrangements"][1]["name"] == "Checked reordered"

for count, outlook in [(16, "No order is quicker."), (200, "A quicker order may exist.")]:
    with open("unordered.json", "w") as file:
        json.dump(unordered_plan(count), file)
    waits = play(["unordered.json"], [("", "Long ✓ valid"), ("s", outlook)])
    assert waits[1] < 2, f"a suggestion for {count} screens took {waits[1]:.1f} s"
    assert json.load(open("unordered.json"))["arrangements"][1]["name"] == "Long reordered"

for countries, count, change, limit in [(80, 200, "16.1 s → 15.3 s", 2), (100, 250, "16.5 s → 15.4 s", 5)]:
    plan = countries_plan(countries, count)
    with open("countries.json", "w") as file:
        json.dump(plan, file)
    waits = play(["countries.json"], [("", "A ✓ valid"), ("s", f"Average {change}. A quicker order may exist.")])
    assert waits[1] < limit, f"a suggestion for {countries} countries took {waits[1]:.1f} s"
    steps = plan["arrangements"][0]["steps"]
    scans, rest = steps[:countries + 1], steps[countries + 1:]
    expected = scans + rest[::4] + [step for n, step in enumerate(rest) if n % 4]
    assert json.load(open("countries.json"))["arrangements"][1]["steps"] == expected

times = []
for seed in range(12):
    with open("countries.json", "w") as file:
        json.dump(varied_countries(seed), file)
    times.append(play(["countries.json"], [("", "Outline"), ("s", "A reordered ✓ valid")])[1])
assert max(times) < 2, f"suggestions for 60 countries took {[round(time, 1) for time in times]} s"

# Of 1,000 screens, a quarter are checks. Those that print collect nothing that another needs.
printing = unordered_plan(1000)
printouts = [screen for screen in printing["screens"][2::5] if "turns_away" not in screen]
for screen in printouts:
    screen["prints"] = True
with open("printing.json", "w") as file:
    json.dump(printing, file)
play(["printing.json"], [("", "problems"), ("s", "Long reordered ✓ valid")])
suggested = json.load(open("printing.json"))["arrangements"][1]["steps"]
assert suggested[-len(printouts):] == [{"screen": screen["name"]} for screen in printouts]

# The terminal is closed during a conflict, on a plan that's outside the working folder.
os.mkdir("elsewhere")
os.chdir("elsewhere")
child, terminal = launch(["../large.json"])
wait_for(terminal, "Average")
with open("../large.json", "w") as file:
    file.write("{}")
os.write(terminal, b"d")
wait_for(terminal, "Not saved")
os.close(terminal)
assert os.waitstatus_to_exitcode(os.waitpid(child, 0)[1]) == -signal.SIGHUP
assert open("../large.json").read() == "{}"
assert len(json.load(open("large.json.unsaved"))["arrangements"][0]["steps"]) == 999
play(["large.json.unsaved"], [("", "Large ✓ valid")])

# The runtime's limits let a plan of any name be rescued to the working folder, past taken names.
os.mkdir("../team")
for name in ["p.json", ".p.json", "p.json.unsaved", "a plan*", "größe.json"]:
    play([f"../team/{name}", "--sample"], [("", "Average")])
    team = sorted(os.listdir("../team"))
    for rescued in [f"{name}.unsaved", f"{name}.unsaved5"]:
        child, terminal = launch([f"../team/{name}"])
        wait_for(terminal, "Average")
        with open(f"../team/{name}", "a") as file:
            file.write("\n")
        os.write(terminal, b"d")
        wait_for(terminal, "Not saved")
        os.write(terminal, b"q")
        said = read_to_end(terminal)
        assert os.waitstatus_to_exitcode(os.waitpid(child, 0)[1]) == 1
        assert rescued.encode() in said and f"team/{rescued}".encode() not in said, said
        assert len(json.load(open(rescued))["arrangements"][0]["steps"]) == 10
        assert sorted(os.listdir("../team")) == team
        if rescued.endswith("unsaved"):
            os.mkdir(f"{rescued}2")
            os.symlink("../team/missing", f"{rescued}3")
            os.symlink("../plan.json", f"{rescued}4")
    for ending in ["", "3", "4", "5"]:
        os.remove(f"{name}.unsaved{ending}")
