# Reviews

## 2027-01-07, at eaf0d95
Two bugs, both seen in the built program. `countries.py`, at the end, makes their plans.

### 1. Unsaved edits are lost if the terminal is closed during a long suggestion
- **Input:** Run `python3 countries.py 80 200 > p.json`, and open p.json. From another shell, run `echo >> p.json`, as a colleague's change. Press 4, e, ! and Enter, which renames the arrangement, and wait for "Not saved". Press s, and while no key works, close the terminal or send SIGTERM.
- **Right answer:** p.json.unsaved has the plan, with the new name. README.md says that an unsaved plan is rescued when the program ends "by q, a signal or a closed terminal", and rule 7 in NOTES.md says that nobody's work is lost unannounced. Closing the terminal is just what someone does when a program seems stuck.
- **What it did:** It ended about 5 s after the signal, with no rescue file, and didn't print the plan. Every edit since the last good save was gone. After SIGTERM it said only `stopped: the grace period after a signal ran out`, and a line about blocked cores.
- It needs no conflict: with s pressed about 0.1 s after Enter, the rename was in no file either.
- It doesn't depend on bug 2. It also happened with the sample's "Today" copied under a branch for each of 80 airlines (1,200 screens), and with 66 airlines and s pressed three times. When the work ended within 5 s of the signal, the plan was rescued.

### 2. A suggestion takes up to minutes when a fact is collected under many branches
- **Input:** Open a plan from `countries.py`, and press s. Each country's branch has a passport scan and a visa check, and one more scan, nested under "without" each country, is for everyone else. The other screens need the passport, and a quarter of those are checks. The plan is valid.
- **Right answer:** A suggestion within seconds. README.md says under 1 s for 200 screens, even if nearly all are checks, and about 3 s for 1,000. The ticket for s asks for under 2 s on a typical outline of 200.
- **What it did:** No key worked for as long as the last column says. Checking the rules, as opening does, is quick on the same plans.

| Countries | Screens | Opening | s |
|-:|-:|-:|-:|
| 20 | 200 | 0.01 s | 0.3 s |
| 50 | 200 | 0.04 s | 4.6 s |
| 80 | 200 | 0.05 s | 13 s |
| 100 | 250 | 0.12 s | 46 s |
| 100 | 500 | 0.8 s | 306 s |

With the last scan under no branch, 80 countries and 200 screens took 0.4 s.

### For the owner to decide
README.md or NOTES.md names each of these gaps. Each was tried, and could hurt a user.
- **A suggestion can still print the pass before the payment, with no warning.** Welcome, Check pet, Print pass, Pay (pinned) becomes Check pet, Welcome, Print pass, Pay. With no pin, Welcome, Check pet, Print pass, Print tags (collects tag number), Attach tags (needs it), Pay also keeps Pay last, though paying before both printouts is valid and just as quick. Should s say so, or bring Pay forward in the second case?
- **Saved work can be overwritten without its author hearing of it.** One person renames an arrangement, and it's saved. A second makes an edit and presses W. The first then quits with exit code 0 and no message, and the rename is in no file.
- **A rescue has only the working folder.** If that can't be written (here, it had been removed) and the terminal is closed while "Not saved" is up, there's nowhere to print the plan, and the edits are lost.

### What else was tried, with no bug found
- s on 6,000 random plans of 1 to 60 lines, with pins, repeated screens, checks that print, ties, and weights of 0 and the largest, against a separate model. Up to 16 lines, the order was exactly the model's. Longer ones kept their lines, pins and rules, printed as late as they could, and were mended whenever that was possible.
- s on other shapes of plan: under 0.1 s at 200 screens for chains of facts, random branches and a flow for each airline, and under 5 s at 1,000.
- Files that are empty, cut short, doubled, nested in another or not a plan, or have a mistyped or repeated field or a byte-order mark. A plan or an export behind a link, a plan removed or replaced while open, a missing folder, two people at once, and a plan piped in.
- Rescue of an idle program after q, Ctrl-C, SIGINT, SIGTERM, SIGQUIT and a closed terminal, and after Ctrl-Z and then a kill or a hangup.
- Names with markup, joiners, emoji, Turkish, Greek and Japanese. Branches at and past the limit of 127 deep. 300 runs of 200 random keys and pastes, on terminals from 1×1 up, each undone back to the start.
- Outlines contrived to tangle 40 to 80 traits, which opened in under 3 s.

### countries.py
```python
import json, sys
countries, total = map(int, sys.argv[1:])
screens, steps, travelers = [], [], []
def screen(name, seconds, **duties):
    screens.append({"name": name, "seconds": seconds, **duties})
    return {"screen": name}
def branch(when, *inside): return {"branch": {"when": when, "steps": inside}}
other = screen("Scan other", 10, collects=["passport"])
for n in range(countries):
    scan = screen(f"Scan {n}", 10, collects=["passport"])
    visa = screen(f"Visa {n}", 5, needs=["passport"], turns_away=["no visa"])
    steps.append(branch({"has": f"c{n}"}, scan, visa))
    other = branch({"lacks": f"c{countries - 1 - n}"}, other)
    travelers.append({"name": f"C{n}", "weight": 10, "traits": [f"c{n}", "no visa"]})
steps.append(other)
for n in range(total - len(screens)):
    traits = [f"t{n}"] if n % 4 == 0 else []
    steps.append(screen(f"S{n}", 5, needs=["passport"], turns_away=traits))
    if traits: travelers.append({"name": f"T{n}", "weight": 1, "traits": traits})
print(json.dumps({"screens": screens, "travelers": travelers, "arrangements": [{"name": "A", "steps": steps}]}))
```
