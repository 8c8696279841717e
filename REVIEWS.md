# Reviews

## 2027-01-07, at eaf0d95
Two bugs, both seen in the built program. `countries.py`, at the end, makes their plans.

### 1. Unsaved edits are lost if the terminal is closed during a long suggestion
- **Input:** Run `python3 countries.py 80 200 > p.json`, and open p.json. From another shell, run `echo >> p.json`, as a colleague's change. Press 4, e, ! and Enter, which renames the arrangement, and wait for "Not saved". Press s, and while no key works, close the terminal or send SIGTERM.
- **Right answer:** p.json.unsaved has the plan, with the new name. README.md says that an unsaved plan is rescued when the program ends "by q, a signal or a closed terminal", and rule 7 in NOTES.md says that nobody's work is lost unannounced. Closing the terminal is just what someone does when a program seems stuck.
- **What it did:** It ended about 5 s after the signal, with no rescue file, and didn't print the plan. Every edit since the last good save was gone. After SIGTERM it said only `stopped: the grace period after a signal ran out`, and a line about blocked cores.
- It needs no conflict: with s pressed about 0.1 s after Enter, the rename was in no file either.
- It doesn't depend on bug 2. It also happened with the sample's "Today" copied under a branch for each of 80 airlines (1,200 screens), and with 66 airlines and s pressed three times. When the work ended within 5 s of the signal, the plan was rescued.

### 2. A suggestion takes up to minutes when a fact is collected under many branches
- **Input:** Open a plan from `countries.py`, and press s. Each country's branch has a passport scan and a visa check, and one more scan, nested under "without" each country, is for everyone else. The other screens need the passport, and a quarter of those are checks. The plan is valid.
- **Right answer:** A suggestion within seconds. README.md says under 1 s for 200 screens, even if nearly all are checks, and about 3 s for 1,000. The ticket for s asks for under 2 s on a typical outline of 200.
- **What it did:** No key worked for as long as the last column says. Checking the rules, as opening does, is quick on the same plans.

| Countries | Screens | Opening | s |
|-:|-:|-:|-:|
| 20 | 200 | 0.01 s | 0.3 s |
| 50 | 200 | 0.04 s | 4.6 s |
| 80 | 200 | 0.05 s | 13 s |
| 100 | 250 | 0.12 s | 46 s |
| 100 | 500 | 0.8 s | 306 s |

With the last scan under no branch, 80 countries and 200 screens took 0.4 s.

### For the owner to decide
README.md or NOTES.md names each of these gaps. Each was tried, and could hurt a user.
- **A suggestion can still print the pass before the payment, with no warning.** Welcome, Check pet, Print pass, Pay (pinned) becomes Check pet, Welcome, Print pass, Pay. With no pin, Welcome, Check pet, Print pass, Print tags (collects tag number), Attach tags (needs it), Pay also keeps Pay last, though paying before both printouts is valid and just as quick. Should s say so, or bring Pay forward in the second case?
- **Saved work can be overwritten without its author hearing of it.** One person renames an arrangement, and it's saved. A second makes an edit and presses W. The first then quits with exit code 0 and no message, and the rename is in no file.
- **A rescue has only the working folder.** If that can't be written (here, it had been removed) and the terminal is closed while "Not saved" is up, there's nowhere to print the plan, and the edits are lost.

### What else was tried, with no bug found
- s on 6,000 random plans of 1 to 60 lines, with pins, repeated screens, checks that print, ties, and weights of 0 and the largest, against a separate model. Up to 16 lines, the order was exactly the model's. Longer ones kept their lines, pins and rules, printed as late as they could, and were mended whenever that was possible.
- s on other shapes of plan: under 0.1 s at 200 screens for chains of facts, random branches and a flow for each airline, and under 5 s at 1,000.
- Files that are empty, cut short, doubled, nested in another or not a plan, or have a mistyped or repeated field or a byte-order mark. A plan or an export behind a link, a plan removed or replaced while open, a missing folder, two people at once, and a plan piped in.
- Rescue of an idle program after q, Ctrl-C, SIGINT, SIGTERM, SIGQUIT and a closed terminal, and after Ctrl-Z and then a kill or a hangup.
- Names with markup, joiners, emoji, Turkish, Greek and Japanese. Branches at and past the limit of 127 deep. 300 runs of 200 random keys and pastes, on terminals from 1×1 up, each undone back to the start.
- Outlines contrived to tangle 40 to 80 traits, which opened in under 3 s.

### countries.py
```python
import json, sys
countries, total = map(int, sys.argv[1:])
screens, steps, travelers = [], [], []
def screen(name, seconds, **duties):
    screens.append({"name": name, "seconds": seconds, **duties})
    return {"screen": name}
def branch(when, *inside): return {"branch": {"when": when, "steps": inside}}
other = screen("Scan other", 10, collects=["passport"])
for n in range(countries):
    scan = screen(f"Scan {n}", 10, collects=["passport"])
    visa = screen(f"Visa {n}", 5, needs=["passport"], turns_away=["no visa"])
    steps.append(branch({"has": f"c{n}"}, scan, visa))
    other = branch({"lacks": f"c{countries - 1 - n}"}, other)
    travelers.append({"name": f"C{n}", "weight": 10, "traits": [f"c{n}", "no visa"]})
steps.append(other)
for n in range(total - len(screens)):
    traits = [f"t{n}"] if n % 4 == 0 else []
    steps.append(screen(f"S{n}", 5, needs=["passport"], turns_away=traits))
    if traits: travelers.append({"name": f"T{n}", "weight": 1, "traits": traits})
print(json.dumps({"screens": screens, "travelers": travelers, "arrangements": [{"name": "A", "steps": steps}]}))
```

## 2027-01-07, second review, at 1262871
Two more ways to lose unsaved edits at the end, both seen in the built program, and neither in a suggestion. Each needs something else to have stalled, or a very quick second key. `ending.py`, at the end, shows them. The two bugs above are still there.

The right answer for both: p.json.unsaved has the plan, with the edit. README.md says that an unsaved plan is rescued when the program ends "by q, a signal or a closed terminal", and rule 7 in NOTES.md says that nobody's work is lost unannounced.

### 3. After q, a signal, Ctrl-C or closing the terminal loses the edits that were still to be saved
- **Input:** `python3 ending.py tmp/main quit`. Two people have p.json open, and the colleague's save is stuck, as on a slow shared folder (here, their program is stopped in the middle of it). Press 4, e, ZZZ and Enter, and q 0.1 s later. After 1 s, while the last save still waits its 2.5 s, close the terminal, press Ctrl-C or send SIGTERM.
- **What it did:** It ended at once, and printed nothing. The edit was in no file. With q alone the plan was rescued, and so it was with the signal alone (`ending.py tmp/main signal`).
- It needs no stuck colleague, though the timing is then tight. With "Not saved" up, Ctrl-C twice, or q and closing the terminal, lost every unsaved edit when they were about 1 ms apart. At 0.2 s apart they lost nothing, and nor did holding Ctrl-C down.

### 4. A signal loses the unsaved edits if the terminal has stopped taking output
- **Input:** `python3 ending.py tmp/main stalled`. Start the sample, run `echo >> p.json` as a colleague's change, press 4, e, ZZZ and Enter, and wait for "Not saved". Then the terminal stops taking output, as a hung one or a stalled SSH link does. Send SIGTERM or SIGHUP.
- **What it did:** It ended 10 to 12 s later, with no rescue file, though it had been idle. The same happened when the terminal just wasn't read, and its buffer filled. Closing the stalled terminal did rescue the plan, and Ctrl-S doesn't stall it.

### More on bug 1
It needs no suggestion. On `countries.py 100 500`, holding J for 3 s kept the program busy for 52 s, with saves only at 1 s and 20 s. Closing the terminal in that time ended it 5 s later, with no rescue.

### For the owner to decide
README.md or NOTES.md names the first three gaps. Each of these was tried, and could hurt a user.
- **A suggestion can put a branch above the question that decides it.** "Any bags?" (8 s, collects bags), then "with bags" holding Dangerous goods (10 s, a check that doesn't list bags as a need): s puts the branch first, and that's valid and is exported. Should a branch on a trait wait for a screen that collects the fact of the same name?
- **Nobody hears of a rescue after a closed terminal.** The next start shows the colleague's version, with no word of p.json.unsaved, so the edits look lost.
- **Tangled traits double the time to open at each step.** A contrived chain of branches, with three new traits a step, took 1.2 s at 16 steps, 23 s at 20, and 93 s at 22, which is about 70 screen lines.
- **A colleague's stuck save freezes our program at its next edit, with no warning.** No key worked, not even Ctrl-C, for the 18 s that it was left. SIGTERM or closing the terminal then rescued the plan.
- **A suggestion can raise the wasted time without saying so.** For Type name (40 s), Scan passport (which collects the name too) and Check visa, the average fell from 55.0 s to 53.1 s, and the waste rose from 2.6 s to 38.8 s.
- **A long session's memory grows with each edit.** With 10 arrangements, 2,000 moves took 0.5 GB at 200 screens, and 2.4 GB at 1,000.

### What else was tried, with no bug found
- 200 random editing sessions, typed slowly, all at once, and on terminals from 5×30 up, which gave the same files. Shift with the arrows, the forms and the help on small terminals.
- The order of options, `--`, and file names that aren't UTF-8, are 255 bytes long or look like patterns. Hard links, a link pointed elsewhere while open, a folder swapped, renamed or made later, and an export to a folder or a device.
- Plans with fractions, exponents, a step with two keys, Latin-1, UTF-16, CRLF, a lone surrogate, and deep empty branches. Two signals in a row.
- s with 10,000 travelers (1.2 s), and checks with up to 1,000 traits (under 1 s). An "else if" chain of 60 airlines took 0.4 s, and one of 120, with 480 screens, took 8 s.
- s on 300 random outlines of 18 to 22 lines, against an exact model. It found the best order for 293, and at worst the travelers who are turned away spent 3.5% longer.

### ending.py
```python
import glob, os, pty, select, signal, sys, tempfile, termios, time
main, case = os.path.abspath(sys.argv[1]), sys.argv[2]
os.chdir(tempfile.mkdtemp())
def start(*options):
    pid, tty = pty.fork()
    if pid == 0: os.execve(main, [main, "p.json", *options], {"TERM": "xterm"})
    termios.tcsetwinsize(tty, (30, 120))
    press(tty, "", 1)
    return pid, tty
def press(tty, keys, wait):
    os.write(tty, keys.encode())
    end = time.time() + wait
    while time.time() < end:
        if select.select([tty], [], [], 0.01)[0]: os.read(tty, 65536)
pid, tty = start("--sample")
if case == "stalled":
    with open("p.json", "a") as plan: plan.write("\n")
    press(tty, "4eZZZ\r", 2)
    termios.tcflow(os.open(f"/proc/{pid}/fd/1", os.O_WRONLY | os.O_NOCTTY), termios.TCOOFF)
else:
    other, other_tty = start()
    while True:  # Stop the colleague in the middle of a save.
        press(other_tty, "4e!\r", 0)
        end = time.time() + 2
        while not glob.glob(".p.json.*") and time.time() < end: pass
        os.kill(other, signal.SIGSTOP)
        press(other_tty, "", 0.1)
        if glob.glob(".p.json.*"): break
        os.kill(other, signal.SIGCONT)
    press(tty, "4eZZZ\r", 0.1)
    press(tty, "q" if case == "quit" else "", 1)
os.kill(pid, signal.SIGTERM)
os.waitpid(pid, 0)
if case != "stalled": os.kill(other, signal.SIGKILL)
print("The edit is in", [name for name in os.listdir() if "ZZZ" in open(name).read()])
```
