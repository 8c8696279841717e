"""What the scripts share: running their cases, typing into the built program on a terminal of its own,
and building plans."""
import fcntl, json, multiprocessing, os, pty, re, select, struct, sys, tempfile, termios, time, traceback

PROGRAM = os.path.abspath(os.environ["PROGRAM"])
REDRAW = b"\x0c"


def run_cases(cases, at_once=1):
    """A case is a function and its arguments, and starts in an empty working folder. To run only some,
    name their functions, as in `PROGRAM=tmp/main test/run.py editing_the_sample`."""
    chosen = [case for case in cases if not sys.argv[1:] or case[0].__name__ in sys.argv[1:]]
    assert chosen, "no case has that name"
    with multiprocessing.get_context("fork").Pool(at_once) as pool:
        failures = [failure for failure in pool.imap(failure_of, chosen) if failure]
    assert not failures, "\n".join([f"{len(failures)} of {len(chosen)} cases failed:", *failures])


def failure_of(case):
    check, *arguments = case
    top = os.getcwd()
    with tempfile.TemporaryDirectory(dir=top) as folder:
        os.chdir(folder)
        try:
            check(*arguments)
        except AssertionError as failure:
            line = traceback.extract_tb(failure.__traceback__)[1].lineno
            return f"{check.__name__} {arguments}, at line {line}: {failure}"
        finally:
            os.chdir(top)


def wait_for(terminal, text):
    wanted, output, deadline = text.replace(" ", "").encode(), b"", time.monotonic() + 30
    while wanted not in re.sub(rb"\x1b\[[0-9;?]*[a-zA-Z]| ", b"", output):
        assert time.monotonic() < deadline, f"it didn't show {text!r}, but {output[-3000:]!r}"
        if select.select([terminal], [], [], 0.3)[0]:
            output += os.read(terminal, 1 << 16)
        elif output:
            os.write(terminal, REDRAW)  # A frame sends only what changed, which may split the text.


def read_to_end(terminal):
    output = b""
    try:
        while chunk := os.read(terminal, 1 << 16):
            output += chunk
    except OSError:
        pass
    return output


def launch(arguments):
    child, terminal = pty.fork()
    if child == 0:
        fcntl.ioctl(0, termios.TIOCSWINSZ, struct.pack("HHHH", 24, 80, 0, 0))
        os.execv(PROGRAM, [PROGRAM, *arguments])
    os.set_inheritable(terminal, False)  # A later child would keep it from closing.
    return child, terminal


def play(arguments, moves):
    """Types each group of keys and waits for its text to show. Then it quits, and returns the waits."""
    child, terminal = launch(arguments)
    waits = []
    for keys, text in moves:
        start = time.monotonic()
        os.write(terminal, keys.encode())
        wait_for(terminal, text)
        waits.append(time.monotonic() - start)

    os.write(terminal, b"q")
    read_to_end(terminal)  # It can't end while the terminal's buffer is full.
    assert os.waitpid(child, 0)[1] == 0, "it didn't end cleanly"
    return waits


def write_plan(plan, path):
    with open(path, "w") as file:
        json.dump(plan, file)


def branch(when, *steps):
    return {"branch": {"when": when, "steps": list(steps)}}


def countries_plan(countries, screen_count):
    """A passport is scanned under a branch for each country, and under one for all the others.
    Every other screen needs it."""
    screens, steps, travelers = [], [], []

    def screen(name, seconds, **duties):
        screens.append({"name": name, "seconds": seconds, **duties})
        return {"screen": name}

    other = screen("Scan other", 10, collects=["passport"])
    for n in range(countries):
        scan = screen(f"Scan {n}", 10, collects=["passport"])
        visa = screen(f"Visa {n}", 5, needs=["passport"], turns_away=["no visa"])
        steps.append(branch({"has": f"c{n}"}, scan, visa))
        other = branch({"lacks": f"c{countries - 1 - n}"}, other)
        travelers.append({"name": f"C{n}", "weight": 10, "traits": [f"c{n}", "no visa"]})
    steps.append(other)
    for n in range(screen_count - len(screens)):
        traits = [f"t{n}"] if n % 4 == 0 else []
        steps.append(screen(f"S{n}", 5, needs=["passport"], turns_away=traits))
        if traits:
            travelers.append({"name": f"T{n}", "weight": 1, "traits": traits})

    return {"screens": screens, "travelers": travelers, "arrangements": [{"name": "A", "steps": steps}]}
