#!/usr/bin/env python3
"""Runs the built panel on the logs in examples/, and on a million events."""
import datetime
import fcntl
import os
import pathlib
import pty
import random
import re
import select
import shutil
import struct
import subprocess
import termios
import time

EXAMPLES = pathlib.Path(__file__).resolve().parent.parent / "examples"
DOWN, END, REDRAW = "\x1b[B", "\x1b[F", "\x0c"


def words(output):
    """The panel may move the cursor in place of drawing spaces."""
    return re.sub(r"(\x1b\[[0-9;?]*[a-zA-Z]|\s)+", " ", output.decode(errors="replace"))


class Panel:
    def __init__(self, *arguments):
        self.terminal, other_end = pty.openpty()
        fcntl.ioctl(other_end, termios.TIOCSWINSZ, struct.pack("HHHH", 30, 100, 0, 0))
        self.process = subprocess.Popen(
            [os.environ["PROGRAM"], *arguments], stdin=other_end, stdout=other_end,
            env={**os.environ, "TERM": "xterm"})
        os.close(other_end)

    def __enter__(self):
        return self

    def __exit__(self, *_):
        self.process.kill()
        self.process.wait()

    def expect(self, keys, *texts, redraws=True):
        """Types the keys, and waits until each of the texts has been drawn."""
        os.write(self.terminal, keys.encode())
        output, start = b"", time.monotonic()
        while not all(text in words(output) for text in texts):
            assert time.monotonic() - start < 100, f"{texts} weren't in {words(output)[-3000:]}"
            if select.select([self.terminal], [], [], 0.2)[0]:
                output += os.read(self.terminal, 1 << 16)
            elif redraws and (output or keys):
                os.write(self.terminal, REDRAW.encode())  # Otherwise only changes are sent.
        print(f"{time.monotonic() - start:5.2f} s  {texts[0]}")

    def expect_saved(self, keys, path):
        """Any key takes a notice away, so this waits for it without asking for a redraw."""
        self.expect(keys, f"Saved {path}", redraws=False)


def sample_home():
    with Panel(EXAMPLES / "hub.log", EXAMPLES / "devices.log") as panel:
        panel.expect("", "Findings (4)", "thermostat: comfort ⇄ eco", "lamp: daylight ⇄ dusk",
                     "daylight → dusk → daylight", "blinds: hasn't obeyed yet")
        panel.expect_saved(DOWN + "s", "fight-notes/fight-lamp-daylight-dusk-")
        panel.expect("d", "Findings (3, and 1 dismissed)")
    [saved] = pathlib.Path("fight-notes").glob("*.txt")
    assert "Length: 16 events in 8.350000 seconds" in saved.read_text(encoding="utf-8")


def sample_lounge():
    with Panel(EXAMPLES / "lounge.log", "--devices", EXAMPLES / "lounge.txt") as panel:
        panel.expect("", "Findings (1)", "Fight blinds: shade ⇄ sun", "dimmer 10 (55)",
                     "lamp on (unavailable)")
    with Panel(EXAMPLES / "lounge.log") as panel:
        panel.expect("", "Findings (1)", "heat: hasn't obeyed yet")


def sample_porch():
    logs = EXAMPLES / "porch-hub.log", EXAMPLES / "porch-lamp.log"
    with Panel(*logs, "--shift", f"{logs[1]}=+2s") as panel:
        panel.expect("", "Findings (1)", "Fight lamp: curfew ⇄ welcome 1× 10:00:40.400")
        panel.expect("\r", "3 10:00:08.400 +2s lamp reports on ← step 2")
    with Panel(*logs) as panel:
        panel.expect("", "Findings (0)", "no earlier c4")


def line(second, text):
    moment = datetime.datetime(2027, 1, 1) + datetime.timedelta(seconds=second)
    return f"{moment.isoformat()}Z {text}\n"


def shorter_example():
    """Two panels replace an example that has a tester's remark in it."""
    with open("loop.log", "w") as log:
        log.write(line(0, "rule a id=1") + line(9, "rule a cause=1"))

    arguments = "loop.log", "--notes", "ours"
    with Panel(*arguments) as first, Panel(*arguments) as second:
        first.expect("", "Findings (1)")
        first.expect_saved("s", "ours/loop-a-")
        [saved] = pathlib.Path("ours").iterdir()
        remarked = saved.read_bytes() + b"Seen on firmware 2.1 only.\r\n\xff"
        saved.write_bytes(remarked)
        saved.chmod(0o600)
        with open("loop.log", "a") as log:
            log.write(line(20, "rule a id=2") + line(21, "rule a cause=2"))
        for panel in first, second:
            panel.expect(END, "4 events")
        os.write(second.terminal, b"s")
        first.expect_saved("s", "ours/loop-a-")
        second.expect_saved("", "ours/loop-a-")

        # Each save is answered before the next, so that no panel is killed in the middle of one.
        second.expect(REDRAW, "4 events")
        second.expect_saved("s", "ours/loop-a-")

    old = saved.with_suffix(".old1.txt")
    assert set(saved.parent.iterdir()) == {saved, old} and b"in 1.000000" in saved.read_bytes()
    assert old.read_bytes() == remarked and old.stat().st_mode == saved.stat().st_mode


def million_events():
    """One unbroken chain, from which a third rule branches off at every turn."""
    with open("big-hub.log", "w") as hub, open("big-lamp.log", "w") as lamp:
        for turn in range(250_000):
            rule, value = [("wake", "on"), ("eco", "off")][turn % 2]
            hub.write(line(turn, f"rule {rule} id=r{turn} cause=s{turn - 1}"))
            hub.write(line(turn, f"command lamp {value} id=c{turn} cause=r{turn}"))
            lamp.write(line(turn, f"state lamp {value} id=s{turn} cause=c{turn}"))
            lamp.write(line(turn, f"rule notify cause=s{turn}"))

    def append(text):
        with open("big-hub.log", "a") as log:
            log.write(text)

    with Panel("big-hub.log", "big-lamp.log") as panel:
        panel.expect("", "1,000,000 events", "249997×", "249998×")
        panel.expect_saved("s", "fight-notes/fight-lamp-eco-wake-")
        append(line(249_998, "sensor door open"))
        panel.expect(END, "1,000,001 events")
        append(line(-1, "sensor door shut"))  # All the rest has to be worked out again.
        panel.expect(END, "1,000,002 events")
        panel.expect("\t\r", "What led to: lamp reports off", "749999")

    shifts = "--shift", "big-hub.log=-24h", "--shift", "big-lamp.log=-23h59m59.5s"
    with Panel("big-hub.log", "big-lamp.log", *shifts) as panel:
        panel.expect("", "1,000,002 events", "249997× 21:26:39.500")
        panel.expect("\t\r", "750000 21:26:39.000 -23h59m59.5s lamp reports off ← step 749999")


def rotated_million():
    """The hub's half of the million events is copied and emptied, and the lamp's is renamed."""
    for name in "big-hub.log.1", "big-lamp.log.1":
        pathlib.Path(name).write_text("")

    with Panel("big-hub.log.1", "big-lamp.log.1", "big-hub.log", "big-lamp.log") as panel:
        panel.expect("", "1,000,002 events", "249997×")
        shutil.copyfile("big-hub.log", "big-hub.log.1")
        pathlib.Path("big-hub.log").write_text(line(250_000, "sensor door open"))
        os.rename("big-lamp.log", "big-lamp.log.1")
        pathlib.Path("big-lamp.log").write_text(line(250_001, "sensor door shut"))
        with open("big-lamp.log.1", "a") as log:
            log.write(line(250_002, "sensor lux dark"))
        panel.expect(END, "1,000,005 events", "249997×", "lux senses dark")


def hubs_that_share_ids():
    """Ten hubs each count from 1, and take turns."""
    names = [f"hub{hub}.log" for hub in range(10)]
    for hub, name in enumerate(names):
        rule, value = [("wake", "on"), ("eco", "off")][hub % 2]
        with open(name, "w") as log:
            for turn in range(50_000):
                log.write(line(turn * 10 + hub, f"rule {rule} id={turn} by=timer"))
                log.write(line(turn * 10 + hub, f"state lamp {value} cause={turn}"))

    with Panel(*names) as panel:
        panel.expect("", "1,000,000 events", "Fight? lamp: eco ⇄ wake", "499997×")


def stopped_clock():
    """After a reboot, each of the hub's rules gives a reused id from a long chain of one time.
    Then many lines of one time share two ids."""
    ids = range(1, 100_001)
    for first, author in ("press wall on", "a person"), ("sensor wall on", "follow"):
        with open("tied-hub.log", "w") as hub, open("tied-dev.log", "w") as dev:
            dev.writelines(line(0, f"sensor lux {id} id={id}") for id in ids)
            dev.write(line(9, f"{first} id=0"))
            dev.writelines(line(9, f"sensor relay {id} id={id} cause={id - 1}") for id in ids)
            hub.writelines(line(9, f"rule follow id=r cause={id}") for id in reversed(ids))
            hub.write(line(10, "command fan on id=c cause=0") * 50_000)
            dev.write(line(10, "sensor fan on id=0 cause=c") * 50_000)
            dev.write(line(10, "state lamp on cause=r"))

        with Panel("tied-hub.log", "tied-dev.log") as panel:
            panel.expect("", "400,002 events", f"lamp on 00:00:10.000 {author}")


def loop_around_a_loop():
    """Every turn of a long loop closes another, which goes back to the very first line."""
    with open("nested.log", "w") as log:
        log.write(line(0, "rule outer id=0"))
        for turn in range(1, 500_000):
            log.write(line(turn, f"rule inner{turn % 2} id={turn} cause={turn - 1}"))
            log.write(line(turn, f"rule outer cause={turn}"))

    with Panel("nested.log") as panel:
        panel.expect("", "999,999 events", "Findings (3)", "inner1 → outer → inner1 250000×",
                     "inner0 → outer → inner1 → inner0 249999×")


def fading_dimmer():
    """A long fight whose last fade has half a million steps, and a number of a million digits."""
    with open("fading.txt", "w") as devices:
        devices.writelines(f"device{number} passing moving\n" for number in range(10_000))
        devices.write("* offline unavailable\n* ramps\n")

    with open("fading.log", "w") as log:
        for turn in range(100_000):
            rule, level = [("bright", 100), ("movie", 10)][turn % 2]
            log.write(line(turn, f"rule {rule} by=timer") + line(turn, f"command dimmer {level}"))
            log.write(line(turn, "state dimmer 55") + line(turn, "state dimmer unavailable"))
            zeros = "0"
            if turn == 99_999:
                log.writelines(line(turn, f"state dimmer 20.{step}") for step in range(500_000))
                zeros *= 1_000_000
            log.write(line(turn, f"state dimmer {level}.{zeros}"))

    with Panel("fading.log", "--devices", "fading.txt") as panel:
        panel.expect("", "1,000,000 events", "Findings (1)", "dimmer: bright ⇄ movie", "99997×")


def busy_home():
    """Hundreds of unrelated rules, with no stated links, fire too often for any chain to end."""
    chance = random.Random(1)
    with open("busy.log", "w") as log:
        for turn in range(100_000):
            change = f"device{chance.randrange(500)} {turn}"
            log.write(line(turn, f"rule rule{chance.randrange(300)}"))
            log.write(line(turn, f"command {change}") + line(turn, f"state {change}"))

    with Panel("busy.log") as panel:
        panel.expect("", "300,000 events", "Devices (500)")
        panel.expect(DOWN * 20 + "\r", "trace this step back")


sample_home()
sample_lounge()
sample_porch()
shorter_example()
million_events()
rotated_million()
hubs_that_share_ids()
stopped_clock()
loop_around_a_loop()
fading_dimmer()
busy_home()
