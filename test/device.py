#!/usr/bin/env python3
"""Writes dumps from README.md's layout alone, and reads them back on the built viewer's screen.

SLOTS sets the size of the large dumps.
"""
import collections
import csv
import fcntl
import gzip
import os
import pty
import random
import re
import resource
import select
import struct
import subprocess
import termios
import time
import zlib

PROGRAM = os.environ["PROGRAM"]
SEVERITIES = ["debug", "info", "warning", "fault"]


def save_dump(path, events, capacity, slots, oldest_slot):
    """`events` has a name, a severity and a count of writes for each. `slots` is in write order."""
    out = bytearray(b"ERNG")
    out += struct.pack("<HHIII", 1, len(events), capacity, len(slots) // 12, oldest_slot)
    for name, severity, written in events:
        stored = name if isinstance(name, bytes) else name.encode()
        out += struct.pack("<32sHHI", stored, severity, written & 0xFFFF, written >> 16)
    slots = slots.ljust(capacity * 12, b"\xff")
    split = (capacity - oldest_slot) * 12
    out += slots[split:] + slots[:split]
    with open(path, "wb") as file:
        file.write(out + struct.pack("<I", zlib.crc32(out)))


def slot(ms, event, value):
    return ms.to_bytes(6, "little") + struct.pack("<HI", event, value)


def clock(ms):
    days, hours, minutes = ms // 86_400_000, ms // 3_600_000 % 24, ms // 60_000 % 60
    return f"{days}d {hours:02}:{minutes:02}:{ms // 1000 % 60:02}.{ms % 1000:03}"


def contents(path):
    with open(path, "rb") as file:
        return file.read()


class Viewer:
    def __init__(self, path):
        self.keyboard, terminal = pty.openpty()
        fcntl.ioctl(terminal, termios.TIOCSWINSZ, struct.pack("4H", 24, 80, 0, 0))
        self.process = subprocess.Popen([PROGRAM, path], stdin=terminal, stdout=terminal)
        os.close(terminal)
        self.wait_for("slots used")

    def press(self, keys, *texts):
        # Only changes are drawn, so Ctrl-L asks for the whole screen.
        os.write(self.keyboard, keys.encode() + b"\x0c")
        self.wait_for(*texts)

    def save(self, name):
        """Returns the saved file's rows, as Python's own CSV reader gets them."""
        self.press(f"w{name}", f"Save as: {name}")
        self.press("\r", "w save")
        with open(name, encoding="utf-8", newline="") as file:
            rows = csv.reader(file, strict=True)
            assert next(rows) == ["boot", "time", "severity", "event", "value"]
            yield from rows

    def wait_for(self, *texts):
        output, words, start = b"", "", time.monotonic()
        while not all(f" {text} " in words for text in texts):
            if not select.select([self.keyboard], [], [], 60)[0]:
                self.process.kill()
                raise AssertionError(f"expected {texts}, but saw {words}")
            output += os.read(self.keyboard, 65536)
            unstyled = re.sub(r"\x1b\[[0-9;]*m", "", output.decode(errors="replace"))
            plain = re.sub(r"\x1b\[[0-9;?]*[A-Za-z]|┃", " ", unstyled)
            words = f" {' '.join(plain.split())} "
        print(f"{time.monotonic() - start:6.2f} s  {texts[0]}")

    def cancel(self):
        # Nothing may follow Esc at once, or the two are read as Alt and a key.
        os.write(self.keyboard, b"\x1b")
        self.wait_for("w save")

    def quit(self):
        os.write(self.keyboard, b"q")
        try:
            while os.read(self.keyboard, 65536):
                pass
        except OSError:
            pass  # This is how a read says that the program has closed the terminal.
        assert self.process.wait() == 0


def check_against_a_plain_device():
    names = ["tick", "radio_tx", "battery_low", "brownout"]  # One for each severity.
    writes = random.Random(1).choices(range(4), weights=[20000, 30, 3, 1], k=140_000)
    written = collections.Counter(writes)

    def kept_by(capacity):
        ring = []
        for event in writes:
            ring.append(event)
            if len(ring) > capacity:
                ring.remove(min(ring))
        return ring

    def summary(ring):
        return [
            f"{name} {SEVERITIES[event]} {written[event]:,} {ring.count(event):,} "
            f"{written[event] - ring.count(event):,} {written[event] >> 16}"
            for event, name in enumerate(names)
        ]

    ring = kept_by(100)
    events = [(name, event, written[event]) for event, name in enumerate(names)]
    slots = b"".join(slot(at * 1000, event, at) for at, event in enumerate(ring))
    save_dump("small.ring", events, 100, slots, 37)

    viewer = Viewer("small.ring")
    viewer.press("", f"0d 00:01:39.000 {SEVERITIES[ring[99]]} {names[ring[99]]} 99")
    viewer.press("\t", *summary(ring))
    viewer.press("r12\r", *summary(kept_by(12)))

    severe = written[2] + written[3]
    viewer.press("\t", f"fault {written[3]} 0 start {written[3]}")
    viewer.press("rwarning\r", f"warning {written[2]} 0 start {severe}", f"{severe} slots used")
    viewer.press("rdebug\r", "That needs 140,000 slots, and the device has 100.")
    viewer.press("\x15100\r", f"debug {written[0]:,} {written[0]:,} never 140,000")
    viewer.quit()


def check_a_large_dump():
    count, types, most = int(os.environ.get("SLOTS", 1_000_000)), 65_535, 2**48 - 1
    events = [(f"event_{event}", 0, most) for event in range(types - 1)]
    slots = b"".join(slot(at * 1000, at % (types - 1), 0) for at in range(count - 1))
    slots += slot(2**48 - 1, types - 1, 2**32 - 1)
    save_dump("large.ring", events + [("brownout", 3, 1)], count, slots, count - 1)

    def totals(retained):
        written = most * (types - 1) + 1
        return f"{written:,} written = {retained:,} retained + {written - retained:,} lost"

    viewer = Viewer("large.ring")
    viewer.press("", totals(count), "3257812d 05:31:50.655 fault brownout 4294967295")
    viewer.press("t1d\r", "1d 00:00:00.000 debug event_20866 0")
    viewer.press("rdebug\r", f"That needs {most * (types - 1) + 1:,} slots,")
    viewer.press("\x151000\r", totals(1000), "Complete from here on.")
    viewer.press("\t", f"event_0 {most:,} 0 {most:,}")
    viewer.press("/brwn\r", "1 written = 1 retained + 0 lost")
    viewer.press("\t", "Severity Written Lost", "fault 1 0")
    viewer.press("\r", "fault brownout 4294967295", "Complete from here on.")
    viewer.quit()


def check_a_boot_for_every_entry():
    count, latest = int(os.environ.get("SLOTS", 1_000_000)), 2**48 - 1
    slots = b"".join(slot(latest - at, at % 2, at) for at in range(count))
    events = [("brownout", 3, (count + 1) // 2), ("tick", 0, count // 2)]
    save_dump("boots.ring", events, count, slots, count // 3)

    viewer = Viewer("boots.ring")
    viewer.press("", "Boot Time Severity Event Value", f"{count} 3257812d")
    saved = 0
    for at, row in enumerate(viewer.save("boots.csv")):
        name, severity, _ = events[at % 2]
        assert row == [str(at + 1), clock(latest - at), SEVERITIES[severity], name, str(at)], row
        saved += 1
    assert saved == count
    viewer.press(f"tb{count + 1} 00:10\r", f"Type a boot from 1 to {count}.")
    viewer.press("\x15b500 00:10\r", "500 3257812d 05:31:50.156 debug tick 499")
    viewer.press("/brwn\r", "499 3257812d 05:31:50.157 fault brownout 498")
    viewer.press("tb500 00:10\r", "Boot 500 has no entries shown.")
    viewer.press("\x15b1 00:10\r", "1 3257812d 05:31:50.655 fault brownout 0")
    last = (count - 1) // 2 * 2 + 1
    viewer.press("r1\r", f"{last} 3257812d")
    viewer.press("\t\t", f"{(count + 1) // 2 - 1:,} b{last} 3257812d")
    viewer.press("rfault\r", f"fault {(count + 1) // 2:,} 0 start")
    viewer.press("\r", "1 3257812d 05:31:50.655 fault brownout 0", "Complete from here on.")
    viewer.quit()


def check_the_sample():
    with open("sample.ring", "wb") as file:
        subprocess.run([PROGRAM, "--sample"], stdout=file, check=True)
    viewer = Viewer("sample.ring")
    viewer.press("\t\t", "debug 215,968 215,597 2d 23:52:19.164 216,621")
    viewer.press("\x1b[B" * 3 + "\r", "2d 23:52:19.164 debug radio_poll", "Complete from here on.")
    viewer.press("\x1b[A", "May be missing here: debug.")
    viewer.press("/brwn\r", "11 written = 11 retained + 0 lost")
    viewer.quit()


def check_saving_beside_dumps():
    names = ['valve "B", stuck', "two\r\nlines", "ไฟดับ"]
    slots = b"".join(slot(at * 1000, at % 3, at) for at in range(300))
    os.makedirs("archive")
    os.makedirs("desk")
    save_dump("archive/pump.ring", [(name, 2, 100) for name in names], 300, slots, 7)
    dump = contents("archive/pump.ring")

    # The viewer may edit the folder that it starts in, and this dump is linked in from outside it.
    os.chdir("desk")
    os.symlink("../archive/pump.ring", "latest.ring")
    os.link("../archive/pump.ring", "pump.ring")
    os.mkfifo("pipe")
    with open("pump.ring.gz", "wb") as file:
        file.write(gzip.compress(dump))
    viewer = Viewer("latest.ring")
    viewer.press("wlatest.ring\r", "Can't save latest.ring: it's a symbolic link,")
    viewer.press("\x15pump.ring\r", "Can't save pump.ring: it's a dump,")
    viewer.press("\x15pump.ring.gz\u00a0\r", "Can't save pump.ring.gz: it's already there,")
    viewer.press("\x15pipe\r", "Can't save pipe: it's a pipe,")
    viewer.cancel()
    assert list(viewer.save("a.csv")) == [
        ["1", clock(at * 1000), "warning", names[at % 3], str(at)] for at in range(300)
    ]

    # With this limit, the next save fails partway through.
    earlier = contents("a.csv")
    resource.prlimit(viewer.process.pid, resource.RLIMIT_FSIZE, (5000, 5000))
    viewer.press("wa.csv\r", "Can't save a.csv: it's too large.")
    viewer.cancel()
    viewer.quit()
    assert contents("a.csv") == earlier
    assert contents("latest.ring") == contents("pump.ring") == dump
    assert gzip.decompress(contents("pump.ring.gz")) == dump
    assert sorted(os.listdir()) == ["a.csv", "latest.ring", "pipe", "pump.ring", "pump.ring.gz"]
    os.chdir("..")


def check_odd_names():
    types = 65_535
    events = [(b"" if event % 2 else b"\xff" * 32, event % 4, 1) for event in range(types)]
    save_dump("odd.ring", events, types, b"".join(slot(at, at, at) for at in range(types)), 0)

    viewer = Viewer("odd.ring")
    viewer.press("/\u3000\r", "All events: 65,535 written = 65,535 retained + 0 lost")
    names = [row[3] for row in viewer.save("odd.csv")]
    assert names == [f"event_{at}" if at % 2 else "\ufffd" * 32 for at in range(types)]
    viewer.press("/evnt\u200b65533\r", "info event_65533 65533", "1 written = 1 retained + 0 lost")
    viewer.quit()


check_against_a_plain_device()
check_a_large_dump()
check_a_boot_for_every_entry()
check_the_sample()
check_odd_names()
check_saving_beside_dumps()
