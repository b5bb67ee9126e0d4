#!/usr/bin/env python3
"""Plants known faults in a shot of 3,000 frames, and checks what the built program reports."""
import os
import subprocess
import sys

sys.dont_write_bytecode = True
import shot


def compare(*arguments):
    result = subprocess.run(
        [os.environ["PROGRAM"], "compare", *arguments], capture_output=True, text=True
    )
    assert result.stderr == "", result.stderr
    return result.returncode, [" ".join(line.split()) for line in result.stdout.splitlines()]


def expect_lines(lines, expected):
    for line in expected:
        assert line in lines, f"expected {line!r} in:\n" + "\n".join(lines)


# Frames 1500 to 1520 are a hold, which the sheet makes four frames longer.
approved = {n: shot.draw(1500 if 1500 <= n <= 1520 else n) for n in range(1, 3001)}
with open("holds", "w") as file:
    file.write("1500-1524\n")

order = list(approved)
del order[2800:2850]
order[2000], order[2400] = order[2400], order[2000]
order[1510:1510] = [1510] * 4
order[900], order[901] = order[901], order[900]
order.insert(600, 601)
del order[100]
new = [approved[n] for n in order]
new[1200] = shot.paint(bytearray(new[1200]), 100, 30, 20, 12, (0, 255, 0))

shot.deliver("approved", approved.values())
code, lines = compare("approved", "approved", "--holds", "holds")
assert (code, lines[-1]) == (1, "FAIL: 3000 identical, 1 missing hold"), lines
expect_lines(lines, ["missing hold: 1500-1524 wasn't lengthened from 21 frames to 25"])

with open("approved-holds", "w") as file:
    file.write("1500-1520\n")
code, lines = compare("approved", "approved", "--holds", "approved-holds")
assert (code, lines[-1]) == (0, "PASS: 3000 identical"), lines

shot.deliver("copied", new)
code, lines = compare("approved", "copied", "--holds", "holds")
assert code == 1
assert lines == """APPROVED NEW RESULT
1-100 1-100 identical
101 - dropped
102-601 101-600 identical
- 601 repeated: shows approved 601 again
602-900 602-900 identical
902 901 swapped, identical
901 902 swapped, identical
903-1200 903-1200 identical
1201 1201 corrupted: looks different at x 100-119 y 30-41
1202-1520 1202-1520 identical
- 1521-1524 held: hold 1500-1524, as the sheet intends
1521-2000 1525-2004 identical
2401 2005 swapped, identical
2002-2400 2006-2404 identical
2001 2405 swapped, identical
2402-2800 2406-2804 identical
2801-2850 - dropped
2851-3000 2805-2954 identical

slip: 1 frame early at approved 102-601
slip: 4 frames late at approved 1521-2800, as the sheet intends
slip: 46 frames early at approved 2851-3000

approved frames: 3000 (2949 matched, 51 unmatched)
new frames: 2954 (2949 matched, 5 unmatched)
FAIL: 51 dropped, 1 repeated, 4 swapped, 1 corrupted, 4 held, 2948 identical, 2 slips\
""".splitlines(), "\n".join(lines)

# In a new render no checksum agrees, so the same faults have to be found by appearance.
shot.deliver("rendered", (shot.with_grain(pixels, seed) for seed, pixels in enumerate(new)), 1001)
code, lines = compare("approved", "rendered", "--holds", "holds")
assert code == 1
expect_lines(lines, [
    "101 - dropped",
    "902 1901 swapped, alike: pixels differ across the frame",
    "1201 2201 corrupted: looks different at x 100-119 y 30-41; pixels differ across the frame",
    "2401 3005 swapped, alike: pixels differ across the frame",
    "2801-2850 - dropped",
    "renumbered: the new numbers start 1000 higher",
    "FAIL: 51 dropped, 1 repeated, 4 swapped, 1 corrupted, 2952 alike, 4 held, 2 slips",
])

# After a new grade no frame even looks alike, but the timing can still be followed.
grade = bytes(level * 9 // 10 + 5 for level in range(256))
shot.deliver("graded", (pixels.translate(grade) for pixels in new))
code, lines = compare("approved", "graded", "--holds", "holds")
assert code == 1
expect_lines(lines, [
    "101 - dropped",
    "2801-2850 - dropped",
    "FAIL: 51 dropped, 1 repeated, 2953 corrupted, 4 held, 2 slips",
])

# The sheet cuts 50 frames and the end of the hold, and regrades 200 frames, one of them held.
with open("orders", "w") as file:
    file.write("cut 101-150\ncut 1511-1520\nretake 2001-2200\n2100-2103\n")
ordered = [n for n in approved if not (101 <= n <= 150 or 1511 <= n <= 1520)]
ordered[ordered.index(2100) : ordered.index(2100)] = [2100] * 3
retaken = approved | {n: approved[n].translate(grade) for n in range(2001, 2201)}
shot.deliver("ordered", (retaken[n] for n in ordered), 1001)
code, lines = compare("approved", "ordered", "--holds", "orders")
assert (code, lines[-1]) == (0, "PASS: 3 held, 60 cut, 200 retaken, 2740 identical"), lines

code, lines = compare("approved", "approved", "--holds", "orders")
assert code == 1
assert lines[-1] == "FAIL: 60 uncut, 3000 identical, 1 missing hold, 1 missing retake", lines

# With --short, only the held frames split the retake, and the lines under the table stay.
full_code, full = compare("approved", "ordered", "--holds", "orders")
code, lines = compare("approved", "ordered", "--holds", "orders", "--short")
assert (code, lines[lines.index("") :]) == (full_code, full[full.index("") :]), lines
assert [line for line in lines if "retaken:" in line] == [
    "2001-2100 2941-3040 retaken: changed within x 0-159 y 0-95",
    "2101-2200 3044-3143 retaken: changed within x 0-159 y 0-95",
], lines

# A figure that's repainted as it moves keeps starting new rows, unless the report is short.
with open("repaint", "w") as file:
    file.write("retake 101-340\n")
moving = {n: shot.paint(shot.draw(n), n // 2 - 30, 30, 10, 12, (0, 255, 0)) for n in range(101, 341)}
shot.deliver("repainted", (approved | moving).values())
code, lines = compare("approved", "repainted", "--holds", "repaint", "--short")
assert code == 0
assert lines == """APPROVED NEW RESULT
1-100 1-100 identical
101-340 101-340 retaken: changed within x 20-149 y 30-41
341-3000 341-3000 identical

approved frames: 3000 (3000 matched, 0 unmatched)
new frames: 3000 (3000 matched, 0 unmatched)
PASS: 240 retaken, 2760 identical""".splitlines(), "\n".join(lines)
