#!/usr/bin/env python3
"""Compares frames of 53 MB, and checks that each is read once and that none is held whole."""
import os
import resource
import subprocess

WIDTH, HEIGHT = 4096, 2160


def write_frame(path, level, last_sample):
    """Writes a flat 12-bit picture, a row at a time so that this script stays small too."""
    row = level.to_bytes(2, "big") * 3 * WIDTH
    os.makedirs(os.path.dirname(path), exist_ok=True)
    with open(path, "wb") as file:
        file.write(b"P6 %d %d 4095\n" % (WIDTH, HEIGHT))
        for _ in range(HEIGHT - 1):
            file.write(row)
        file.write(row[:-2] + last_sample.to_bytes(2, "big"))


def bytes_read():
    """Linux adds a child's count to its parent's when the child ends."""
    with open("/proc/self/io") as counts:
        return int(counts.readline().split()[1])


write_frame("approved/1.ppm", 1000, 1000)
write_frame("approved/2.ppm", 2000, 2000)
write_frame("new/1.ppm", 1000, 1001)
write_frame("new/2.ppm", 2000, 4096)
frame_bytes = os.path.getsize("new/1.ppm")

can_count = os.path.exists("/proc/self/io")
before = bytes_read() if can_count else 0
result = subprocess.run(
    [os.environ["PROGRAM"], "compare", "approved", "new"], capture_output=True, text=True
)
assert result.returncode == 1, result
assert result.stdout.splitlines()[1:3] == [
    "1         1    alike: pixels differ at x 3840-4095 y 2025-2159",
    "2         2    corrupted: can't read the new frame, as a sample is above the header's white level",
], result.stdout

if can_count:
    assert bytes_read() - before < 4.1 * frame_bytes
    peak_bytes = 1024 * resource.getrusage(resource.RUSAGE_CHILDREN).ru_maxrss
    assert peak_bytes < frame_bytes, peak_bytes
