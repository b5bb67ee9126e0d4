#!/usr/bin/env python3
"""Compares 200 frames that one core reads, and checks that each is read once and none is kept."""
import os
import resource
import subprocess

WIDTH, HEIGHT, COUNT = 640, 360, 100

if not os.path.exists("/proc/self/io"):
    with open(os.environ["SKIP_FILE"], "w") as file:
        file.write("this system doesn't count the bytes that a process reads")
    raise SystemExit


def bytes_read():
    """Linux adds a child's count to its parent's when the child ends."""
    with open("/proc/self/io") as counts:
        return int(counts.readline().split()[1])


total_bytes = 0
for folder in ["approved", "new"]:
    os.mkdir(folder)
    for number in range(COUNT):
        with open(f"{folder}/{number}.ppm", "wb") as file:
            total_bytes += file.write(b"P6 %d %d 255\n" % (WIDTH, HEIGHT))
            total_bytes += file.write(bytes([number]) * 3 * WIDTH * HEIGHT)

before = bytes_read()
result = subprocess.run(
    [os.environ["PROGRAM"], "compare", "approved", "new"], capture_output=True, text=True
)
assert (result.returncode, result.stdout.splitlines()[-1]) == (0, "PASS: 100 identical"), result

# Reading even one frame again would go over this.
assert total_bytes <= bytes_read() - before < total_bytes + 3 * WIDTH * HEIGHT
peak_bytes = 1024 * resource.getrusage(resource.RUSAGE_CHILDREN).ru_maxrss
assert peak_bytes < total_bytes / 3, peak_bytes
