#!/usr/bin/env python3
"""Lists files whose headers run on for 64 MB, and checks that none is held whole."""
import os
import resource
import subprocess
import sys

MEGABYTES = 64
CUT = "unreadable: the file ends inside its header"

# Each file has a start, a filler that's repeated, and an end.
CASES = [
    (b"P5", b" ", b"1 1 255\na", "1x1 gray/255"),
    (b"P5 1", b"#\n", b"1 255\na", "1x1 gray/255"),
    (b"P5 1 1 ", b"0", b"255\na", "1x1 gray/255"),
    (b"P5 1 1 255#", b"x", b"\na", "1x1 gray/255"),
    (b"P5 ", b"9", b" 1 255\na", "unreadable: the header has an impossible size or white level"),
    (b"P6\n# made by", b"\0", b"", CUT),
]

os.mkdir("frames")
for start, filler, end, expected in CASES:
    with open("frames/1.ppm", "wb") as file:
        file.write(start)
        for _ in range(MEGABYTES):
            file.write(filler * (2**20 // len(filler)))
        file.write(end)

    result = subprocess.run([os.environ["PROGRAM"], "list", "frames"], capture_output=True, text=True)
    assert result.stdout.endswith(f" {expected}\n"), result

    unit = 1 if sys.platform == "darwin" else 1024
    peak_megabytes = unit * resource.getrusage(resource.RUSAGE_CHILDREN).ru_maxrss // 2**20
    assert peak_megabytes < MEGABYTES / 2, (start, filler, peak_megabytes)
