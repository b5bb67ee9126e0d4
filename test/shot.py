"""Renders a bouncing ball, for the scripts in this folder.

`python3 test/shot.py FOLDER` makes the small demo that README.md uses.
"""
import functools
import math
import os
import random
import sys

WIDTH, HEIGHT = 160, 96
ROW = 3 * WIDTH
SKY = b"".join(bytes((90 + y, 140 + y, 240)) * WIDTH for y in range(HEIGHT))


def paint(pixels, x, y, width, height, color):
    for row in range(y, y + height):
        pixels[row * ROW + 3 * x : row * ROW + 3 * (x + width)] = bytes(color) * width
    return pixels


def draw(time):
    """Draws the ball at this time, and a cloud that drifts far more slowly."""
    pixels = bytearray(SKY)
    paint(pixels, time // 25 % 130, 4, 30, 6, (250, 250, 250))
    x = round(72 + 70 * math.sin(time / 23))
    y = round(80 - 66 * abs(math.sin(time / 7.3)))
    return paint(pixels, x, y, 14, 14, (150, 20, 20))


@functools.cache
def low_bits():
    return int.from_bytes(b"\1" * len(SKY), "big")


def with_grain(pixels, seed):
    """Flips the lowest bit of half of the samples, as another render would."""
    grain = random.Random(seed).getrandbits(8 * len(pixels)) & low_bits()
    return (int.from_bytes(pixels, "big") ^ grain).to_bytes(len(pixels), "big")


def deliver(folder, frames, first_number=1):
    os.makedirs(folder)
    for number, pixels in enumerate(frames, first_number):
        with open(f"{folder}/shot.{number:04}.ppm", "wb") as file:
            file.write(b"P6\n%d %d\n255\n" % (WIDTH, HEIGHT) + pixels)


def make_demo(folder):
    approved = {number: draw(number) for number in range(1, 49)}
    order = [*range(1, 6), *range(7, 13), 12, *range(13, 20), 21, 20, *range(22, 41), 40, 40, 40]
    new = [bytearray(approved[number]) for number in [*order, *range(41, 49)]]
    paint(new[27], 100, 30, 20, 12, (0, 255, 0))
    new[30][0] ^= 1
    new[33] = new[33][:1000]
    deliver(f"{folder}/approved", approved.values())
    deliver(f"{folder}/new", new)
    with open(f"{folder}/holds.txt", "w") as file:
        file.write("40-43  # the ball hangs in the air\n")


if __name__ == "__main__":
    make_demo(sys.argv[1])
