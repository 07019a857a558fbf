"""Reads the pixels of a screenshot."""
import struct
import zlib
from collections import Counter


def paeth(left, above, corner):
    return min(left, above, corner, key=lambda near: abs(left + above - corner - near))


def decode_png(png):
    """Returns the picture's rows, each a list of (red, green, blue)."""
    width, height, depth, kind = struct.unpack(">IIBB", png[16:26])
    assert depth == 8
    step = {2: 3, 6: 4}[kind]
    at, packed = 8, b""
    while at < len(png):
        size, name = struct.unpack(">I4s", png[at : at + 8])
        if name == b"IDAT":
            packed += png[at + 8 : at + 8 + size]
        at += size + 12

    data, size = zlib.decompress(packed), width * step
    rows, above = [], bytes(step + size)
    for start in range(0, height * (size + 1), size + 1):
        row = bytearray(step) + data[start + 1 : start + 1 + size]
        predict = [
            lambda left, up, corner: 0,
            lambda left, up, corner: left,
            lambda left, up, corner: up,
            lambda left, up, corner: (left + up) // 2,
            paeth,
        ][data[start]]
        for i in range(step, len(row)):
            row[i] = (row[i] + predict(row[i - step], above[i], above[i - step])) % 256
        rows.append([tuple(row[i : i + 3]) for i in range(step, len(row), step)])
        above = row
    return rows


def commonest_color(picture):
    """The color of a box's ground, which isn't that of any writing in it."""
    return Counter(pixel for row in picture for pixel in row).most_common(1)[0][0]


def differ(one, other, by):
    """Whether two colors are more than this far apart in red, green or blue."""
    return max(abs(a - b) for a, b in zip(one, other)) > by
