"""Reads the pixels of a screenshot."""
import struct
import zlib


def paeth(left, above, corner):
    return min(left, above, corner, key=lambda near: abs(left + above - corner - near))


def read_png(path):
    with open(path, "rb") as file:
        return decode_png(file.read())


def decode_png(png):
    """Returns the picture's rows, each a list of (red, green, blue)."""
    width, height, depth, kind = struct.unpack(">IIBB", png[16:26])
    assert depth == 8
    step = {2: 3, 6: 4}[kind]
    at, packed = 8, b""
    while at < len(png):
        size, name = struct.unpack(">I4s", png[at : at + 8])
        if name == b"IDAT":
            packed += png[at + 8 : at + 8 + size]
        at += size + 12

    data, size = zlib.decompress(packed), width * step
    rows, above = [], bytes(step + size)
    for start in range(0, height * (size + 1), size + 1):
        row = bytearray(step) + data[start + 1 : start + 1 + size]
        predict = [
            lambda left, up, corner: 0,
            lambda left, up, corner: left,
            lambda left, up, corner: up,
            lambda left, up, corner: (left + up) // 2,
            paeth,
        ][data[start]]
        for i in range(step, len(row)):
            row[i] = (row[i] + predict(row[i - step], above[i], above[i - step])) % 256
        rows.append([tuple(row[i : i + 3]) for i in range(step, len(row), step)])
        above = row
    return rows
