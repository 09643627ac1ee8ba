"""Writes channel lists from FORMAT.md alone, as a second opinion on the program's own code.

A list is given as its frequencies, each a (kilohertz, quality, stations), and its lists of
favorites, each a list of channel numbers.
"""
import struct
import zlib
from collections import namedtuple

Station = namedtuple("Station", "number service name region locked network", defaults=(0, False, 7))


def positions(frequencies, favorites, list_count):
    stations = [station for _, _, carried in frequencies for station in carried]
    position = {station.number: at for at, station in enumerate(stations)}
    lists = [[position[number] for number in numbers] for numbers in favorites]
    return stations, lists + [[]] * (list_count - len(lists))


def common_fields(order, station):
    fields = station.network, station.service, station.region, station.number, station.locked
    return struct.pack(order + "HHHHB", *fields)


def revision1(frequencies, favorites=()):
    end = 0xFFFF
    stations, lists = positions(frequencies, favorites, 4)
    following = [dict(zip(members, members[1:])) for members in lists]
    heads = [members[0] if members else end for members in lists]
    file = bytearray(struct.pack("<4sBH4H", b"CHAN", 1, len(frequencies), *heads))
    for kilohertz, quality, carried in frequencies:
        file += struct.pack("<IBH", kilohertz, quality, len(carried))
    for at, station in enumerate(stations):
        name = station.name.encode()[:16].decode(errors="ignore").encode()
        links = [links.get(at, end) for links in following]
        file += common_fields("<", station) + struct.pack("<16s4H", name, *links)
    return file + struct.pack("<H", sum(file) % 65536)


def revision2(frequencies, favorites=()):
    end = 0xFFFFFFFF
    file = bytearray(struct.pack(">4sBH", b"CHAN", 2, len(frequencies)))
    for kilohertz, quality, carried in frequencies:
        file += struct.pack(">IBH", kilohertz, quality, len(carried))
        for station in carried:
            name = station.name.encode()
            file += common_fields(">", station) + bytes([len(name)]) + name
    nodes = []
    for members in positions(frequencies, favorites, 8)[1]:
        first, last = len(nodes), len(nodes) + len(members) - 1
        file += struct.pack(">II", first, last) if members else struct.pack(">II", end, end)
        for at, member in enumerate(members, first):
            links = at - 1 if at > first else end, at + 1 if at < last else end
            nodes.append(struct.pack(">HII", member, *links))
    file += struct.pack(">I", len(nodes)) + b"".join(nodes)
    return file + struct.pack(">I", zlib.crc32(file))
