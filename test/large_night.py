#!/usr/bin/env python3
"""Gives the built program, $PROGRAM, about a year of radio, and checks the rules on the files that
it leaves. The cue files are decoded here too, sharing no code with the program."""
import csv, os, pathlib, random, re, subprocess, sys, zlib

COUNT = int(sys.argv[1]) if len(sys.argv) > 1 else 200_000
TIME = r"\d+:\d\d:\d\d\.\d{3}"


def to_ms(text):
    hours, minutes, seconds, ms = map(int, re.split("[:.]", text))
    return ((hours * 60 + minutes) * 60 + seconds) * 1000 + ms


def make_item(rng, number):
    item = {"title": "Title", "file": f"audio/{number}.wav", "load": rng.choice([0, 2000, rng.randrange(30_000)])}
    if rng.random() < 0.4:
        return item | {"kind": "link", "length": rng.randrange(1, 40_000)}
    length = rng.randrange(1, rng.choice([8000, 400_000, 1_200_000]))
    intro, outro = sorted(rng.randint(0, length) for _ in range(2))
    marks = {"intro_end": intro, "outro_start": outro, "fade_start": rng.randint(length // 2, length)}
    return item | {"kind": "song", "length": length} | marks


def write_playlist(items):
    with open("night.csv", "w", newline="") as file:
        writer = csv.DictWriter(file, "kind title file length intro_end outro_start fade_start load".split())
        writer.writeheader()
        for item in items:
            writer.writerow({k: v if isinstance(v, str) else f"{v // 1000}.{v % 1000:03}" for k, v in item.items()})


def decode_cues():
    entries, start, checksum = [], 0, 0
    for hour, path in sorted((int(path.stem[5:]), path) for path in pathlib.Path("out").glob("*.cue")):
        data = path.read_bytes()
        assert int(data[-9:], 16) == zlib.crc32(data[:-9], checksum), path
        checksum = zlib.crc32(data, checksum)
        for line in data.decode().splitlines()[1:-1]:
            player, delay, length, name = line.split(" ", 3)
            start += int(delay)
            assert start // 3_600_000 + 1 == hour, (path, line)
            entries.append((start, start + int(length), player, name))
    return entries


def read_table(text):
    rows = re.findall(rf"^[ \d]*?(?<!\d)({TIME}) +({TIME}) +([ABC]) .* (\S+)$", text, re.M)
    return [(to_ms(start), to_ms(end), player, name) for start, end, player, name in rows]


def check_rules(items, entries):
    """Returns when each item's voice is heard."""
    voices, finishes = [], {}
    for item, (start, end, player, name) in zip(items, entries, strict=True):
        assert (name, end - start) == (item["file"], item["length"])
        assert player not in finishes or finishes[player] + item["load"] <= start, name
        finishes[player] = end
        if item["kind"] == "link":
            voices.append((start, end, "link"))
        elif item["intro_end"] < item["outro_start"]:
            voices.append((start + item["intro_end"], start + item["outro_start"], "song"))

    heard_until = {"link": 0, "song": 0}
    for start, end, kind in sorted(voices):
        assert start >= heard_until["link"] and (kind == "song" or start >= heard_until["song"]), start
        heard_until[kind] = max(heard_until[kind], end)
    return voices


def find_silences(entries):
    silences, sound_until = [], 0
    for number, (start, end, _, _) in enumerate(entries, 1):
        if start > sound_until:
            silences.append((sound_until, start, number))
        sound_until = max(sound_until, end)
    return silences


def read_warning(line):
    pattern = rf"segue: warning: ({TIME}) of dead air at ({TIME}), while item (\d+) loads"
    length, start, number = re.fullmatch(pattern, line).groups()
    return to_ms(start), to_ms(start) + to_ms(length), int(number)


def read_dead_air(text):
    rows = re.findall(rf"^ +({TIME}) +({TIME}) +DEAD AIR\n *(\d+) ", text, re.M)
    return [(to_ms(start), to_ms(end), int(number)) for start, end, number in rows]


def read_voices(text):
    rows = re.findall(rf" (song|link) +({TIME}) +({TIME}) ", text)
    return [(to_ms(start), to_ms(end), kind) for kind, start, end in rows]


def run(*arguments):
    return subprocess.run([os.environ["PROGRAM"], *arguments], check=True, capture_output=True, text=True)


rng = random.Random(1)
items = [make_item(rng, number) for number in range(COUNT)]
write_playlist(items)
warnings = run("write", "night.csv", "out").stderr.splitlines()

entries = decode_cues()
running_order = pathlib.Path("out/running-order.txt").read_text()
assert read_table(running_order) == entries
assert read_table(run("timeline", "out").stdout) == entries
voices = check_rules(items, entries)
assert read_voices(running_order) == voices

silences = find_silences(entries)
assert 0 < len(silences) == running_order.count("DEAD AIR")
assert read_dead_air(running_order) == silences == [read_warning(line) for line in warnings]
