#!/usr/bin/env python3
"""Gives the built program, $PROGRAM, about a year of radio, and checks the rules on the files that
it leaves. Then it does the same for as many items with pins and fillers, and for both nights with
a breath. The cue files are decoded here too, sharing no code with the program."""
import csv, os, pathlib, random, re, subprocess, sys, zlib

COUNT = int(sys.argv[1]) if len(sys.argv) > 1 else 200_000
TIME = r"\d+:\d\d:\d\d\.\d{3}"


def to_ms(text):
    hours, minutes, seconds, ms = map(int, re.split("[:.]", text))
    return ((hours * 60 + minutes) * 60 + seconds) * 1000 + ms


def make_item(rng, number):
    item = {"title": "Title", "file": f"audio/{number}.wav", "load": rng.choice([0, 2000, rng.randrange(30_000)])}
    if rng.random() < 0.4:
        return item | {"kind": "link", "length": rng.randrange(1, 40_000)}
    length = rng.randrange(1, rng.choice([8000, 400_000, 1_200_000]))
    intro, outro = sorted(rng.randint(0, length) for _ in range(2))
    marks = {"intro_end": intro, "outro_start": outro, "fade_start": rng.randint(length // 2, length)}
    return item | {"kind": "song", "length": length} | marks


def make_brief_item(rng, number, kind):
    length = rng.randint(1, 200)
    item = {"title": "Title", "file": f"audio/{number}.wav", "load": rng.randrange(100), "kind": kind, "length": length}
    if kind == "link":
        return item
    intro, outro = sorted(rng.randint(0, length) for _ in range(2))
    return item | {"intro_end": intro, "outro_start": outro, "fade_start": rng.randint(0, length)}


def make_pinned_night(rng):
    """The items are brief, since a pin is under 100 hours. The last half is one run of fillers."""
    items, due = [], 0
    while len(items) < COUNT:
        due += 200  # By now, everything up to the last pinned item has ended.
        for _ in range(rng.randrange(3)):
            items.append(make_brief_item(rng, len(items), rng.choice(["song", "link"])))
            due += items[-1]["load"] + items[-1]["length"]
        for _ in range(rng.randrange(8) if len(items) < COUNT // 2 else COUNT // 2):
            song = make_brief_item(rng, len(items), "song")
            items.append(song | {"min_play": rng.randint(0, song["length"])})
        pin = make_brief_item(rng, len(items), rng.choice(["song", "link"]))
        due += pin["load"] + rng.randrange(100)
        items.append(pin | {"start_at": due})
    return items


def write_playlist(items):
    with open("night.csv", "w", newline="") as file:
        columns = "kind title file length intro_end outro_start fade_start load start_at min_play"
        writer = csv.DictWriter(file, columns.split())
        writer.writeheader()
        for item in items:
            writer.writerow({k: v if isinstance(v, str) else f"{v // 1000}.{v % 1000:03}" for k, v in item.items()})


def decode_cues(folder):
    entries, start, checksum = [], 0, 0
    for hour, path in sorted((int(path.stem[5:]), path) for path in pathlib.Path(folder).glob("*.cue")):
        data = path.read_bytes()
        assert int(data[-9:], 16) == zlib.crc32(data[:-9], checksum), path
        checksum = zlib.crc32(data, checksum)
        for line in data.decode().splitlines()[1:-1]:
            player, delay, length, name = line.split(" ", 3)
            start += int(delay)
            assert start // 3_600_000 + 1 == hour, (path, line)
            entries.append((start, start + int(length), player, name))
    return entries


def read_table(text):
    rows = re.findall(rf"^[ \d]*?(?<!\d)({TIME}) +({TIME}) +([ABC]) .* (\S+)$", text, re.M)
    return [(to_ms(start), to_ms(end), player, name) for start, end, player, name in rows]


def apply_notes(items, notes):
    """Returns the items as they should be played, given what was said about the fillers."""
    played, last_line = dict(enumerate(items, 2)), 0
    for note in notes:
        found = re.fullmatch(rf"Cut (\S+) \(line (\d+)\) to ({TIME})\.|Left out (\S+) \(line (\d+)\)\.", note)
        name, line, *cut_to = filter(None, found.groups())
        item = played[int(line)]
        assert name == item["file"] and "min_play" in item and int(line) > last_line, note
        last_line = int(line)
        if cut_to:
            length = to_ms(cut_to[0])
            assert item["min_play"] <= length < item["length"], note
            played[last_line] = item | {k: min(item[k], length) for k in ["length", "intro_end", "outro_start"]}
            played[last_line]["whole_intro"] = item["intro_end"]
        else:
            del played[last_line]
    return list(played.values())


def check_rules(items, entries):
    """Returns when each item's voice is heard."""
    voices, finishes = [], {}
    for item, (start, end, player, name) in zip(items, entries, strict=True):
        assert (name, end - start) == (item["file"], item["length"])
        assert start == item.get("start_at", start), name
        assert player not in finishes or finishes[player] + item["load"] <= start, name
        finishes[player] = end
        if item["kind"] == "link":
            voices.append((start, end, "link"))
        elif item["intro_end"] < item["outro_start"]:
            voices.append((start + item["intro_end"], start + item["outro_start"], "song"))

    heard_until = {"link": 0, "song": 0}
    for start, end, kind in sorted(voices):
        assert start >= heard_until["link"] and (kind == "song" or start >= heard_until["song"]), start
        heard_until[kind] = max(heard_until[kind], end)
    return voices


def check_breaths(items, entries, breath):
    """Nobody talks over a song within a breath of its singing."""
    clear_at = {"link": 0, "song": 0}
    for item, (start, end, _, name) in zip(items, entries, strict=True):
        if item["kind"] == "link":
            assert start >= clear_at["song"], name
            clear_at["link"] = end
        else:
            intro = item.get("whole_intro", item["intro_end"])  # A filler comes in before it's cut.
            assert max(start, start + intro - breath) >= clear_at["link"], name
            clear_at["song"] = max(clear_at["song"], min(end, start + item["outro_start"] + breath))


def check_silence_is_needed(items, entries, silences):
    """Unless it's pinned, the item after a silence starts as soon as any player has loaded it."""
    after_silence, finishes = {number for _, _, number in silences}, {}
    for number, (item, (start, end, player, name)) in enumerate(zip(items, entries), 1):
        if number in after_silence and "start_at" not in item:
            assert len(finishes) == 3 and start == min(finishes.values()) + item["load"], name
        finishes[player] = end


def find_silences(entries):
    silences, sound_until = [], 0
    for number, (start, end, _, _) in enumerate(entries, 1):
        if start > sound_until:
            silences.append((sound_until, start, number))
        sound_until = max(sound_until, end)
    return silences


def read_warning(line, items):
    pattern = rf"segue: warning: ({TIME}) of dead air at ({TIME}), while item (\d+) (.*)"
    length, start, number, cause = re.fullmatch(pattern, line).groups()
    assert cause == ("waits for its time" if "start_at" in items[int(number) - 1] else "loads"), line
    return to_ms(start), to_ms(start) + to_ms(length), int(number)


def read_dead_air(text):
    rows = re.findall(rf"^ +({TIME}) +({TIME}) +DEAD AIR\n *(\d+) ", text, re.M)
    return [(to_ms(start), to_ms(end), int(number)) for start, end, number in rows]


def read_voices(text):
    rows = re.findall(rf" (song|link) +({TIME}) +({TIME}) ", text)
    return [(to_ms(start), to_ms(end), kind) for kind, start, end in rows]


def run(*arguments):
    return subprocess.run([os.environ["PROGRAM"], *arguments], check=True, capture_output=True, text=True)


def check_night(listed, folder, breath=0):
    """Returns the notes about fillers."""
    write_playlist(listed)
    result = run("write", "night.csv", folder, *(["--breath", f"{breath / 1000:.3f}"] if breath else []))
    *notes, report = result.stdout.splitlines()
    items = apply_notes(listed, notes)
    assert report.startswith(f"Wrote {len(items):,} items "), report

    entries = decode_cues(folder)
    running_order = pathlib.Path(folder, "running-order.txt").read_text()
    assert read_table(running_order) == entries
    assert read_table(run("timeline", folder).stdout) == entries
    assert [part.splitlines() for part in running_order.split("\n\n")[2:]] == ([notes] if notes else [])
    voices = check_rules(items, entries)
    assert read_voices(running_order) == voices
    check_breaths(items, entries, breath)

    silences = find_silences(entries)
    assert 0 < len(silences) == running_order.count("DEAD AIR")
    warnings = [read_warning(line, items) for line in result.stderr.splitlines()]
    assert read_dead_air(running_order) == silences == warnings
    check_silence_is_needed(items, entries, silences)
    return notes


rng = random.Random(1)
year, pinned = [make_item(rng, number) for number in range(COUNT)], make_pinned_night(rng)
for breath in [0, 1500]:
    assert check_night(year, f"year-{breath}", breath) == []
for breath in [0, 20]:
    assert {note.split()[0] for note in check_night(pinned, f"pinned-{breath}", breath)} == {"Cut", "Left"}
