#!/usr/bin/env python3
"""Has the built program, $PROGRAM, write nights into empty folders on a real disk, since the
simulated one has no ACLs. Access is judged by owners, groups, modes and ACLs."""
import os, pathlib, random, stat, struct, subprocess, sys, tempfile

NIGHT = pathlib.Path(__file__).resolve().parent.parent / "examples/night.csv"
NAMES = ["hour-01.cue", "running-order.txt"]
ACL, DEFAULT_ACL = "system.posix_acl_access", "system.posix_acl_default"
OWNER, USER, OWN_GROUP, GROUP, MASK, OTHERS = 1, 2, 4, 8, 16, 32
PLAYOUT = 1234


def skip(reason):
    pathlib.Path(os.environ["SKIP_FILE"]).write_text(reason)
    sys.exit()


def shared_with(tag, who, rights):
    """Returns an ACL that gives one more user or group these rights, in the form that Linux keeps."""
    nobody = 0xFFFFFFFF
    entries = [(OWNER, 7, nobody), (OWN_GROUP, 5, nobody), (MASK, rights | 5, nobody), (OTHERS, 0, nobody)]
    return struct.pack("<I", 2) + b"".join(struct.pack("<HHI", *entry) for entry in sorted([*entries, (tag, rights, who)]))


def acls_of(path):
    return {name: os.getxattr(path, name) for name in os.listxattr(path) if name in [ACL, DEFAULT_ACL]}


def access_of(path):
    found = os.lstat(path)
    return found.st_uid, found.st_gid, oct(stat.S_IMODE(found.st_mode)), acls_of(path)


def set_access(folder, group, mode, acl=None, default_acl=None):
    for name in acls_of(folder):
        os.removexattr(folder, name)
    os.chown(folder, -1, group)
    os.chmod(folder, mode)
    for name, value in [(ACL, acl), (DEFAULT_ACL, default_acl)]:
        if value:
            os.setxattr(folder, name, value)


def write(folder):
    return subprocess.run([os.environ["PROGRAM"], "write", NIGHT, folder], capture_output=True, text=True)


def check(station_access, tonight_access, umask, name="tonight", leftover=None):
    """The folder keeps its access, and the night's files get what any other file there would."""
    os.umask(umask)
    with tempfile.TemporaryDirectory(dir=".") as top:
        station, tonight = pathlib.Path(top), pathlib.Path(top, name)
        set_access(station, *station_access)
        tonight.mkdir()
        set_access(tonight, *tonight_access)
        (tonight / "other").touch()
        expected = [access_of(tonight)] + [access_of(tonight / "other")] * len(NAMES)
        (tonight / "other").unlink()

        if leftover:
            (station / leftover).mkdir(parents=True)

        result = write(tonight)
        assert result.returncode == 0, result.stderr
        assert sorted(os.listdir(tonight)) == NAMES and (leftover or os.listdir(station) == [name])
        found = [access_of(tonight / file) for file in ["", *NAMES]]
        assert found == expected, (station_access, tonight_access, oct(umask), found, expected)


MINE = os.getegid()
THEIRS = next((group for group in ([77] if os.geteuid() == 0 else os.getgroups()) if group != MINE), None)
if THEIRS is None:
    skip("this user is in only one group")
try:
    with tempfile.TemporaryDirectory(dir=".") as trial:
        os.setxattr(trial, ACL, shared_with(USER, PLAYOUT, 5))
except (AttributeError, OSError):
    skip("this disk has no POSIX ACLs")

group_writes, playout_reads = shared_with(GROUP, THEIRS, 7), shared_with(USER, PLAYOUT, 5)

# A group that shares the station's folder, by its mode or by a default ACL, is kept out of tonight's.
check((THEIRS, 0o2775), (MINE, 0o755), umask=0o002)
check((MINE, 0o755, None, group_writes), (MINE, 0o755), umask=0o022)

# The playout user is let in by tonight's ACLs.
check((MINE, 0o755), (MINE, 0o750, playout_reads, playout_reads), umask=0o027)

# A killed run's private folder that has since been shared isn't taken for this run's.
check((THEIRS, 0o2775), (MINE, 0o755), umask=0o002, leftover=".partial-tree-of-tonight/.partial-tree-1")

# README.md gives the longest name.
check((THEIRS, 0o2775), (MINE, 0o755), umask=0o002, name="x" * 238)
with tempfile.TemporaryDirectory(dir=".") as top:
    too_long = pathlib.Path(top, "x" * 239)
    too_long.mkdir()
    result = write(too_long)
    assert result.returncode == 3 and "over 238 bytes" in result.stderr, result
    assert os.listdir(top) == [too_long.name] and os.listdir(too_long) == []


def draw_access(rng):
    acls = [None, None, group_writes, playout_reads]
    mode = 0o700 | rng.randrange(0o100) | rng.choice([0, stat.S_ISGID]) | rng.choice([0, stat.S_ISVTX])
    return rng.choice([MINE, THEIRS]), mode, rng.choice(acls), rng.choice(acls)


# It's the same for any two folders and any umask.
rng = random.Random(1)
for _ in range(200):
    check(draw_access(rng), draw_access(rng), umask=rng.randrange(0o100))
