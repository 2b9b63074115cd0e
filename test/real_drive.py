#!/usr/bin/env python3
"""Surveys a large, untidy drive on the real disk with the built program, $PROGRAM.

It reads the printed policy back and applies it to every entry, and has the kernel say what was
opened. STORES sets the size, at about 500 entries for each.
"""
import ctypes
import os
import random
import re
import stat
import struct
import subprocess

random.seed(1)
STORES = int(os.environ.get("STORES", "100"))
GROUPS = [7001, 7002, 7003] if os.geteuid() == 0 else [os.getegid()] + os.getgroups()
ODD_NAMES = [b"two words", b"line\nbreak", b"not\xffutf8", b'"quote\\', "r\u00e9sum\u00e9".encode()]


def set_rights(path, mode, is_untidy):
    is_odd = is_untidy and random.random() < 0.02
    os.chown(path, -1, random.choice(GROUPS) if is_odd else GROUPS[0])
    if is_untidy and random.random() < 0.02:
        mode = random.randrange(0o10000) | 0o700
    os.chmod(path, mode)


def make_folder(path, mode=0o2750, is_untidy=False):
    os.mkdir(path)
    set_rights(path, mode, is_untidy)


def make_file(path, mode=0o640, is_untidy=False):
    open(path, "w").close()
    set_rights(path, mode, is_untidy)


def make_drive():
    make_folder(b"drive", 0o755)
    for store in range(STORES):
        top = b"drive/store-%d" % store
        make_folder(top, is_untidy=store > 0)
        for season in range(2017, 2027):
            folder = top + b"/%d" % season
            make_folder(folder, is_untidy=store > 0)
            for name in [b"%d-%d.pdf" % (store, n) for n in range(44)] + ODD_NAMES:
                make_file(folder + b"/" + name, is_untidy=store > 0)

    # The first store is tidy but for these.
    os.chmod(b"drive/store-0", 0o2751)
    os.chmod(b"drive/store-0/2026", 0o2751)
    os.chmod(b"drive/store-0/2026/0-1.pdf", 0o644)
    os.chmod(b"drive/store-0/2025/0-1.pdf", 0o644)
    os.chmod(b"drive/store-0/2025/0-2.pdf", 0o644)
    os.link(b"drive/store-0/2025/0-2.pdf", b"outside")
    os.mkfifo(b"drive/store-0/2025/pipe", 0o600)
    os.symlink(b"/", b"drive/store-0/2025/everything")


def survey_while_watching(folders):
    """Returns the program's result, and the inotify masks of what happened in the folders."""
    libc = ctypes.CDLL(None)
    watcher = libc.inotify_init1(os.O_NONBLOCK)
    for folder in folders:
        assert libc.inotify_add_watch(watcher, folder, 0xFFF) >= 0
    command = [os.environ["PROGRAM"], "drive", "--groups", "no-names", "--all"]
    open("no-names", "w").close()
    result = subprocess.run(command, capture_output=True, timeout=300)
    events, masks = os.read(watcher, 1 << 20), []
    while events:
        _, mask, _, length = struct.unpack_from("iIII", events)
        masks.append(mask)
        events = events[16 + length:]
    return result, masks


def unquote(path):
    if not path.startswith(b'"'):
        return path
    return re.sub(rb"\\x(..)|\\(.)", lambda m: m[2] or bytes([int(m[1], 16)]), path[1:-1])


def read_listings(sections):
    """Returns, for each rule as it's printed, what it sets, what it says it overrides, and where."""
    listings, path_pattern = [], rb'"(?:[^"\\]|\\.)*"|\S+'
    for line in (sections[b"POLICY"] + sections[b"EXCEPTIONS"]).splitlines():
        paths = re.findall(path_pattern, line) if line.startswith(b"      ") else []
        if found := re.fullmatch(rb"  (?:each of these .*?:|(%s))  +(.*)" % path_pattern, line):
            text = found[2].replace(b"mode", b"files")
            parts = [re.fullmatch(rb"(\w+) (\d+)(?: \(not (\d+)\))?", x) for x in text.split(b", ")]
            settings = {part[1]: part[2] for part in parts}
            listings.append((settings, {part[1]: part[3] for part in parts if part[3]}, []))
            paths = [found[1]] if found[1] else []
        for path in paths:
            listings[-1][2].append(os.path.normpath(b"drive/" + unquote(path)))
    return listings


def inherited_at(path, rules):
    parent = os.path.dirname(path)
    return {**inherited_at(parent, rules), **rules.get(parent, {})} if parent else {}


def check_overrides(listings, rules):
    """A rule says what it overrides just when that's the same at all of its places."""
    for settings, said, paths in listings:
        inherited = [inherited_at(path, rules) for path in paths]
        replaced = [{name: each[name] for name in settings if name in each} for each in inherited]
        assert said == (replaced[0] if replaced.count(replaced[0]) == len(paths) else {}), paths
    assert {name for _, said, _ in listings for name in said} >= {b"folders", b"files"}


def check_branch(path, rules, inherited):
    """Returns the number of entries that were checked."""
    in_force = {**inherited, **rules.get(path, {})}
    seen = os.lstat(path)
    assert int(in_force[b"group"]) == seen.st_gid, path
    if stat.S_ISLNK(seen.st_mode):
        return 1
    is_folder = stat.S_ISDIR(seen.st_mode)
    assert int(in_force[b"folders" if is_folder else b"files"], 8) == stat.S_IMODE(seen.st_mode), path
    names = os.listdir(path) if is_folder else []
    return 1 + sum(check_branch(path + b"/" + name, rules, in_force) for name in names)


make_drive()
result, masks = survey_while_watching([b"drive/store-0/2025", b"drive/store-0/2026"])
assert (result.returncode, result.stderr) == (1, b""), result.stderr

# Only folders were touched, and only to open, list and close them.
IS_FOLDER, OPEN, ACCESS, CLOSE_UNWRITTEN = 0x40000000, 0x20, 0x1, 0x10
assert set(masks) == {IS_FOLDER | OPEN, IS_FOLDER | ACCESS, IS_FOLDER | CLOSE_UNWRITTEN}, masks

summary, *rest = re.split(rb"\n([A-Z][A-Z, ]+)\n", result.stdout)
sections = dict(zip(rest[::2], rest[1::2]))
listings = read_listings(sections)
rules = {path: settings for settings, _, paths in listings for path in paths}
check_overrides(listings, rules)
count = check_branch(b"drive", rules, {})
assert summary.decode().startswith(f"Surveyed {count:,} entries. The policy has {len(rules):,} rules.")

assert b"  store-0/2026/0-1.pdf\n    Anyone can read it." in sections[b"REACHABLE"]
assert b"  store-0/2025/0-1.pdf\n" in sections[b"LOOSE, BEHIND A CLOSED FOLDER"]
assert b"  store-0/2025/0-2.pdf\n" in sections[b"PERHAPS REACHABLE"]
assert sections[b"REACHABLE"].count(b" store-0/") == 1
