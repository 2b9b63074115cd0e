#!/usr/bin/env python3
"""Checks that the built program, $PROGRAM, notices access control lists on the real disk."""
import errno
import os
import struct
import subprocess
import sys


def let_group_in(folder, group):
    """Does what `setfacl -m g:GROUP:rx` does to a 0750 folder, whose mode stays the same."""
    OWNER, OWNING_GROUP, NAMED_GROUP, MASK, OTHERS, NO_ID = 0x1, 0x4, 0x8, 0x10, 0x20, 0xFFFFFFFF
    entries = [(OWNER, 7, NO_ID), (OWNING_GROUP, 5, NO_ID), (NAMED_GROUP, 5, group)]
    entries += [(MASK, 5, NO_ID), (OTHERS, 0, NO_ID)]
    value = struct.pack("<I", 2) + b"".join(struct.pack("<HHI", *entry) for entry in entries)
    os.setxattr(folder, "system.posix_acl_access", value)


def survey():
    """Returns the exit code, and the text under each heading."""
    result = subprocess.run([os.environ["PROGRAM"], "drive"], capture_output=True, text=True)
    blocks = result.stdout.split("\n\n")[1:]
    titles = [block.splitlines()[0] for block in blocks[::2]]
    return result.returncode, dict(zip(titles, blocks[1::2]))


os.umask(0o027)
for path in ["drive/a/ann/cv", "drive/a/bo/cv", "drive/b/cy", "drive/c/di"]:
    os.makedirs(os.path.dirname(path))
    open(path, "w").close()
os.chmod("drive", 0o755)
os.chmod("drive/a/ann/cv", 0o644)
os.chmod("drive/a/bo/cv", 0o644)

code, sections = survey()
assert code == 0 and "ACCESS CONTROL LISTS" not in sections, sections

try:
    let_group_in("drive/a", os.getegid())
    let_group_in("drive/a/bo", os.getegid())
except OSError as error:
    if error.errno != errno.EOPNOTSUPP:
        raise
    with open(os.environ["SKIP_FILE"], "w") as skip:
        skip.write("this disk has no access control lists")
    sys.exit(0)

code, sections = survey()
assert code == 1, sections
assert sections["ACCESS CONTROL LISTS"] == "  a/", sections
assert sections["PERHAPS REACHABLE"] == (
    "  a/bo/cv\n    The mode would let anyone read it, and a/bo/ has an access control list."
), sections
assert sections["LOOSE, BEHIND A CLOSED FOLDER"].startswith("  a/ann/cv\n"), sections
