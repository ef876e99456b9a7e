#!/usr/bin/env python3
"""Applies and undoes commits on a real disk, which has the ACLs that the simulated one lacks."""
import os
import shutil
import struct
import subprocess
from pathlib import Path

PROGRAM = os.environ["PROGRAM"]
ACL, ANYONE = "system.posix_acl_access", 0xFFFFFFFF
OLD, NEW = "Haraldr konungr\n", "Haraldr konungur\n"
TEXT, OTHER = Path("c/shared.txt"), Path("c/other.txt")


def share(users, path=TEXT, attribute=ACL):
    """Sets an ACL that leaves the mode at 660. Each of `users` is an id and its rights."""
    entries = [(1, 6, ANYONE), *((2, rights, user) for user, rights in users.items())]
    entries += [(4, 6, ANYONE), (16, 6, ANYONE), (32, 0, ANYONE)]
    packed = b"".join(struct.pack("<HHI", *entry) for entry in entries)
    os.setxattr(path, attribute, struct.pack("<I", 2) + packed)


def permissions(path=TEXT):
    found = path.stat()
    acl = os.getxattr(path, ACL) if ACL in os.listxattr(path) else None
    return oct(found.st_mode), found.st_uid, found.st_gid, acl


def run(*arguments, expected=0):
    result = subprocess.run([PROGRAM, *arguments], capture_output=True, encoding="utf-8")
    assert result.returncode == expected, (arguments, result.stdout, result.stderr)
    return result


def expect_texts(wanted):
    assert [TEXT.read_text(), OTHER.read_text()] == [wanted, wanted]


def commit(set_up):
    """Makes a new corpus, and a commit in it."""
    shutil.rmtree("c", ignore_errors=True)
    os.mkdir("c")
    for path in TEXT, OTHER:
        path.write_text(OLD)
        path.chmod(0o660)
    Path("sheet").unlink(missing_ok=True)
    run("gather", "c", "konungr", "-o", "sheet")
    Path("sheet").write_bytes(Path("sheet").read_bytes().replace(b"konungr", b"konungur"))
    set_up()
    before = permissions()
    run("apply", "c", "sheet")
    expect_texts(NEW)
    assert permissions() == before, (before, permissions())


def expect_refusal():
    wanted = permissions()
    assert TEXT.name in run("undo", "c", "1", expected=2).stderr
    expect_texts(NEW)
    assert permissions() == wanted


# A user is taken out of the ACL after the commit.
commit(lambda: share({1001: 6, 1002: 6}))
share({1001: 6})
expect_refusal()

# The folder is shared.
commit(lambda: subprocess.run(["chmod", "-R", "2775", "c"], check=True))
run("undo", "c", "1")
expect_texts(OLD)
assert permissions()[0] == "0o102775"
