#!/usr/bin/env python3
"""Applies and undoes commits on a real disk, which has the ACLs that the simulated one lacks."""
import itertools
import os
import shutil
import struct
import subprocess
from pathlib import Path

PROGRAM = os.environ["PROGRAM"]
ACL, ANYONE = "system.posix_acl_access", 0xFFFFFFFF
OLD, NEW = "Haraldr konungr\n", "Haraldr konungur\n"
TEXT, OTHER = Path("c/shared.txt"), Path("c/other.txt")


def share(users, path=TEXT, attribute=ACL):
    """Sets an ACL that leaves the mode at 660. Each of `users` is an id and its rights."""
    entries = [(1, 6, ANYONE), *((2, rights, user) for user, rights in users.items())]
    entries += [(4, 6, ANYONE), (16, 6, ANYONE), (32, 0, ANYONE)]
    packed = b"".join(struct.pack("<HHI", *entry) for entry in entries)
    os.setxattr(path, attribute, struct.pack("<I", 2) + packed)


def permissions(path=TEXT):
    found = path.stat()
    acl = os.getxattr(path, ACL) if ACL in os.listxattr(path) else None
    return oct(found.st_mode), found.st_uid, found.st_gid, acl


def run(*arguments, expected=0):
    result = subprocess.run([PROGRAM, *arguments], capture_output=True, encoding="utf-8")
    assert result.returncode == expected, (arguments, result.stdout, result.stderr)
    return result


def expect_texts(wanted):
    assert [TEXT.read_text(), OTHER.read_text()] == [wanted, wanted]


def commit(set_up):
    """Makes a new corpus, and a commit in it."""
    shutil.rmtree("c", ignore_errors=True)
    os.mkdir("c")
    for path in TEXT, OTHER:
        path.write_text(OLD)
        path.chmod(0o660)
    Path("sheet").unlink(missing_ok=True)
    run("gather", "c", "konungr", "-o", "sheet")
    Path("sheet").write_bytes(Path("sheet").read_bytes().replace(b"konungr", b"konungur"))
    set_up()
    before = permissions()
    run("apply", "c", "sheet")
    expect_texts(NEW)
    assert permissions() == before, (before, permissions())


def remove_acl():
    if ACL in os.listxattr(TEXT):
        os.removexattr(TEXT, ACL)


SET_UPS = [
    lambda: None,
    lambda: share({1001: 6, 1002: 6}),
    lambda: share({1002: 6}, "c/.concord", "system.posix_acl_default"),
    lambda: subprocess.run(["chmod", "-R", "2775", "c"], check=True),
    lambda: (share({1001: 6}), TEXT.chmod(0o7770)),
]
CHANGES = [
    lambda: None,
    lambda: share({1001: 6}),
    lambda: share({1001: 6, 1002: 4}),
    remove_acl,
    lambda: TEXT.chmod(TEXT.stat().st_mode ^ 0o2000),
]
if os.geteuid() == 0:
    SET_UPS.append(lambda: (os.chown(TEXT, 1001, 100), TEXT.chmod(0o6770)))
    CHANGES.append(lambda: os.chown(TEXT, 1002, -1))

for set_up, change in itertools.product(SET_UPS, CHANGES):
    # An undo is refused if, and only if, the permissions have changed since the commit.
    commit(set_up)
    committed = permissions()
    change()
    wanted = permissions()
    if wanted == committed:
        run("undo", "c", "1")
        expect_texts(OLD)
    else:
        assert TEXT.name in run("undo", "c", "1", expected=2).stderr
        expect_texts(NEW)
        assert permissions() == wanted

        # If the commit had crashed, it would be rolled back all the same.
        os.rename("c/.concord/commit-1", "c/.concord/pending")
        run("recover", "c")
        expect_texts(OLD)
    assert permissions() == wanted, (wanted, permissions())
