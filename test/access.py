"""Works out what Linux would let another user do, so that the scripts needn't become one."""
import errno
import os
import struct
from rig import skip

# An access list names the guest, and the partner's group.
ROOT, DEPLOY, COLLEAGUE, GUEST, PARTNER, STRANGER = 0, 1234, 1235, 2000, 3000, 4321
GROUP_OF = {DEPLOY: 1234, COLLEAGUE: 1234, GUEST: 2000, PARTNER: 3000, STRANGER: 4321}
READ, WRITE, ENTER = 4, 2, 1

# The list that says who may use a file, and the one that a folder hands down to its new files.
ACCESS, DEFAULT = "system.posix_acl_access", "system.posix_acl_default"
ENTRIES = [(1, -1), (2, GUEST), (4, -1), (8, GROUP_OF[PARTNER]), (16, -1), (32, -1)]


def make_folder(path, owner, mode):
    """Its group is the deploy user's."""
    os.mkdir(path)
    os.chown(path, owner, GROUP_OF[DEPLOY])
    os.chmod(path, mode)
    return path


def owner_and_mode(path):
    file = os.lstat(path)
    return file.st_uid, file.st_mode & 0o7777


def set_list(path, kind, owner=7, guest=0, group=0, partner=0, mask=7, others=0):
    """Does what setfacl would."""
    rights = owner, guest, group, partner, mask, others
    entries = [struct.pack("<HHi", tag, bits, who) for (tag, who), bits in zip(ENTRIES, rights)]
    try:
        os.setxattr(path, kind, struct.pack("<I", 2) + b"".join(entries))
    except OSError as error:
        if error.errno == errno.EOPNOTSUPP:
            skip("this file system has no access lists")
        raise


def may(user, wanted, path):
    file = os.stat(path)
    if user != file.st_uid and file.st_mode & 0o070 and ACCESS in os.listxattr(path):
        entries = struct.iter_unpack("<HHi", os.getxattr(path, ACCESS)[4:])
        _, guest, group, partner, mask, others = (bits for _, bits, _ in entries)
        named = guest if user == GUEST else partner if user == PARTNER else None
        listed = group if GROUP_OF[user] == file.st_gid else named
        return (others if listed is None else listed & mask) & wanted == wanted

    shift = 6 if user == file.st_uid else 3 if GROUP_OF[user] == file.st_gid else 0
    return file.st_mode >> shift & wanted == wanted
