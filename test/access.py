"""Works out what Linux would let another user do, so that the scripts needn't become one."""
import os

ROOT, DEPLOY, COLLEAGUE, STRANGER = 0, 1234, 1235, 4321
GROUP_OF = {DEPLOY: 1234, COLLEAGUE: 1234, STRANGER: 4321}
READ, WRITE, ENTER = 4, 2, 1


def make_folder(path, owner, mode):
    """Its group is the deploy user's."""
    os.mkdir(path)
    os.chown(path, owner, GROUP_OF[DEPLOY])
    os.chmod(path, mode)
    return path


def owner_and_mode(path):
    file = os.lstat(path)
    return file.st_uid, file.st_mode & 0o7777


def may(user, wanted, path):
    file = os.stat(path)
    shift = 6 if user == file.st_uid else 3 if GROUP_OF[user] == file.st_gid else 0
    return file.st_mode >> shift & wanted == wanted
