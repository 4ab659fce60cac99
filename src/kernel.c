// The C side of kernel.stet. It only fetches facts, and leaves every decision about them to Stet.
// cc: -D_GNU_SOURCE
#include <dirent.h>
#include <errno.h>
#include <fcntl.h>
#include <limits.h>
#include <stdio.h>
#include <string.h>
#include <sys/stat.h>
#include <unistd.h>
#include "stet.h"

static StetOutcome fail_with_errno(int number) { return stet_fail("%s", strerror(number)); }

// Whether the descriptor named `name` in /proc/PID/fd is a regular file that's open only for reading.
static bool is_read_only_file(int folder, const char *name) {
  // The link's own mode says how the file was opened.
  struct stat link;
  if (fstatat(folder, name, &link, AT_SYMLINK_NOFOLLOW) != 0) return false;
  if ((link.st_mode & (S_IRUSR | S_IWUSR)) != S_IRUSR) return false;

  // DONT_SYNC keeps this from hanging on a network disk that has gone away.
  struct statx file;
  return statx(folder, name, AT_STATX_DONT_SYNC, STATX_TYPE, &file) == 0 && S_ISREG(file.stx_mode);
}

static StetOutcome kernel_open_files(int64_t pid, StetOutcome ok(BytesList result)) {
  char folder_path[64];
  snprintf(folder_path, sizeof folder_path, "/proc/%lld/fd", (long long)pid);
  DIR *folder = opendir(folder_path);
  if (!folder) return fail_with_errno(errno);

  BytesList paths = {0};
  for (;;) {
    errno = 0;
    struct dirent *entry = readdir(folder);
    if (!entry) break;
    if (entry->d_name[0] == '.') continue;

    char path[PATH_MAX], again[PATH_MAX];
    ssize_t size = readlinkat(dirfd(folder), entry->d_name, path, sizeof path);
    if (size < 0 && errno != ENOENT && errno != ENAMETOOLONG) break;
    if (size <= 0 || path[0] != '/' || !is_read_only_file(dirfd(folder), entry->d_name)) continue;

    // The process may have reused the descriptor meanwhile, so that the mode was another file's.
    ssize_t size_again = readlinkat(dirfd(folder), entry->d_name, again, sizeof again);
    if (size_again == size && memcmp(path, again, size) == 0) stet_push(&paths, stet_bytes(path, size));
  }

  int failure = errno;
  closedir(folder);
  return failure ? fail_with_errno(failure) : ok(paths);
}
