// The C side of kernel.stet. It only fetches facts, and leaves every decision about them to Stet.
// cc: -D_GNU_SOURCE
#include <dirent.h>
#include <errno.h>
#include <fcntl.h>
#include <limits.h>
#include <poll.h>
#include <stdio.h>
#include <stdlib.h>
#include <string.h>
#include <sys/fanotify.h>
#include <sys/stat.h>
#include <unistd.h>
#include "stet.h"

static StetOutcome fail_with_errno(int number) { return stet_fail("%s", strerror(number)); }

// Whether the descriptor named `name` in /proc/PID/fd is a regular file that's open only for reading.
static bool is_read_only_file(int folder, const char *name) {
  // The link's own mode says how the file was opened.
  struct stat link;
  if (fstatat(folder, name, &link, AT_SYMLINK_NOFOLLOW) != 0) return false;
  if ((link.st_mode & (S_IRUSR | S_IWUSR)) != S_IRUSR) return false;

  // DONT_SYNC keeps this from hanging on a network disk that has gone away.
  struct statx file;
  return statx(folder, name, AT_STATX_DONT_SYNC, STATX_TYPE, &file) == 0 && S_ISREG(file.stx_mode);
}

static StetOutcome kernel_open_files(int64_t pid, StetOutcome ok(BytesList result)) {
  char folder_path[64];
  snprintf(folder_path, sizeof folder_path, "/proc/%lld/fd", (long long)pid);
  DIR *folder = opendir(folder_path);
  if (!folder) return fail_with_errno(errno);

  BytesList paths = {0};
  for (;;) {
    errno = 0;
    struct dirent *entry = readdir(folder);
    if (!entry) break;
    if (entry->d_name[0] == '.') continue;

    char path[PATH_MAX], again[PATH_MAX];
    ssize_t size = readlinkat(dirfd(folder), entry->d_name, path, sizeof path);
    if (size < 0 && errno != ENOENT && errno != ENAMETOOLONG) break;
    if (size <= 0 || path[0] != '/' || !is_read_only_file(dirfd(folder), entry->d_name)) continue;

    // The process may have reused the descriptor meanwhile, so that the mode was another file's.
    ssize_t size_again = readlinkat(dirfd(folder), entry->d_name, again, sizeof again);
    if (size_again == size && memcmp(path, again, size) == 0) stet_push(&paths, stet_bytes(path, size));
  }

  int failure = errno;
  closedir(folder);
  return failure ? fail_with_errno(failure) : ok(paths);
}

static StetOutcome kernel_mapped_file(int64_t pid, Bytes range, StetOutcome ok(Bytes result)) {
  // Only maps pads an address with zeros.
  unsigned long long start, end;
  char *text = memcpy(stet_allocate(range.size + 1), range.data, range.size);
  if (sscanf(text, "%llx-%llx", &start, &end) != 2) return fail_with_errno(EINVAL);

  char link[96], path[PATH_MAX];
  snprintf(link, sizeof link, "/proc/%lld/map_files/%llx-%llx", (long long)pid, start, end);
  ssize_t size = readlink(link, path, sizeof path);
  return size < 0 ? fail_with_errno(errno) : ok(stet_bytes(path, size));
}

static int queue = -1;

// A queue of the NOTIF class only hears about a read afterwards, and so can never hold up a worker.
static StetOutcome kernel_open_queue(StetOutcome ok(void)) {
  // Many workers that start at once would overflow the default limits on events and folders.
  unsigned flags = FAN_CLASS_NOTIF | FAN_CLOEXEC | FAN_NONBLOCK | FAN_REPORT_PIDFD |
                   FAN_UNLIMITED_QUEUE | FAN_UNLIMITED_MARKS;
  queue = fanotify_init(flags, O_RDONLY | O_NONBLOCK | O_CLOEXEC | O_LARGEFILE);
  return queue < 0 ? fail_with_errno(errno) : ok();
}

// Only the event for a close says that the file wasn't open for writing. Until then, it's in /proc.
static StetOutcome kernel_add_folder(Bytes path, StetOutcome ok(void)) {
  char *name = memcpy(stet_allocate(path.size + 1), path.data, path.size);
  unsigned flags = FAN_MARK_ADD | FAN_MARK_ONLYDIR | FAN_MARK_DONT_FOLLOW;
  int result = fanotify_mark(queue, flags, FAN_CLOSE_NOWRITE | FAN_EVENT_ON_CHILD, AT_FDCWD, name);
  return result == 0 || errno == ENOENT || errno == ENOTDIR ? ok() : fail_with_errno(errno);
}

static StetOutcome kernel_remove_folders(StetOutcome ok(void)) {
  return fanotify_mark(queue, FAN_MARK_FLUSH, 0, AT_FDCWD, NULL) == 0 ? ok() : fail_with_errno(errno);
}

// With FAN_REPORT_PIDFD, this is the layout of every event.
typedef struct {
  struct fanotify_event_metadata about;
  struct fanotify_event_info_pidfd process;
} Event;

// Each event comes with two descriptors, so a batch has to stay well under the usual limit of 1024.
enum { batch_size = 128 };

static bool has_exited(int pidfd) {
  return poll(&(struct pollfd){.fd = pidfd, .events = POLLIN}, 1, 0) > 0;
}

// Returns no bytes if it can't be read.
static Bytes read_status(int pid) {
  char text[4096];
  snprintf(text, sizeof text, "/proc/%d/stat", pid);
  int file = open(text, O_RDONLY | O_CLOEXEC);
  if (file < 0) return (Bytes){0};
  ssize_t size = read(file, text, sizeof text);
  close(file);
  return size > 0 ? stet_bytes(text, size) : (Bytes){0};
}

// `pids` has the number of the process for each entry of `batch->reads`.
static void add_event(Batch *batch, int pids[], const Event *event) {
  int pid = event->about.pid, pidfd = event->process.pidfd;
  if (event->about.fd < 0 || pidfd == FAN_EPIDFD) batch->has_gap = true;
  if (event->about.fd < 0 || pidfd < 0 || pid == getpid()) return;

  struct stat file;
  if (fstat(event->about.fd, &file) == 0 && !S_ISREG(file.st_mode)) return;

  size_t at = 0;
  while (at < batch->reads.size && pids[at] != pid) at++;
  if (at == batch->reads.size) {
    pids[at] = pid;
    stet_push(&batch->reads, (Reads){.status = read_status(pid)});
  }

  // If the process that read the file is still alive now, then the status was its own.
  if (has_exited(pidfd)) return;

  char link[64], path[PATH_MAX];
  snprintf(link, sizeof link, "/proc/self/fd/%d", event->about.fd);
  ssize_t size = readlink(link, path, sizeof path);
  Reads *reads = &batch->reads.data[at];
  if (size > 0 && reads->status.size > 0) stet_push(&reads->paths, stet_bytes(path, size));
  else batch->has_gap = true;
}

static Batch kernel_take_reads(void) {
  Event events[batch_size];
  ssize_t size = read(queue, events, sizeof events);
  if (size < 0 && errno == EAGAIN) return (Batch){.is_last = true};
  if (size < 0 && (errno == EBADF || errno == EINVAL)) abort();
  if (size < 0) return (Batch){.has_gap = true};  // The kernel couldn't open an event's file.

  Batch batch = {0};
  int pids[batch_size];
  for (Event *event = events; event < events + size / sizeof(Event); event++) {
    if (event->about.event_len != sizeof(Event)) abort();
    add_event(&batch, pids, event);
    if (event->about.fd >= 0) close(event->about.fd);
    if (event->process.pidfd >= 0) close(event->process.pidfd);
  }

  return batch;
}
