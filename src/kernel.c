// The C side of kernel.stet. It fetches facts, and leaves every decision about them to Stet. All
// that it changes is the permissions of the program's own socket.
// cc: -D_GNU_SOURCE
#include <dirent.h>
#include <errno.h>
#include <fcntl.h>
#include <limits.h>
#include <poll.h>
#include <stdio.h>
#include <stdlib.h>
#include <string.h>
#include <sys/fanotify.h>
#include <sys/ioctl.h>
#include <sys/socket.h>
#include <sys/stat.h>
#include <sys/sysmacros.h>
#include <sys/un.h>
#include <sys/xattr.h>
#include <time.h>
#include <unistd.h>
#include "stet.h"

static StetOutcome fail_with_errno(int number) { return stet_fail("%s", strerror(number)); }

static int64_t kernel_ticks(void) {
  struct timespec now;
  if (clock_gettime(CLOCK_BOOTTIME, &now) != 0) abort();
  return (int64_t)now.tv_sec * 100 + now.tv_nsec / 10000000;
}

// The mode of a link in /proc/PID/fd or /proc/PID/map_files says how its file was opened.
static mode_t access_of(int folder, const char *name) {
  struct stat link;
  if (fstatat(folder, name, &link, AT_SYMLINK_NOFOLLOW) != 0) return 0;
  return link.st_mode & (S_IRUSR | S_IWUSR);
}

// DONT_SYNC keeps this from hanging on a network disk that has gone away.
static bool is_regular_file(int folder, const char *name, struct statx *file) {
  return statx(folder, name, AT_STATX_DONT_SYNC, STATX_TYPE | STATX_INO, file) == 0 &&
         S_ISREG(file->stx_mode);
}

static bool is_read_only_file(int folder, const char *name) {
  struct statx file;
  return access_of(folder, name) == S_IRUSR && is_regular_file(folder, name, &file);
}

static DIR *open_links(int64_t pid, const char *name) {
  char path[64];
  snprintf(path, sizeof path, "/proc/%lld/%s", (long long)pid, name);
  return opendir(path);
}

static StetOutcome kernel_open_files(int64_t pid, StetOutcome ok(BytesList result)) {
  DIR *folder = open_links(pid, "fd");
  if (!folder) return fail_with_errno(errno);

  BytesList paths = {0};
  for (;;) {
    errno = 0;
    struct dirent *entry = readdir(folder);
    if (!entry) break;
    if (entry->d_name[0] == '.') continue;

    char path[PATH_MAX], again[PATH_MAX];
    ssize_t size = readlinkat(dirfd(folder), entry->d_name, path, sizeof path);
    if (size < 0 && errno != ENOENT && errno != ENAMETOOLONG) break;
    if (size <= 0 || path[0] != '/' || !is_read_only_file(dirfd(folder), entry->d_name)) continue;

    // The process may have reused the descriptor meanwhile, so that the mode was another file's.
    ssize_t size_again = readlinkat(dirfd(folder), entry->d_name, again, sizeof again);
    if (size_again == size && memcmp(path, again, size) == 0) stet_push(&paths, stet_bytes(path, size));
  }

  int failure = errno;
  closedir(folder);
  return failure ? fail_with_errno(failure) : ok(paths);
}

// Returns 0 or an error's number.
static int add_written_files(FileIdList *files, DIR *folder) {
  if (!folder) return errno;
  for (struct dirent *entry; errno = 0, entry = readdir(folder);) {
    struct statx file;
    if (entry->d_name[0] == '.' || !(access_of(dirfd(folder), entry->d_name) & S_IWUSR)) continue;
    if (!is_regular_file(dirfd(folder), entry->d_name, &file)) continue;
    FileId id = {.device = makedev(file.stx_dev_major, file.stx_dev_minor), .inode = file.stx_ino};
    stet_push(files, id);
  }

  int failure = errno;
  closedir(folder);
  return failure;
}

// A file is mapped before its descriptor is closed, so in this order it can't slip past both.
static StetOutcome kernel_written_files(int64_t pid, StetOutcome ok(FileIdList result)) {
  FileIdList files = {0};
  int failure = add_written_files(&files, open_links(pid, "fd"));
  if (!failure) failure = add_written_files(&files, open_links(pid, "map_files"));
  return failure ? fail_with_errno(failure) : ok(files);
}

static StetOutcome kernel_mapped_file(int64_t pid, Bytes range, StetOutcome ok(Bytes result)) {
  // Only maps pads an address with zeros.
  unsigned long long start, end;
  char *text = memcpy(stet_allocate(range.size + 1), range.data, range.size);
  if (sscanf(text, "%llx-%llx", &start, &end) != 2) return fail_with_errno(EINVAL);

  char link[96], path[PATH_MAX];
  snprintf(link, sizeof link, "/proc/%lld/map_files/%llx-%llx", (long long)pid, start, end);
  ssize_t size = readlink(link, path, sizeof path);
  return size < 0 ? fail_with_errno(errno) : ok(stet_bytes(path, size));
}

static int queue = -1;

// A queue of the NOTIF class only hears about a read afterwards, and so can never hold up a worker.
static StetOutcome kernel_open_queue(StetOutcome ok(void)) {
  // Many workers that start at once would overflow the default limits on events and folders.
  unsigned flags = FAN_CLASS_NOTIF | FAN_CLOEXEC | FAN_NONBLOCK | FAN_REPORT_PIDFD |
                   FAN_UNLIMITED_QUEUE | FAN_UNLIMITED_MARKS;
  queue = fanotify_init(flags, O_RDONLY | O_NONBLOCK | O_CLOEXEC | O_LARGEFILE);
  return queue < 0 ? fail_with_errno(errno) : ok();
}

// opens.stet says why it takes both opens and closes to tell who has read a file.
static StetOutcome kernel_add_folder(Bytes path, StetOutcome ok(void)) {
  char *name = memcpy(stet_allocate(path.size + 1), path.data, path.size);
  unsigned flags = FAN_MARK_ADD | FAN_MARK_ONLYDIR | FAN_MARK_DONT_FOLLOW;
  int result = fanotify_mark(queue, flags, FAN_OPEN | FAN_CLOSE | FAN_EVENT_ON_CHILD, AT_FDCWD, name);
  return result == 0 || errno == ENOENT || errno == ENOTDIR ? ok() : fail_with_errno(errno);
}

// With FAN_REPORT_PIDFD, this is the layout of every event.
typedef struct {
  struct fanotify_event_metadata about;
  struct fanotify_event_info_pidfd process;
} Event;

// Each event comes with two descriptors, so a batch has to stay well under the usual limit of 1024.
enum { batch_size = 128 };

static bool has_exited(int pidfd) {
  return poll(&(struct pollfd){.fd = pidfd, .events = POLLIN}, 1, 0) > 0;
}

// Returns no bytes if it can't be read.
static Bytes read_status(int pid) {
  char text[4096];
  snprintf(text, sizeof text, "/proc/%d/stat", pid);
  int file = open(text, O_RDONLY | O_CLOEXEC);
  if (file < 0) return (Bytes){0};
  ssize_t size = read(file, text, sizeof text);
  close(file);
  return size > 0 ? stet_bytes(text, size) : (Bytes){0};
}

// `pids` has the number of the process for each entry of `batch->activities`.
static void add_event(Batch *batch, int pids[], const Event *event) {
  int pid = event->about.pid, pidfd = event->process.pidfd;
  struct stat file;
  if (event->about.fd < 0 || fstat(event->about.fd, &file) != 0) {
    batch->has_gap = true;
    return;
  }

  if (!S_ISREG(file.st_mode)) return;
  FileId id = {.device = file.st_dev, .inode = file.st_ino};
  if (event->about.mask & FAN_CLOSE_WRITE) stet_push(&batch->written, id);
  if (pidfd == FAN_EPIDFD) batch->has_gap = true;
  if (pidfd < 0 || pid == getpid()) return;

  // One event may stand for several. An open no longer matters once it's known to be for writing.
  bool is_read = event->about.mask & FAN_CLOSE_NOWRITE;
  if (!is_read && (event->about.mask & FAN_CLOSE_WRITE)) return;

  size_t at = 0;
  while (at < batch->activities.size && pids[at] != pid) at++;
  if (at == batch->activities.size) {
    pids[at] = pid;
    stet_push(&batch->activities, (Activity){.status = read_status(pid)});
  }

  // If the process that used the file is still alive now, then the status was its own.
  if (has_exited(pidfd)) return;

  char link[64], path[PATH_MAX];
  snprintf(link, sizeof link, "/proc/self/fd/%d", event->about.fd);
  ssize_t size = readlink(link, path, sizeof path);
  Activity *activity = &batch->activities.data[at];
  if (size <= 0 || activity->status.size == 0) {
    batch->has_gap = true;
    return;
  }

  Use use = {.path = stet_bytes(path, size), .file = id};
  if (event->about.mask & FAN_OPEN) stet_push(&activity->opened, use);
  if (is_read) stet_push(&activity->closed, use);
}

// Some kernels count only the first part of each event, so on others this is a little too high.
static int count_waiting(void) {
  int bytes;
  if (ioctl(queue, FIONREAD, &bytes) != 0) abort();
  return bytes / FAN_EVENT_METADATA_LEN;
}

static Batch kernel_take_events(void) {
  static int left_in_round;
  if (left_in_round <= 0) left_in_round = count_waiting();

  Event events[batch_size];
  ssize_t size = read(queue, events, sizeof events);
  if (size < 0 && (errno == EBADF || errno == EINVAL)) abort();
  if (size < 0 && errno == EAGAIN) {
    left_in_round = 0;
    return (Batch){.is_last = true};
  }

  // The kernel couldn't open an event's file, and has dropped the event.
  if (size < 0) return (Batch){.has_gap = true, .is_last = --left_in_round <= 0};

  int count = size / sizeof(Event), pids[batch_size];
  left_in_round -= count;
  Batch batch = {.is_last = left_in_round <= 0};
  for (Event *event = events; event < events + count; event++) {
    if (event->about.event_len != sizeof(Event)) abort();
    add_event(&batch, pids, event);
    if (event->about.fd >= 0) close(event->about.fd);
    if (event->process.pidfd >= 0) close(event->process.pidfd);
  }

  return batch;
}

// Returns 0 if this process is the one that's listening there, or else an error's number.
static int check_own_socket(const struct sockaddr_un *address) {
  int probe = socket(AF_UNIX, SOCK_STREAM | SOCK_NONBLOCK | SOCK_CLOEXEC, 0);
  if (probe < 0) return errno;
  struct ucred peer;
  bool is_known = connect(probe, (const struct sockaddr *)address, sizeof *address) == 0 &&
                  getsockopt(probe, SOL_SOCKET, SO_PEERCRED, &peer, &(socklen_t){sizeof peer}) == 0;
  int failure = !is_known ? errno : peer.pid == getpid() ? 0 : EADDRINUSE;
  close(probe);
  return failure;
}

// Another user may swap the name at any time, even for a hard link. So it's looked up just once,
// and the check and the changes all go by that descriptor.
static StetOutcome kernel_reset_own_socket(Bytes path, int64_t mode, StetOutcome ok(void)) {
  char *name = memcpy(stet_allocate(path.size + 1), path.data, path.size);
  int file = open(name, O_PATH | O_NOFOLLOW | O_CLOEXEC);
  if (file < 0) return fail_with_errno(errno);

  struct sockaddr_un held = {.sun_family = AF_UNIX};
  snprintf(held.sun_path, sizeof held.sun_path, "/proc/self/fd/%d", file);
  int failure = check_own_socket(&held);
  if (!failure && removexattr(held.sun_path, "system.posix_acl_access") != 0 && errno != ENODATA) {
    failure = errno;
  }

  if (!failure && chmod(held.sun_path, mode) != 0) failure = errno;
  close(file);
  return failure ? fail_with_errno(failure) : ok();
}
