// The Linux calls that Stet's library doesn't have. kernel.c answers the port.
//
// Paths are as /proc gives them, so that of a file that has been removed ends in " (deleted)".
import glue

pub data FileId { device: Int, inode: Int }

pub data Use { path: List<u8>, file: FileId }

// What one process has done. `status` is its /proc/PID/stat, which is certain to be that process's,
// and not that of a later one with its number.
pub data Activity {
  status: List<u8>,
  opened: List<Use> = [],  // for reading or writing
  closed: List<Use> = [],  // It was the last to hold these, which were open only for reading.
}

pub data Batch {
  activities: List<Activity> = [],
  written: List<FileId> = [],  // Some process, which may have ended, closed these after writing.
  has_gap: Bool = false,
  is_last: Bool = true,
}

pub port Kernel {
  // The hundredths of a second since boot, by the clock that gives each process its start time.
  ticks() readonly -> Int

  // The path of each regular file that the process has open only for reading.
  open_files(pid: Int) readonly -> List<List<u8>> fails glue.LibraryError

  // Each regular file that the process has opened or mapped so that it could write to it.
  written_files(pid: Int) readonly -> List<FileId> fails glue.LibraryError

  // The exact path of the file that's mapped at a range of addresses, as /proc/PID/maps writes it.
  mapped_file(pid: Int, range: [u8]) readonly -> List<u8> fails glue.LibraryError

  // Opens the program's one fanotify queue. That needs CAP_SYS_ADMIN and Linux 5.15.
  open_queue() fails glue.LibraryError

  // Queues the opens and closes of the files that are directly in this folder, if it's still there.
  add_folder(path: [u8]) fails glue.LibraryError
    require not path.has(0)

  // Takes some events from the queue without waiting, and drops the activity of processes that have
  // ended. They come in rounds. By a round's last batch, every event that was waiting at its first
  // has been taken, however many more have come.
  take_events() -> Batch

  // Removes the access control list of the socket that this program is listening on at `path`, and
  // gives it this mode. It changes nothing, and fails, if any other file has taken that name. The
  // listener gets one connection, which has already been closed.
  reset_own_socket(path: [u8], mode: Int) fails glue.LibraryError
    require not path.has(0)
}
