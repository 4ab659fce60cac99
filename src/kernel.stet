// The Linux calls that Stet's library doesn't have. kernel.c answers the port.
//
// Paths are as /proc gives them, so that of a file that has been removed ends in " (deleted)".
import glue

// Files that one process has read and closed. `status` is its /proc/PID/stat, which is certain to
// be that process's, and not that of a later one with its number.
pub data Reads { status: List<u8>, paths: List<List<u8>> }

pub data Batch { reads: List<Reads> = [], has_gap: Bool = false, is_last: Bool = true }

pub port Kernel {
  // The path of each regular file that the process has open only for reading.
  open_files(pid: Int) readonly -> List<List<u8>> fails glue.LibraryError

  // The exact path of the file that's mapped at a range of addresses, as /proc/PID/maps writes it.
  mapped_file(pid: Int, range: [u8]) readonly -> List<u8> fails glue.LibraryError

  // Opens the program's one fanotify queue. That needs CAP_SYS_ADMIN and Linux 5.15.
  open_queue() fails glue.LibraryError

  // Queues the reads of the files that are directly in this folder, if it's still there.
  add_folder(path: [u8]) fails glue.LibraryError
    require not path.has(0)

  // Stops adding to the queue. What's in it can still be taken.
  remove_folders() fails glue.LibraryError

  // Takes some reads from the queue without waiting. Those of processes that have ended are
  // dropped.
  take_reads() -> Batch
}
