// The Linux calls that Stet's library doesn't have. kernel.c answers the port.
import glue

pub port Kernel {
  // The path of each regular file that the process has open only for reading. As in /proc, the path
  // of a file that has been removed ends in " (deleted)".
  open_files(pid: Int) readonly -> List<List<u8>> fails glue.LibraryError
}
