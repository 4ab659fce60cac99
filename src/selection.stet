// Which processes are workers. Others, such as a backup, may read every release without harm.
import system
import ./workers { Pid, Process }

// The kernel keeps this much of a process's name, even if that cuts a letter in two.
const name_bytes = 15

fn as_kept_by_kernel(name: Str) -> Text {
  system.decode_file_name(system.raw_name_bytes(name).first_items(name_bytes))
}

pub data Selection {
  pids: List<Pid> = [],
  names: List<Text> = [],
  trees: List<Pid> = [],  // Each of these is a worker, along with everything below it.
  own_pid: Int,           // This tool reads every release, and is never a worker.
}

pub fn Selection.includes(self, process: Process, ancestors: [Pid]) -> Bool {
  if process.pid == @own_pid { return false }
  @pids.has(process.pid)
    or @names.any(name => as_kept_by_kernel(name) == process.name)
    or @trees.any(top => top == process.pid or ancestors.has(top))
}

// The process's parent, that one's parent, and so on.
pub fn elders<E>(process: Process, find: fn(Pid) -> Process? fails E) -> List<Process> {
  var found = List<Process>(), child = process

  // Processes are read one at a time, so a parent's number may have been reused in between.
  while child.parent is some(pid)
      and pid != process.pid
      and not found.any(elder => elder.pid == pid) {
    parent = find(pid) else break
    if parent.started > child.started { break }
    found.push(parent)
    child = parent
  }

  found
}

pub fn ancestors<E>(process: Process, find: fn(Pid) -> Process? fails E) -> List<Pid> {
  elders(process, find).map(elder => elder.pid)
}
