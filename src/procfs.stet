// Reads from /proc which processes are running, and which files they hold.
import glue
import io
import system
import ./image { Addresses, Image }
import ./kernel { FileId, Kernel }
import ./workers { Identity, Pid, Process, Ticks }

// The process is running, but the system won't say what it uses.
pub data Hidden { reason: Text }

const forked_without_exec = 0x40  // PF_FORKNOEXEC

// These are fields 23, 26 and 28 in proc(5).
fn parse_addresses(fields: [[u8]]) -> Addresses? {
  memory = try (try fields.get(20)).to_int()
  code = try (try fields.get(23)).to_int()
  stack = try (try fields.get(25)).to_int()

  // There's no memory once the first thread has ended, and 1 stands for an address that's hidden.
  if memory == 0 or code == 1 { none } else { Addresses { code, stack } }
}

// Parses /proc/PID/stat. Returns none for a process that has exited and only waits to be reaped.
pub fn parse_status(line: [u8]) -> Process? {
  // A process chooses its own name, which may have spaces and parentheses in it.
  (number, some(rest)) = line.cut_bytes(" (") else return none
  (name, some(after_name)) = rest.cut_last(')') else return none
  fields = after_name.words().list()

  // These are fields 3, 4, 9, 20 and 22 in proc(5).
  state = try fields.get(0)
  parent = try (try fields.get(1)).to_int()
  flags = try (try fields.get(6)).to_int()
  threads = try (try fields.get(17)).to_int()
  started = try (try fields.get(19)).to_int()

  // A process also shows as a zombie when its first thread has ended and the others carry on.
  if (state == "Z" or state == "X") and threads <= 1 { return none }
  pid = try Pid.of(try number.to_int())
  image = Image { is_copy: (flags & forked_without_exec) != 0, addresses: parse_addresses(fields) }
  Process { pid, started, name: system.decode_file_name(name), parent: Pid.of(parent), image }
}

// Returns the file on a line of /proc/PID/maps, unless the process is writing to it.
fn mapped_path(thread: Pid, line: [u8]) -> List<u8>? {
  mode = try line.words().get(1)
  if mode.has('w') and mode.has('s') { return none }

  start = try line.find('/')
  if line[..start].has('[') { return none }  // Anonymous memory can have a name with a slash.
  path = line[start..]
  if not path.contains(`\012`) { return copy path }

  // That's how a newline is written, but a name may also have those very characters. If the
  // file has been unmapped since, a newline is the likelier.
  Kernel.mapped_file(thread, line.cut(' ').0) catch _ { path.replace(`\012`, "\n") }
}

// Returns none if the process has ended, or if /proc hides it from this user.
pub fn find(pid: Pid) -> Process? {
  line = io.read("/proc/{pid}/stat") catch e {
    // A process that ends during the read gives an error that has no case of its own.
    if e.reason is :missing | :denied or not io.exists("/proc/{pid}") { return none }
    fail e
  }

  parse_status(line)
}

fn numbers_in(folder: Path) -> List<Pid> {
  io.list_names(folder).filter_map(name => Pid.of(try name.to_int()))
}

pub fn running() -> Map<Pid, Process> {
  var processes = Map<Pid, Process>()
  for pid in numbers_in("/proc") {
    if find(pid) is some(process) { processes[pid] = process }
  }

  processes
}

pub fn ticks() -> Ticks { Kernel.ticks() }

// This is only right if the clock hasn't been set since that moment.
pub fn ticks_at(moment: Moment) -> Ticks { ticks() - (Clock.now() - moment).ms() / 10 }

pub fn boot_id() -> Text { io.read_text("/proc/sys/kernel/random/boot_id").trim() }

// The process as it is now, or none if it has ended.
pub fn find_again(identity: Identity) -> Process? {
  now = try find(identity.pid)
  if now.identity() == identity { now } else { none }
}

pub fn is_running(identity: Identity) -> Bool { find_again(identity) is not none }

fn read_maps(thread: Pid) -> List<u8> {
  io.read("/proc/{thread}/maps") catch e { fail Hidden { reason: e.unquoted() } }
}

fn paths_held_by_thread(thread: Pid, maps: [u8]) -> List<Text> {
  opened = Kernel.open_files(thread) catch glue.LibraryError(e) {
    fail Hidden { reason: "/proc/{thread}/fd: {e.message}" }
  }

  var paths = maps.split('\n').filter_map(line => mapped_path(thread, line))
  paths.dedup()
  (paths + opened).map(path => system.decode_file_name(path))
}

// Returns none if the thread has ended, which is also when its number may have been reused.
fn paths_held_by_live_thread(pid: Pid, thread: Pid) -> List<Text>? {
  maps = read_maps(thread)
  if maps.is_empty() { return none }
  paths = paths_held_by_thread(thread, maps)
  if io.exists("/proc/{pid}/task/{thread}") { paths } else { none }
}

// /proc/PID shows what the first thread holds, which is nothing once that thread has ended.
fn paths_held_by(pid: Pid) -> List<Text> {
  maps = read_maps(pid)
  if maps.is_empty() {
    // Threads may end at any time. If we aren't allowed to look, that shows on the first one too.
    threads = numbers_in("/proc/{pid}/task") catch _ { [] }
    for thread in threads {
      if (paths_held_by_live_thread(pid, thread) catch _ { none }) is some(paths) { return paths }
    }
  }

  paths_held_by_thread(pid, maps)
}

// The files that the process has mapped, or has open for reading. There are none if it has ended.
pub fn files_in_use(process: Process) -> List<Text> {
  paths = paths_held_by(process.pid) catch hidden {
    if is_running(process.identity()) { fail hidden }
    return []
  }

  // If the number was reused meanwhile, or there was an exec, there's no telling whose they are.
  if find_again(process.identity())?.image == process.image { paths } else { [] }
}

// The files that the process could write to. This fails if it has ended or can't be inspected.
pub fn files_being_written(pid: Pid) -> Set<FileId> {
  var files = Set.of(Kernel.written_files(pid))
  if read_maps(pid).is_empty() {
    for thread in numbers_in("/proc/{pid}/task") catch _ { [] } {
      files.extend(Kernel.written_files(thread) catch _ { [] })
    }
  }

  files
}
