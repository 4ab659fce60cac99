// A fake machine for the other tests. Its /proc is a folder on the fake disk.
import file_details
import glue
import io
import sim
import system
import tasks
import unix { FileInfo }
import ./hashing
import ./image { Addresses, Image }
import ./kernel { Activity, Batch, FileId, Kernel, Use }
import ./workers { Pid, Process }

pub const r1 = "/srv/releases/r1"
pub const r2 = "/srv/releases/r2"

pub fn web(pid: Pid) -> Process { Process { pid, started: 100, name: "web" } }

pub shared type FakeKernel {
  pub open: Map<Int, List<Text>> = Map(),
  pub written: Map<Int, List<FileId>> = Map(),
  pub hidden: Set<Int> = Set(),  // processes whose descriptors can't be listed
  pub is_privileged: Bool = true,
  pub folders: Set<Text> = Set(),
  pub refused: Set<Text> = Set(),  // folders that can't be added
  pub queue: Deque<Batch> = Deque(),
  pub after_next_look: Batch? = none,  // queued when descriptors are next listed
  pub time_per_batch: Duration? = none,
}

pub FakeKernel is Kernel {
  fn ticks(self) -> Int { Clock.now().ms() / 10 }

  fn open_files(edit self, pid: Int) -> List<List<u8>> fails glue.LibraryError {
    if @after_next_look.take() is some(batch) { @queue.push_back(batch) }
    if @hidden.has(pid) { fail glue.LibraryError { message: "Permission denied" } }
    paths = @open.get(pid) else return []
    paths.map(path => system.raw_name_bytes(path))
  }

  fn written_files(self, pid: Int) -> List<FileId> fails glue.LibraryError {
    if @hidden.has(pid) { fail glue.LibraryError { message: "Permission denied" } }
    copy (@written.get(pid) else return [])
  }

  fn mapped_file(self, _pid: Int, _range: [u8]) -> List<u8> fails glue.LibraryError {
    fail glue.LibraryError { message: "No such file or directory" }
  }

  fn open_queue(self) fails glue.LibraryError {
    if not @is_privileged {
      fail glue.LibraryError { message: "Operation not permitted" }
    }
  }

  fn add_folder(edit self, path: [u8]) fails glue.LibraryError {
    if @refused.has(path.utf8_lossy()) { fail glue.LibraryError { message: "No space left" } }
    @folders.add(path.utf8_lossy())
  }

  fn take_events(edit self) -> Batch {
    if @time_per_batch is some(time) { sim.block_core(time) }
    @queue.pop_front() else Batch {}
  }

  fn reset_own_socket(self, _path: [u8], _mode: Int) fails glue.LibraryError {}
}

// Looking up a path holds up every task of the watch, as on a real disk.
pub shared type SlowDisk { pub lookup_time: Duration = 5ms }

pub SlowDisk is FileInfo {
  fn stat(self, at: system.At, follow: Bool) -> FileInfo.stat {
    sim.block_core(@lookup_time)
    FileInfo.stat(at, follow)
  }

  forward stat_of, id_of, open_parent, read_folder, read_names, read_link_in, disk_space
  forward get_attribute, read_attributes, check_access, has_writer_in, real_path_of, take_cause
  forward forget_causes, are_new_files_private
}

// The process opens a file, reads it and closes it. That's only noticed if its folder is watched.
pub fn FakeKernel.read_briefly(edit self, process: Process, path: Str) {
  if not @folders.has(path.cut_last('/').0) { return }
  use = Use { path: copy path.bytes, file: FileId { device: 0, inode: 0 } }
  activity = Activity { status: status_line(process).into_bytes(), opened: [use], closed: [use] }
  @queue.push_back(Batch { activities: [activity], is_last: false })
}

// A batch shows each process as it is when the batch is taken, and not as it was at the event.
pub fn FakeKernel.change_status(edit self, before: Process, after: Process) {
  for edit batch in @queue {
    for edit activity in batch.activities {
      if activity.status == status_line(before).bytes {
        activity.status = status_line(after).into_bytes()
      }
    }
  }
}

// The events of a process that has ended are dropped.
pub fn FakeKernel.drop_events(edit self, process: Process) {
  for edit batch in @queue {
    batch.activities.retain(activity => activity.status != status_line(process).bytes)
  }
}

// The process opens a file, and no close of its own follows.
pub fn open_without_closing(process: Process, path: Str) -> Batch {
  use = Use { path: copy path.bytes, file: id_of(path) }
  activity = Activity { status: status_line(process).into_bytes(), opened: [use] }
  Batch { activities: [activity], is_last: false }
}

// The process is the last to let go of a file that was open only for reading, whoever opened it.
pub fn close_last(process: Process, path: Str) -> Batch {
  use = Use { path: copy path.bytes, file: id_of(path) }
  activity = Activity { status: status_line(process).into_bytes(), closed: [use] }
  Batch { activities: [activity], is_last: false }
}

pub fn id_of(path: Str) -> FileId { hashing.file_at(path) else panic("there's no such file") }

const hidden_addresses = Addresses { code: 1, stack: 0 }

pub fn status_line(process: Process, state: Str = "S", threads: Int = 1) -> Text {
  flags = if process.image.is_copy { 4194368 } else { 4194304 }
  Addresses { code, stack } = (process.image.addresses else hidden_addresses)
  "{process.pid} ({process.name}) {state} {process.parent else 0} 1 1 0 -1 {flags} "
    + "100 0 0 0 0 0 0 0 20 0 {threads} 0 {process.started} 3133440 411 0 {code} 1 {stack}\n"
}

pub fn write(path: Str, text: Str) {
  (folder, _) = path.cut_last('/')
  io.make_folders(system.any_path(folder))
  io.save(system.any_path(path), text)
}

// Starts a process that has these files mapped, or changes the ones that it has.
pub fn run_process(process: Process, mapped: [Str] = []) {
  write("/proc/{process.pid}/stat", status_line(process))
  write_maps(process.pid, mapped)
}

fn write_maps(number: Pid, mapped: [Str]) {
  lines = mapped.map(path => "7f00-7f10 r-xp 00000000 fe:00 1234       {path}\n")
  write("/proc/{number}/maps", lines.join(""))
}

// Adds a thread, which /proc also shows under its own number. One that has ended holds nothing.
pub fn run_thread(process: Process, thread: Pid, mapped: [Str]) {
  write("/proc/{process.pid}/task/{thread}/stat", status_line(Process { ..process, pid: thread }))
  write_maps(thread, mapped)
}

pub fn end_process(process: Process) { io.remove_tree("/proc/{process.pid}") }

// Two releases that differ in app.so and form.html, and not in lib.so.
pub fn deploy_two_releases() {
  for release in ["r1", "r2"] {
    write("/srv/releases/{release}/app.so", "code of {release}")
    write("/srv/releases/{release}/form.html", "form of {release}")
    write("/srv/releases/{release}/lib.so", "library")
  }
}

pub fn point_current_at(release: Str) {
  io.remove("/srv/current")
  file_details.make_symlink(system.any_path(release), "/srv/current")
}

pub fn boot(id: Str) { write("/proc/sys/kernel/random/boot_id", id) }

pub fn link_in(release: Str, path: Str, target: Str) {
  io.make_folders(system.any_path("{release}/{path}".cut_last('/').0))
  file_details.make_symlink(system.any_path(target), system.any_path("{release}/{path}"))
}

// The process after an exec, which has put its stack at this address.
pub fn started_afresh(process: Process, stack: Int) -> Process {
  Process { ..process, image: Image { addresses: Addresses { code: 4096, stack } } }
}

// The child that the process would fork now.
pub fn child_of(parent: Process, pid: Pid) -> Process {
  _ = tasks.sleep(1s)
  image = Image { ..parent.image, is_copy: true }
  Process { pid, started: Kernel.ticks(), name: "web", parent: parent.pid, image }
}
