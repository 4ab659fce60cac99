// A fake machine for the other tests. Its /proc is a folder on the fake disk.
import glue
import io
import system
import ./kernel { Kernel }
import ./workers { Process }

pub shared type FakeKernel { pub open: Map<Int, List<Text>> = Map() }

pub FakeKernel is Kernel {
  fn open_files(self, pid: Int) -> List<List<u8>> fails glue.LibraryError {
    paths = @open.get(pid) else return []
    paths.map(path => system.raw_name_bytes(path))
  }
}

pub fn status_line(process: Process, state: Str = "S", threads: Int = 1) -> Text {
  "{process.pid} ({process.name}) {state} {process.parent else 0} 1 1 0 -1 4194304 "
    + "100 0 0 0 0 0 0 0 20 0 {threads} 0 {process.started} 3133440 411\n"
}

pub fn write(path: Str, text: Str) {
  (folder, _) = path.cut_last('/')
  io.make_folders(system.any_path(folder))
  io.save(system.any_path(path), text)
}

// Starts a process that has these files mapped, or changes the ones that it has.
pub fn run_process(process: Process, mapped: [Str] = []) {
  write("/proc/{process.pid}/stat", status_line(process))
  lines = mapped.map(path => "7f00-7f10 r-xp 00000000 fe:00 1234       {path}\n")
  write("/proc/{process.pid}/maps", lines.join(""))
}

pub fn end_process(process: Process) { io.remove_tree("/proc/{process.pid}") }

// Two releases that differ in app.so and form.html, and not in lib.so.
pub fn deploy_two_releases() {
  for release in ["r1", "r2"] {
    write("/srv/releases/{release}/app.so", "code of {release}")
    write("/srv/releases/{release}/form.html", "form of {release}")
    write("/srv/releases/{release}/lib.so", "library")
  }
}
