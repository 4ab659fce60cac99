// Finds the reads that no close accounts for.
//
// fanotify's event for an open names the right process, but doesn't say whether it was for writing.
// The one for a close says that, but names whoever let go of the file last. That may be a child
// that inherited it, or any process that was listing the opener's descriptors at that moment.
//
// So an open is kept until the same process closes the file. If it doesn't, the open was a read
// unless some process has the file open for writing, or has closed it after writing.
import system
import ./hashing
import ./kernel { FileId, Use }
import ./procfs
import ./workers { Pid, Process }

pub type Stage =
  | fresh      // It's likely to be closed in a moment.
  | overdue    // It's time to look for a writer.
  | unwritten  // None was found, but one may have been closing the file just then.

pub data Open { process: Process, path: Text, file: FileId }

// `written` has the files that were closed after writing in this round of the queue, and
// `written_before` in the last. A close is merged into any event that's waiting for the same
// process and file, so it can be heard a round before its open.
pub type Opens {
  unclosed: Map<(Pid, Int, FileId), (Open, Stage)> = Map(),
  written: Set<FileId> = Set(),
  written_before: Set<FileId> = Set(),
}

pub fn Opens.new() -> Opens { Opens {} }

pub fn Opens.is_empty(self) -> Bool { @unclosed.is_empty() }

pub fn Opens.note(edit self, process: Process, opened: [Use], closed: [Use]) {
  for use in opened {
    open = Open { process, path: system.decode_file_name(use.path), file: use.file }
    @unclosed[(process.pid, process.started, use.file)] = (open, :fresh)
  }

  for use in closed {
    _ = @unclosed.swap_remove((process.pid, process.started, use.file))
  }
}

pub fn Opens.note_written(edit self, files: [FileId]) { @written.extend(files) }

// An event that was lost may have been a writer's close.
pub fn Opens.note_gap(edit self) { @unclosed.clear() }

pub fn Opens.end_round(edit self) {
  @drop(@written.union(@written_before))
  @written_before = replace(edit @written, Set())
}

fn Opens.drop(edit self, files: Set<FileId>) {
  @unclosed.retain((_, (open, _)) => not files.has(open.file))
}

fn Opens.overdue_openers(self) -> Set<Pid> {
  Set.of(@unclosed.filter_map((_, (open, stage)) => {
    if stage is :overdue { open.process.pid } else { none }
  }))
}

// A writer is usually the opener itself, which saves looking through every process.
fn Opens.drop_files_being_written(edit self) {
  for pid in @overdue_openers() {
    @drop(procfs.files_being_written(pid)) catch _ {
      @unclosed.retain((_, (open, _)) => open.process.pid != pid)
    }
  }

  if @overdue_openers().is_empty() { return }
  for pid, _ in procfs.running() {
    @drop(procfs.files_being_written(pid)) catch _ {}
  }
}

// Takes each open that's wanted a stage further, and returns those that have turned out to be
// reads. A whole round has to be heard between two calls.
pub fn Opens.advance<E>(edit self, is_wanted: fn(Process, Str) -> Bool fails E) -> List<Open> {
  @unclosed.retain((_, (open, _)) => is_wanted(open.process, open.path))
  @drop_files_being_written()

  var reads = List<Open>()
  for key, (open, stage) in replace(edit @unclosed, Map()) {
    match stage {
      :fresh => @unclosed[key] = (open, :overdue)
      :overdue => @unclosed[key] = (open, :unwritten)
      // A writer's close isn't heard if the file has been moved out of the releases.
      :unwritten => if hashing.file_at(open.path) == open.file and procfs.is_running(open.process) {
        reads.push(open)
      }
    }
  }

  reads
}
