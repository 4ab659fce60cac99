// Works out who has read a file, from the opens and closes that are heard.
//
// fanotify's event for an open names the right process, but doesn't say whether it was for writing.
// The one for a close says that, but names whoever let go of the file last. That may be a child
// that inherited it, or any process that was listing the opener's descriptors at that moment.
//
// So a close alone counts for nothing, and an open is kept until the same process closes the file.
// If it doesn't, the open was a read unless some process has the file open for writing, or has
// closed it after writing.
import system
import ./hashing
import ./image { Image }
import ./kernel { FileId, Use }
import ./procfs
import ./scout { Look, Read }
import ./workers { Identity, Pid, Process, Ticks }

pub type Stage =
  | fresh      // It's likely to be closed in a moment.
  | overdue    // It's time to look for a writer.
  | unwritten  // None was found, but one may have been closing the file just then.
  | doubted    // There may be a writer, so only the opener's close or a look can show a read.
  | looked_at  // There has been a look since, but a close from before it may be waiting.

pub data Open {
  process: Process,
  paths: List<Text>,  // With hard links, one file may have been opened at several.
  file: FileId,
  since: Ticks,
  heard: Ticks,
  stage: Stage,
  since_doubt: Ticks,  // like `since`, but leaving out the opens that were doubted
}

pub fn Open.reads(self) -> List<Read> { @paths.map(path => Read { path, since: @since }) }

fn Open.is_doubted(self) -> Bool { @stage is :doubted | :looked_at }

// An exec closes files too, and that's not a read by the new program.
data Key { opener: Identity, image: Image, file: FileId }

fn key_of(process: Process, use: Use) -> Key {
  Key { opener: process.identity(), image: process.image, file: use.file }
}

// `written` has the files that were closed after writing in this round of the queue, and
// `written_before` in the last. A close is merged into any event that's waiting for the same
// process and file, so it can be heard a round before its open.
pub type Opens {
  unclosed: Map<Key, Open> = Map(),
  written: Set<FileId> = Set(),
  written_before: Set<FileId> = Set(),
}

pub fn Opens.new() -> Opens { Opens {} }

// Whether advancing could show no more reads.
pub fn Opens.are_settled(self) -> Bool { @unclosed.all((_, open) => open.is_doubted()) }

// The wanted opens that advancing may yet show to be reads.
pub fn Opens.unconfirmed<E>(self, is_wanted: fn(Process, Str) -> Bool fails E) -> List<Open> {
  @unclosed.values()
    .filter(open => not open.is_doubted() and open.paths.any(path => is_wanted(open.process, path)))
}

// A look dates each file at the look before, but its open may show that it came much later.
pub fn Opens.date(self, edit look: Look) {
  var dates = Map<(Identity, Text), Ticks>()
  for _, open in @unclosed {
    for path in open.paths { dates[(open.process.identity(), path)] = open.since }
  }

  for edit holding in look.holdings {
    for edit read in holding.reads {
      since = dates.get((holding.process.identity(), read.path)) else continue
      read.since = max(read.since, since)
    }
  }
}

// Returns the files that the process has now both opened and closed. None of these events happened
// before `since`.
pub fn Opens.note(
  edit self,
  process: Process,
  opened: [Use],
  closed: [Use],
  since: Ticks,
) -> List<Read> {
  heard = procfs.ticks()
  for use in opened {
    edit open = @unclosed.get_or_insert(key_of(process, use), Open {
      process,
      paths: [],
      file: use.file,
      since,
      heard,
      stage: :fresh,
      since_doubt: since,
    })

    if open.is_doubted() { open.since_doubt = since }

    // If each open began the stages again, a file that's opened often would never be confirmed.
    path = system.decode_file_name(use.path)
    if open.is_doubted() or not open.paths.has(path) { open.stage = :fresh }
    open.paths.push_unique(path)
  }

  var reads = List<Read>()
  for use in closed {
    key = key_of(process, use)
    edit open = @unclosed.get(key) else continue
    path = system.decode_file_name(use.path)
    open.paths.retain(other => other != path)
    reads.push(Read { path, since: open.since })
    if open.paths.is_empty() { _ = @unclosed.swap_remove(key) }
  }

  reads
}

pub fn Opens.note_written(edit self, files: [FileId]) { @written.extend(files) }

// An event that was lost may have been a writer's close.
pub fn Opens.note_gap(edit self) { @doubt(_ => true) }

// The look has found each file that a worker still had open for reading.
pub fn Opens.note_look(edit self) {
  for _, edit open in @unclosed {
    if open.stage is :doubted { open.stage = :looked_at }
  }
}

pub fn Opens.end_round(edit self) {
  @doubt_files(@written.union(@written_before))
  @written_before = replace(edit @written, Set())
}

fn Opens.doubt(edit self, is_doubtful: fn(Open) -> Bool) {
  for _, edit open in @unclosed {
    if open.stage is not :looked_at and is_doubtful(open) { open.stage = :doubted }
  }
}

fn Opens.doubt_files(edit self, files: Set<FileId>) { @doubt(open => files.has(open.file)) }

fn Opens.overdue_openers(self) -> Set<Pid> {
  Set.of(@unclosed.filter_map((_, open) => {
    if open.stage is :overdue { open.process.pid } else { none }
  }))
}

// A writer is usually the opener itself, which saves looking through every process.
fn Opens.doubt_files_being_written(edit self) {
  for pid in @overdue_openers() {
    @doubt_files(procfs.files_being_written(pid)) catch _ {
      // If it has ended, its children may still need its reads.
      if procfs.find(pid) is not none { @doubt(open => open.process.pid == pid) }
    }
  }

  if @overdue_openers().is_empty() { return }
  for pid, _ in procfs.running() {
    @doubt_files(procfs.files_being_written(pid)) catch _ {}
  }
}

// Takes each open that's wanted a stage further, and returns those that have turned out to be
// reads. A whole round has to be heard between two calls, and after `note_look`.
pub fn Opens.advance<E>(edit self, is_wanted: fn(Process, Str) -> Bool fails E) -> List<Open> {
  @unclosed.retain((_, open) => open.paths.any(path => is_wanted(open.process, path)))
  @doubt_files_being_written()

  var reads = List<Open>()
  for key, open in replace(edit @unclosed, Map()) {
    match open.stage {
      :fresh => @unclosed[key] = Open { ..open, stage: :overdue }
      :overdue => @unclosed[key] = Open { ..open, stage: :unwritten }
      :unwritten => {
        // A writer's close isn't heard if the file has been moved out of the releases.
        paths = open.paths.filter(path => hashing.file_at(path) == open.file)
        if paths.is_empty() {
          @unclosed[key] = Open { ..open, stage: :doubted }
        } else {
          reads.push(Open { ..open, paths })
        }
      }
      :doubted => @unclosed[key] = open
      :looked_at => {}
    }
  }

  reads
}
