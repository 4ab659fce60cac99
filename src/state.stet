// Keeps the evidence in a folder, so that it adds up over several runs.
import bytes { Bytes }
import error
import io
import sha256
import ./access
import ./aside
import ./catalog { Catalog, Digest }
import ./procfs
import ./releases { Releases }
import ./workers { Workers }

pub data Evidence {
  workers: Workers = Workers.new(),
  catalog: Catalog = Catalog.new(),
  current: Text? = none,  // This tells the next run that the current link has moved.
}

// Numbers and start times begin again at each boot, so evidence is only good for one.
data Saved { boot_id: Text, evidence: Evidence }
Saved is Bytes { is_saved = true }

const digest_size = 32
const file_name = "evidence"

// While it's open, no other run can use the folder and overwrite what this one has found.
// Others may be able to write there, so neither `folder` nor `file` follows a link in it.
pub type State {
  folder: io.Folder,
  file: Path,
  boot_id: Text,
  _lock: io.Lock,
  last_saved: Digest? = none,
}

pub fn refuse_if_in_release(path: Path, releases: Releases) {
  if releases.holds(path) {
    fail error.other("{path.display()} is in a release or among them; choose another --state")
  }
}

// Whether the folder is there already, and we can tell that no other user could change it.
fn is_safe(folder: Path) -> Bool {
  {
    not access.can_others_change(io.Folder.open_to_read(folder))
      and not access.may_be_planted(folder)
  } catch _ {
    false
  }
}

pub fn State.open(folder: Path, releases: Releases) -> State {
  refuse_if_in_release(folder, releases)

  // This also refuses a planted folder, and warns of one that others have any rights in at all.
  if not is_safe(folder) { io.make_private_folders(folder) }
  lock = io.lock("{folder}/", 0s) catch io.Error { reason: :busy, .. } {
    fail error.other("another halfold is using {folder.display()}")
  }

  file = folder.inside(file_name) else panic("it's a plain name")
  State { folder: io.Folder.open_to_read(folder), file, boot_id: procfs.boot_id(), _lock: lock }
}

// The file begins with a digest of the rest. One from before there were digests is read whole, and
// a damaged one can't be, since a digest isn't the start of any evidence.
fn after_checksum(file: [u8]) -> [u8]? {
  rest = try file.slice(digest_size, file.size)
  if file.starts_with(sha256.sha256(rest)) { rest } else { none }
}

pub fn State.load(self) -> Evidence {
  encoded = @folder.read(file_name) catch io.Error { reason: :missing, .. } { return Evidence {} }
  var saved = bytes.try_decode<Saved>(after_checksum(encoded) else encoded)
    else fail error.other("{@file.display()} is damaged; remove it to start afresh")
  if saved.boot_id != @boot_id { return Evidence {} }
  if @folder.stat(file_name) is some(stat) {
    saved.evidence.workers.date_files(procfs.ticks_at(stat.modified.moment()))
  }

  saved.evidence
}

fn encode(saved: Saved) -> (Digest, List<u8>) {
  encoded = bytes.encode(saved)
  (sha256.sha256(encoded), encoded)
}

pub fn State.save<E>(
  edit self,
  take evidence: Evidence,
  releases: Releases,
  meanwhile: fn() fails E | io.Error,
) {
  saved = Saved { boot_id: @boot_id, evidence }
  (digest, encoded) = aside.compute(() => encode(saved), meanwhile)
  if digest == @last_saved { return }

  aside.run(() => {
    // A link may have moved since the folder was opened.
    refuse_if_in_release(@file, releases)
    io.save(@file, concat([digest, encoded]))
  }, meanwhile)

  @last_saved = digest
}
