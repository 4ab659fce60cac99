// Reads what a folder's permissions let other users do.
import file_details
import io
import system
import unix { FileInfo }

const read_bit = 0b100
const write_bit = 0b010
const enter_bit = 0b001

// An access control list, or none if the folder has no such list.
fn list_of(folder: io.Folder, attribute: Str) -> List<u8>? {
  match FileInfo.get_attribute(folder.handle, attribute) {
    :ok(list) => list
    :failed(:missing | :unsupported) => none
    :failed(reason) => fail folder.error("", reason)
  }
}

// The kinds of entry in a list that aren't limited by its mask, and the mask's own.
const owner_tag = 0x01
const mask_tag = 0x10
const others_tag = 0x20

// The rights of each user and group that the permissions tell apart, starting with the owner. A
// list has a version, and then entries that begin with a tag and their rights. Its mask takes the
// group's place in the mode.
fn rights_by(mode: Int, list: [u8]?) -> List<Int> {
  group_bits = (mode >> 3) & 0b111
  some(entries) = list else return [(mode >> 6) & 0b111, group_bits, mode & 0b111]
  var rights = List<Int>()
  for entry in entries[4..].chunks(8) {
    tag = Int(entry[0])
    if tag == mask_tag { continue }
    rights.push(
      Int(entry[2]) & (if tag == owner_tag or tag == others_tag { 0b111 } else { group_bits })
    )
  }

  rights
}

fn rights_in(folder: io.Folder) -> List<Int> {
  rights_by(file_details.metadata_of(folder).mode, list_of(folder, "system.posix_acl_access"))
}

fn can_only_enter(rights: Int) -> Bool { (rights & (read_bit | enter_bit)) == enter_bit }

expect not rights_by(each(0o700, 0o750, 0o755, 0o2770), none).any(can_only_enter)
expect rights_by(each(0o711, 0o710, 0o751, 0o733, 0o350), none).any(can_only_enter)

// Whether some user may enter the folder but not read it.
pub fn can_some_only_enter(folder: io.Folder) -> Bool { rights_in(folder).any(can_only_enter) }

// Whether another user owns the folder, or may write to it.
pub fn can_others_change(folder: io.Folder) -> Bool {
  file_details.metadata_of(folder).user != unix.Process.user()
    or rights_in(folder)[1..].any(rights => (rights & write_bit) != 0)
}

// The folder that holds the path's last name, even if that's a link.
fn folder_above(path: Str) -> Text {
  var text = Text(path)
  while text.ends_with("/") { _ = text.pop() }
  (above, some(_)) = text.cut_last('/') else return "."
  "{above}/"
}

expect folder_above(each("a/b", "a/b/", "a/b//")) == "a/"
expect folder_above("/b") == "/" and folder_above("b") == "."

// Whether the last name in the path is another user's, in a folder that others can write to.
pub fn may_be_planted(path: Path) -> Bool {
  owner = file_details.metadata(path, false)?.user else return false
  if owner == 0 or owner == unix.Process.user() { return false }
  parent =
    file_details.metadata(system.any_path(folder_above(path.display())), true) else return false
  (parent.mode & 0o022) != 0
}

// Whether the folder's new files get an access control list from it.
pub fn hands_down_a_list(folder: io.Folder) -> Bool {
  list_of(folder, "system.posix_acl_default") is not none
}
