// Tells one program that a process has run from the next. A fork copies the parent's addresses, and
// an exec picks new ones at random.

pub data Addresses { code: Int, stack: Int }

pub data Image {
  is_copy: Bool = false,         // The process was forked, and hasn't run exec since.
  addresses: Addresses? = none,  // The system may not show them.
}

pub fn Image.is_elsewhere(self, other: Image) -> Bool {
  @addresses is some(here) and other.addresses is some(there) and here != there
}

// Whether a process must have run exec, if it had this image and then `later`.
pub fn Image.is_replaced_by(self, later: Image) -> Bool {
  (@is_copy and not later.is_copy) or @is_elsewhere(later)
}

// Either of the two may have been seen first.
pub fn Image.is_same_program(self, other: Image) -> Bool {
  not @is_replaced_by(other) and not other.is_replaced_by(self)
}

// The last addresses that were shown are kept, to tell the next exec by.
pub fn Image.seen_again(self, later: Image) -> Image {
  Image { ..later, addresses: later.addresses else @addresses }
}
