// Whether what comes between one letter and the next breaks a phrase.

// What there has been since the last letter. A stop or a second line feed breaks a phrase.
pub type Pause = slight | new_line | broken

pub inline fn Pause.after(self, char: Char) -> Pause {
  match char {
    '.' | '!' | '?' | ';' | ':' | '…' => :broken
    '\n' => if self is :slight { :new_line } else { :broken }
    else => self
  }
}
