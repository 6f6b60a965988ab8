// Whether what comes between one letter and the next breaks a phrase.

import ./reading { Gap }

// What there has been since the last letter. A stop or a second line feed breaks a phrase.
pub type Pause = slight | new_line | broken

pub inline fn Pause.after(self, char: Char) -> Pause {
  claim every gap: Gap {
    if self == pause_of(gap) { result == pause_of(gap.after(char)) }
  }

  match char {
    '.' | '!' | '?' | ';' | ':' | '…' => :broken
    '\n' => if self is :slight { :new_line } else { :broken }
    else => self
  }
}

pub spec fn pause_of(gap: Gap) -> Pause {
  if gap.is_break() { :broken } else if gap.line_feeds == 1 { :new_line } else { :slight }
}
