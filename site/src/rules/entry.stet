// The frame on the keypad's display.
import ./cell { Frame }
import ./settings { Film }

pub type Digit = Int where 0 <= it <= 9

// As on a calculator, the first digit that's typed replaces a number that the page put there.
pub type Entry { pub readonly frame: Frame?, pub readonly is_typed: Bool = false }

pub fn Entry.at(frame: Frame) -> Entry { Entry { frame } }

// A digit that the display has no room for is ignored.
pub fn Entry.with_digit(self, digit: Digit) -> Entry {
  so_far = if @is_typed { @frame else 0 } else { 0 }
  frame = Frame.of(so_far * 10 + digit) else return self
  Entry { frame, is_typed: true }
}

pub fn Entry.erased(self) -> Entry {
  frame = @frame else 0
  Entry { frame: if frame < 10 { none } else { frame / 10 }, is_typed: true }
}

// Steps stop at the ends of the time-lapse, as a viewer's do. An empty display steps from `start`.
pub fn Entry.stepped(self, frames: Int, start: Frame, film: Film) -> Entry {
  Entry.at(((@frame else start) + frames).clamp(film.first_frame, film.last_frame))
}
