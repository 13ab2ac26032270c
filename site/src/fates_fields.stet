// The three fields under Fates. They're kept while another of the results is shown.
import unicode
import ./library
import ./rules/births { Births }
import ./rules/cell { Frame }
import ./tracking

pub var born_from = ""
pub var born_up_to = ""
var typed_age: Text? = none

pub fn set_born_from(text: Str) { @born_from = text }

pub fn set_born_up_to(text: Str) { @born_up_to = text }

pub fn set_age(text: Str) { @typed_age = text }

pub fn reset() { (@born_from, @born_up_to, @typed_age) = ("", "", none) }

// Another tab's deletion resets them too, unless this one is left on a version of the same origin.
task reset_for_another_origin {
  restart on library.open_origin

  reset()
}

pub live age_text: Text = @typed_age else "{tracking.film.length() / 2}"

pub live age: Frame? = match unicode.trim(@age_text).to_int() {
  some(frames) if 0 <= frames <= tracking.film.length() => frames
  else => none
}

pub type Choice = valid(Births) | invalid(births.Problem)

pub live choice: Choice = Choice.valid(Births.read(@born_from, @born_up_to)) catch problem {
  Choice.invalid(problem)
}
