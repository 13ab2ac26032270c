// What the person says about an experiment before tracking it.
import ./cell { Frame, Outcome }

pub type Minutes = F64 where 0.001 <= it <= 100_000.0, "must be from 0.001 to 100,000"

// Viewers differ on whether they count from 0 or from 1, so the first frame is a setting too.
pub data Film { first_frame: Frame, last_frame: Frame, minutes_per_frame: Minutes }
  where first_frame < last_frame, "must end after it begins"

pub fn Film.has_room_for(self, outcome: Outcome) -> Bool { (outcome.frame() else 0) <= @last_frame }

// The frames from the first to the last, which no cell's age can be more than.
pub fn Film.length(self) -> Frame { @last_frame - @first_frame }

pub data Treatment { key id: Size, name: Text }

pub const hues = 6

// Which of the style sheet's colors a treatment has.
pub fn hue(treatment: Size) -> Int { treatment % hues }

pub data Settings { title: Text, film: Film, treatments: List<Treatment> }
  where has_distinct_ids(treatments), "must have a treatment, and a different id for each"

fn has_distinct_ids(treatments: [Treatment]) -> Bool {
  treatments.size > 0 and treatments.all(one => treatments.count(it => it.id == one.id) == 1)
}

pub fn Settings.has_treatment(self, id: Size) -> Bool {
  // An experiment's claims lean on this function, so it has one of its own.
  claim result == any treatment in @treatments { treatment.id == id }

  @treatments.any(it => it.id == id)
}

pub fn Settings.treatment_name(self, id: Size) -> Text {
  treatment = @treatments.first_where(it => it.id == id) else panic("no treatment has this id")
  treatment.name
}
