// What a row of a statement says about its event.
import ./anniversary { Span }
import ./tenure { Expiry, Step }

pub type Note = unpaid | plain | no_change | adds(Span) | still_lapsed | late

// `above` is the expiry before this step, or none on the first row.
pub fn of(step: Step, above: Expiry?) -> Note {
  if not step.event.is_paid { return :unpaid }

  before = above else return :plain
  if step.expiry.date() <= before.date() { return :no_change }

  match step.event.kind {
    :lease => :plain
    :burial => :adds(before.end.span_to(step.expiry.date()))
    :renewal if step.expiry.has_lapsed_by(step.event.date) => :still_lapsed
    :renewal if before.has_lapsed_by(step.event.date) => :late
    :renewal => :plain
  }
}

pub fn Note.text(self) -> Text {
  match self {
    :unpaid => "unpaid"
    :plain => "-"
    :no_change => "no change"
    :adds(span) => "adds {span.years}y {span.days}d"
    :still_lapsed => "late, still lapsed"
    :late => "late"
  }
}
