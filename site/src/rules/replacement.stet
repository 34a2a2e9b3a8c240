// The ways to put another study in place of the present one, and when that has to be agreed to.
import ./study { Study, example_study }

pub type Replacement = open(Study) | clear | restore

pub fn Replacement.outcome(self, present: Study) -> Study {
  match self {
    :open(opened) => opened
    :clear => present.emptied()
    :restore => example_study()
  }
}

pub type Reply = replaced | same | needs_agreement

// `agreed` is the study that the person has agreed to lose, if they've been asked.
pub fn Replacement.apply(self, edit present: Study, agreed: Study?) -> Reply {
  // A group's own work goes only if they've agreed to lose that very study.
  claim present == old present or old present == example_study() or agreed == old present

  claim present == if result == :replaced { @outcome(old present) } else { old present }
  claim (result == :same) == (@outcome(old present) == old present)
  claim if result == :needs_agreement { old present != example_study() and agreed != old present }

  next = @outcome(present)
  if next == present { return :same }
  if present != example_study() and agreed != present { return :needs_agreement }
  present = next
  :replaced
}
