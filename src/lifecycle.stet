// A draft, and the stages that it goes through.
import error
import ./words { Person, Title }

pub type ReviewReason = new_draft | reopened

pub type Stage =
  | review(ReviewReason)  // Editors may change anything.
  | candidate             // The features and their marks are fixed, while evidence is gathered.

pub data Draft { title: Title, chartered_by: Person, stage: Stage }

pub table stage_name(stage: Stage) -> Str {
  :review(_) => "review"
  :candidate => "candidate"
}

pub type Event = call_for_implementations | reopen

// Returns none if the event can't happen at this stage.
pub table next_stage(stage: Stage, event: Event) -> Stage? {
  :review(_) | :call_for_implementations => :candidate
  :candidate | :reopen                   => :review(:reopened)
  _          | _                         => none
}

pub fn Draft.after(self, event: Event) -> Draft {
  stage = next_stage(@stage, event)
    else fail error.conflict("The draft's stage doesn't allow that.", code: "wrong_stage")
  Draft { ..self, stage }
}
