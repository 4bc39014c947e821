// A draft, and the stages that it goes through.
import ./words { Person, Title }

pub type ReviewReason = new_draft

pub type Stage = review(ReviewReason) | candidate

pub data Draft { title: Title, chartered_by: Person, stage: Stage }

pub table stage_name(stage: Stage) -> Str {
  :review(_) => "review"
  :candidate => "candidate"
}
