// A draft, and the stages that it goes through.
import error
import ./words { Person, Title }

pub type ReviewReason = new_draft | reopened | unmarked_feature_dropped | objection_sustained

pub type Stage =
  | review(ReviewReason)     // Editors may change anything.
  | candidate                // The features and their marks are fixed, while evidence is gathered.
  | requested(report: Text)  // The same, while a report waits for a director.
  | advanced(report: Text)   // Nothing changes any more.

pub data Draft { title: Title, chartered_by: Person, stage: Stage }

pub table stage_name(stage: Stage) -> Str {
  :review(_)    => "review"
  :candidate    => "candidate"
  :requested(_) => "requested"
  :advanced(_)  => "advanced"
}

pub type Event =
  | call_for_implementations
  | reopen
  | drop_at_risk
  | drop_unmarked
  | sustain_objection
  | request(report: Text)
  | approve
  | decline

// Returns none if the event can't happen at this stage.
fn next_stage(stage: Stage, event: Event) -> Stage? {
  match (stage, event) {
    (:advanced(_), _) => none
    (:requested(report), :approve) => :advanced(report)
    (:requested(_), :decline) => :candidate
    (_, :sustain_objection) => :review(:objection_sustained)
    (:review(_), :call_for_implementations) => :candidate
    (:review(_), :drop_at_risk | :drop_unmarked) => stage
    (:review(_), _) => none
    (_, :reopen) => :review(:reopened)
    (_, :drop_at_risk) => :candidate
    (_, :drop_unmarked) => :review(:unmarked_feature_dropped)
    (_, :request(report)) => :requested(report)
    (_, :call_for_implementations | :approve | :decline) => none
  }
}

pub fn Draft.after(self, event: Event) -> Draft {
  claim if succeeds and event is :drop_unmarked { result.stage is :review(_) }
  claim if @stage is :candidate and event is :drop_at_risk {
    succeeds and result.stage is :candidate
  }

  stage = next_stage(@stage, event)
    else fail error.conflict("The draft's stage doesn't allow that.", code: "wrong_stage")
  Draft { ..self, stage }
}
