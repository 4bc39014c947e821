// An objection, which a chair answers and a director then rules on.
import json { Json }
import ./words { Statement }

pub type Verdict = sustained | overruled
pub data Ruling is Json { verdict: Verdict, reason: Statement }

pub data Objection { complaint: Statement, answer: Statement?, ruling: Ruling? }

pub type Status = unanswered | answered | sustained | overruled
pub Status is Json

pub fn Objection.status(self) -> Status {
  claim (result is :sustained | :overruled) == (@ruling is not none)

  match @ruling?.verdict {
    some(:sustained) => :sustained
    some(:overruled) => :overruled
    none => if @answer is none { :unanswered } else { :answered }
  }
}

// How many of a draft's objections have each status.
pub data Tally is Json { unanswered: Int, answered: Int, sustained: Int, overruled: Int }
