// A chair's request to be let off a shortfall, which a director rules on.
import json { Json }
import ./committing { Shortfall }
import ./words { Statement }

pub type Verdict = granted | refused
pub data Ruling is Json { verdict: Verdict, reason: Statement }

// The shortfall is as it stood when the waiver was asked for.
pub data Waiver { shortfall: Frozen<Shortfall>, request: Statement, ruling: Ruling? = none }

pub type Status = pending | granted | refused
pub Status is Json

pub fn Waiver.status(self) -> Status {
  match @ruling?.verdict {
    some(:granted) => :granted
    some(:refused) => :refused
    none => :pending
  }
}

// How the evidence shows a waiver that was granted.
pub data Grant { id: Text, feature: Text, dropped: Bool, test_count: Int }

pub fn Waiver.as_grant(self, id: Str) -> Grant {
  Shortfall { feature, dropped, missing_tests } = @shortfall.value
  Grant { id, feature, dropped, test_count: missing_tests.size }
}
