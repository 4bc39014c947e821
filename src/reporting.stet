// The evidence report on which a director rules.
import json { Json }
import ./assessment { Evidence }
import ./dissent { Tally }
import ./words { Statement }

pub type Verdict = approved | declined
pub data Decision is Json { verdict: Verdict, reason: Statement }

// The evidence and the objections are as they stood when advancement was requested.
pub data Report {
  request: Statement,
  evidence: Frozen<Evidence>,
  objections: Tally,
  ruling: Decision? = none,
}
