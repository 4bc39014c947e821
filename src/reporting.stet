// The evidence report on which a director rules.
import json { Json }
import ./assessment { Evidence }
import ./dissent { Tally }
import ./words { Statement }

// Each report keeps a whole copy of the evidence for good, however little it takes to ask for one.
pub const max_daily_reports = 10

pub type Verdict = approved | declined
pub data Decision is Json { verdict: Verdict, reason: Statement }

// `evidence` and `objections` are as they stood when advancement was requested. A ruling that an
// older build saved has no `objections_at_ruling`.
pub data Report {
  request: Statement,
  evidence: Frozen<Evidence>,
  objections: Tally,
  ruling: Decision? = none,
  objections_at_ruling: Tally? = none,
}
