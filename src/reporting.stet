// The evidence report on which a director rules.
import ./assessment { Evidence }
import ./dissent { Tally }
import ./words { Statement }

// The evidence and the objections are as they stood when advancement was requested.
pub data Report { request: Statement, evidence: Frozen<Evidence>, objections: Tally }
