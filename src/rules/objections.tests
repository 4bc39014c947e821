test "an objection only gains a chair's answer and a director's ruling" {
  filed = Objection { complaint: statement("Slow."), answer: none, ruling: none }
  answered = Objection { ..filed, answer: statement("Fast.") }
  ruled = Objection {
    ..answered,
    ruling: dissent.Ruling { verdict: :overruled, reason: statement("Yes.", "director") },
  }

  reworded = Objection { ..filed, complaint: statement("Fine.") }
  (user, was, now, is_allowed) = each(
    ("chair", filed, answered, true),
    ("editor", filed, answered, false),
    ("director", answered, ruled, true),
    ("chair", answered, ruled, false),
    ("director", filed, Objection { ..ruled, answer: none }, false),
    ("chair", answered, filed, false),
    ("director", ruled, answered, false),
    ("director", filed, reworded, false),
  )

  var before = sample(:candidate)
  before.objections.put(("css", "1"), was)
  expect (broken_by(user, before, state => state.objections.put(("css", "1"), now)) == "")
    == is_allowed
  expect broken_by(user, before, state => state.objections.remove(("css", "1"))) != ""
}

test "a director can't object" {
  user = each("director", "chair", "stranger")
  objection = Objection { complaint: statement("Slow.", user), answer: none, ruling: none }
  broken =
    broken_by(user, sample(:candidate), state => state.objections.put(("css", "1"), objection))
  expect (broken == "") == (user != "director")
}

test "a sustained objection sends the draft back for review" {
  (verdict, is_sent_back) = (each(dissent.Verdict.all), each(false, true))
  answered = Objection { complaint: statement("Slow."), answer: statement("Fast."), ruling: none }
  ruled = Objection {
    ..answered,
    ruling: dissent.Ruling { verdict, reason: statement("So.", "director") },
  }

  var before = sample(each(:candidate, :requested("1")))
  before.objections.put(("css", "1"), answered)
  broken = broken_by("director", before, state => {
    state.objections.put(("css", "1"), ruled)
    if is_sent_back { set_stage(edit state, :review(:objection_sustained)) }
  })

  is_fair = is_sent_back or verdict is :overruled
  expect broken
    == if is_fair { "" } else { "a sustained objection sends the draft back for review" }
}
