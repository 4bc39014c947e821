test "nothing about an advanced draft changes" {
  which = each(0..5)
  objection = Objection { complaint: statement("Late."), answer: none, ruling: none }
  user = match which {
    0 => "editor"
    3 => "implementer"
    else => "chair"
  }

  broken = broken_by(user, sample(:advanced("1")), state => {
    match which {
      0 => state.features.put(("css", "grid"), feature(["a", "b"]))
      1 => set_stage(edit state, :candidate)
      2 => state.seats.remove(("css", "editor", "editor"))
      3 => put_product(edit state, [])
      else => state.objections.put(("css", "1"), objection)
    }
  })

  expect broken == "nothing about an advanced draft changes"
}

test "an advanced draft's commitments and waivers don't change" {
  rule = "nothing about an advanced draft changes"
  var before = sample_with_waiver()
  set_stage(edit before, :advanced("1"))
  expect broken_by("director", before, state => rule_on_waiver(edit state, :refused)) == rule
  expect broken_by("", before, state => owe(edit state, ["a", "b", "c"])) == rule
}

test "the change that advances a draft can't also spoil its evidence" {
  var before = sample_with_report()
  before.seats.put(("css", "director", "chair"), Seat { person: person("director"), role: :chair })
  broken = broken_by("director", before, state => {
    advance(edit state)
    match each(0..3) {
      0 => state.runs.remove(("css", "otter"))
      1 => state.seats.remove(("css", "chair", "chair"))
      else => _ = state.products.update(("css", "otter"), product => {
        product.disclose("lynx", none, person("director"))
      })
    }
  })

  expect broken == "nothing about an advanced draft changes"
}

type Writing = charter | complaint | answer | objection_ruling | request | report_ruling

test "nobody writes in another's name" {
  (writing, is_forged) = (each(Writing.all), each(false, true))
  user = if writing is :complaint | :answer | :request { "chair" } else { "director" }
  said = statement("So.", if is_forged { "editor" } else { user })
  filed = Objection { complaint: statement("Slow."), answer: none, ruling: none }
  answered = Objection { ..filed, answer: statement("Fast.") }
  var before = sample_with_report()
  before.objections.put(("css", "1"), if writing is :answer { filed } else { answered })
  broken = broken_by(user, before, state => match writing {
    :charter => state.drafts.put("svg", Draft {
      title: "Drawing",
      chartered_by: said.author,
      stage: :review(:new_draft),
    })
    :complaint => state.objections.put(("css", "2"), Objection { ..filed, complaint: said })
    :answer => state.objections.put(("css", "1"), Objection { ..filed, answer: said })
    :objection_ruling => {
      ruling = dissent.Ruling { verdict: :overruled, reason: said }
      state.objections.put(("css", "1"), Objection { ..answered, ruling })
    }
    :request => state.reports.put(("css", "2"), Report { ..report_on(before), request: said })
    :report_ruling => {
      decide(edit state, :declined, said.author.id)
      set_stage(edit state, :candidate)
    }
  })

  expect broken == if is_forged { "nobody writes in another's name" } else { "" }
}

test "nobody asks for a waiver or rules on one in another's name" {
  rule = "nobody writes in another's name"
  before = sample_with_waiver()
  forged = Waiver { ..waiver_of(["b"]), request: statement("Too hard.", "editor") }
  expect broken_by("chair", before, state => state.waivers.put(("css", "2"), forged)) == rule
  expect broken_by("director", before, state => rule_on_waiver(edit state, :refused, "chair"))
    == rule
}
