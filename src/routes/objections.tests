import tasks
import server/scenarios { anonymous, wait }
import /src/scenes { new_group, refusal, sign_up, with_server }

with scenarios

test "an objection gets one answer from a chair, and then one ruling from a director" {
  (verdict, stage) = each(("overruled", "candidate"), ("sustained", "review"))
  with_server(() => {
    group = new_group("css")
    _ = group.call()
    expect group.object(anonymous()).status() == 401
    expect group.object(group.director).status() == 403
    id = group.object(sign_up("ann")).text_at("id")
    path = "/drafts/css/objections/{id}"

    expect refusal(group.rule(id, verdict)) == "409 unanswered"
    expect group.editor.post("{path}/answer", `{"text":"No."}`).status() == 403
    expect group.answer(id).text_at("status") == "answered"
    expect refusal(group.answer(id)) == "409 already_answered"

    expect group.chair.post("{path}/ruling", `{"verdict":"overruled","text":"No."}`).status() == 403
    expect group.rule(id, verdict).text_at("status") == verdict
    expect refusal(group.rule(id, "overruled")) == "409 already_ruled"
    expect group.stage() == stage
  })
}

test "objections are listed by status, and one person's limit doesn't silence another" {
  with_server(() => {
    group = new_group("css")
    ids = List.filled_by(50, _ => group.object(group.maker).text_at("id"))
    expect refusal(group.object(group.maker)) == "409 too_many_objections"
    last = group.object(group.rival).text_at("id")

    _ = group.answer(ids[7])
    answered = group.get("/objections?status=answered")
    expect answered.int_at("objections.size") == 1 and answered.text_at("objections.0.id") == ids[7]
    cursor = group.get("/objections").text_at("next")
    expect group.get("/objections?from={cursor}").text_at("objections.0.id") == last
  })
}

test "new accounts don't give one stranger more room for objections" {
  set_time_limit(120s)
  with_server(() => {
    group = new_group("css")
    for number in 0..4 {
      alias = sign_up("alias-{number}")
      for _ in 0..50 { expect group.object(alias).status() == 201 }
    }

    expect group.object(sign_up("alias-4")).status() == 429
  })
}

type AccountCount = Int where 5 <= it <= 12
type RetryCount = Int where 0 <= it <= 2

test "however its accounts take turns, an address saves 200 objections and silences no other" (
  account_count: AccountCount,
  retry_count: RetryCount,
) {
  set_time_limit(5m)
  with_server(() => {
    (group, other) = (new_group("css"), new_group("svg"))
    crowd = List.filled_by(account_count, number => sign_up("alias-{number}"))

    // Neither a refusal nor a retry saves anything, so they take no room.
    retrying = crowd[0].with_header("idempotency-key", "first")
    for _ in 0..=retry_count {
      expect group.object(retrying).status() == 201
      expect group.object(group.director).status() == 403
    }

    statuses = tasks.map_index(220, at => group.object(crowd[at % account_count]).status())
    expect statuses.count(status => status == 201) == 199
    expect statuses.count(status => status == 429) == 21

    expect group.object(group.rival.with_header("x-forwarded-for", "203.0.113.7")).status() == 201
    expect other.object(crowd[0]).status() == 201
    wait(10m)
    expect group.object(group.maker).status() == 201
    expect group.object(group.maker).status() == 429
  })
}

test "whatever fails, an acknowledged objection is kept and a retry doesn't file it twice" {
  set_time_limit(120s)
  with_server(() => {
    group = new_group("css")
    senders = ["one", "two"].map(key => group.maker.with_header("idempotency-key", key))
    replies = simulate(() => tasks.map_index(2, at => group.object(senders[at])))

    saved = group.get("/objections")
    for reply in replies {
      if reply.end is :status(201) { expect saved.contains(reply.text_at("id")) }
    }

    for sender in senders { expect group.object(sender).status() == 201 }
    expect group.get("/objections").int_at("objections.size") == 2
  })
}
