import server/scenarios { anonymous, kill, start }
import /src/scenes { log_in, new_group, refusal, sign_up, with_server }

with scenarios

test "a director starts a draft, which anyone can read, even after a crash" {
  with_server(() => {
    (director, body) = (log_in("director"), `{"id":"css","title":"Layout"}`)
    expect anonymous().post("/drafts", body).status() == 401
    expect sign_up("ann").post("/drafts", body).status() == 403
    expect director.post("/drafts", `{"id":"CSS","title":"Layout"}`).status() == 400
    expect anonymous().get("/drafts/css").status() == 404
    expect director.post("/drafts", body).status() == 201
    expect refusal(director.post("/drafts", body)) == "409 taken"

    kill()
    start([])
    expect anonymous().get("/drafts/css").text_at("stage") == "review"
  })
}

test "drafts are listed in pages" {
  with_server(() => {
    director = log_in("director")
    _ = director.post("/drafts", `{"id":"svg","title":"Drawing"}`)
    _ = director.post("/drafts", `{"id":"css","title":"Layout"}`)
    first = anonymous().get("/drafts?limit=1")
    expect first.int_at("drafts.size") == 1 and first.text_at("drafts.0.id") == "css"
    expect anonymous().get("/drafts?from={first.text_at("next")}").text_at("drafts.0.id") == "svg"
  })
}

test "a chair calls for implementations, and may reopen the review" {
  with_server(() => {
    group = new_group("css")
    expect refusal(group.reopen()) == "409 wrong_stage"
    expect group.editor.post("/drafts/css/call-for-implementations", "").status() == 403
    expect group.call().text_at("stage") == "candidate"
    expect refusal(group.call()) == "409 wrong_stage"
    expect group.reopen().text_at("review_reason") == "reopened"
    expect group.stage() == "review"
  })
}
