import server/scenarios { anonymous, kill, start }
import /src/scenes { log_in, refusal, sign_up, with_server }

with scenarios

test "a director starts a draft, which anyone can read, even after a crash" {
  with_server(() => {
    (director, body) = (log_in("director"), `{"id":"css","title":"Layout"}`)
    expect anonymous().post("/drafts", body).status() == 401
    expect sign_up("ann").post("/drafts", body).status() == 403
    expect director.post("/drafts", `{"id":"CSS","title":"Layout"}`).status() == 400
    expect anonymous().get("/drafts/css").status() == 404
    expect director.post("/drafts", body).status() == 201
    expect refusal(director.post("/drafts", body)) == "409 taken"

    kill()
    start([])
    expect anonymous().get("/drafts/css").text_at("stage") == "review"
  })
}
