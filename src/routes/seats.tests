import server/scenarios { anonymous, wait }
import /src/scenes { new_group, refusal, sign_up, with_server }

with scenarios

test "a chair appoints and dismisses people, until they're dismissed themselves" {
  with_server(() => {
    group = new_group("css")
    ann = sign_up("ann")
    for outsider in [ann, group.editor, group.maker, new_group("svg").chair] {
      expect refusal(outsider.put("/drafts/css/seats/chair/ann", "")) == "403 not_allowed"
      expect refusal(outsider.delete("/drafts/css/seats/chair/css-chair")) == "403 not_allowed"
    }

    expect group.chair.put("/drafts/css/seats/chair/ann", "").text_at("person.name") == "ann"
    expect anonymous().get("/drafts/css/seats").int_at("seats.size") == 5
    expect ann.delete("/drafts/css/seats/chair/css-chair").status() == 204
    expect ann.delete("/drafts/css/seats/chair/css-chair").status() == 404
    expect group.chair.delete("/drafts/css/seats/chair/ann").status() == 403
  })
}

test "a seat needs a draft, a role and an account that isn't a director's" {
  with_server(() => {
    director = new_group("css").director
    expect director.put("/drafts/svg/seats/chair/css-editor", "").status() == 404
    expect director.put("/drafts/css/seats/king/css-editor", "").status() == 404
    expect director.put("/drafts/css/seats/chair/nobody", "").status() == 404
    expect refusal(director.put("/drafts/css/seats/chair/director", "")) == "409 is_director"
  })
}

test "a group has room for 1,000 seats" {
  set_time_limit(120s)
  with_server(() => {
    group = new_group("css")  // This fills four.
    for number in 0..332 {
      wait(10m)  // Sign-ups from one address are limited.
      _ = sign_up("member-{number}")
      for role in Role.all {
        expect group.chair.put("/drafts/css/seats/{role.name}/member-{number}", "").status() == 200
      }
    }

    extra = "/drafts/css/seats/editor/css-chair"
    expect refusal(group.chair.put(extra, "")) == "409 too_many_seats"
    expect group.get("/seats").int_at("seats.size") == 1_000

    // Neither a seat that's already held nor another group's takes any room.
    expect group.chair.put("/drafts/css/seats/editor/css-editor", "").status() == 200
    _ = new_group("svg")

    _ = group.chair.delete("/drafts/css/seats/chair/member-0")
    expect group.chair.put(extra, "").status() == 200
  })
}
