import server/scenarios { anonymous }
import /src/scenes { Group, group_with_cut_tests, new_group, refusal, with_server }

with scenarios

test "a chair asks for a waiver of a shortfall, one at a time" {
  with_server(() => {
    group = group_with_cut_tests()
    for other in [group.editor, group.director] {
      expect Group { ..group, chair: other }.ask_waiver("grid").status() == 403
    }

    expect refusal(group.ask_waiver("nope")) == "409 no_shortfall"
    asked = group.ask_waiver("grid")
    expect asked.status() == 201 and asked.text_at("status") == "pending"
    expect asked.text_at("feature") == "grid" and asked.json_at("dropped") == "false"
    expect asked.json_at("missing_tests") == `["b","c"]`
    expect asked.text_at("request.text") == "We asked too much."
    expect asked.text_at("request.author.name") == "css-chair" and not asked.contains("ruling")
    expect group.get("/waivers/{asked.text_at("id")}").body == asked.body
    expect refusal(group.ask_waiver("grid")) == "409 already_pending"

    _ = group.map("grid", ["a", "b", "c"])
    expect refusal(group.ask_waiver("grid")) == "409 no_shortfall"
  })
}

test "a draft's waivers come in pages, oldest first, without their tests" {
  with_server(() => {
    (group, other) = (new_group("css"), new_group("cs"))
    features: List<Text> = ["grid", "flex", "masonry"]
    for id in features { _ = group.map(id, ["a"]) }
    _ = (group.call(), group.reopen())
    for id in features { _ = group.map(id, []) }
    ids = features.map(id => group.ask_waiver(id).text_at("id"))

    first = group.get("/waivers?limit=2")
    expect first.int_at("waivers.size") == 2 and not first.contains("missing_tests")
    expect (first.text_at("waivers.0.id"), first.text_at("waivers.1.id")) == (ids[0], ids[1])
    second = group.get("/waivers?from={first.text_at("next")}")
    expect second.int_at("waivers.size") == 1 and second.text_at("waivers.0.feature") == "masonry"

    expect other.get("/waivers").body == `{"waivers":[]}`
    expect other.get("/waivers/{ids[0]}").status() == 404
    expect anonymous().get("/drafts/nope/waivers").status() == 404
  })
}
