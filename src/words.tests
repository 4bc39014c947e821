import server/scenarios
import ./scenes { proven_group, with_server }

with scenarios

test "an id has at most 64 letters" {
  with_server(() => {
    group = proven_group()
    expect group.register(group.maker, "x".repeat(64)).status() == 201
    expect group.register(group.maker, "x".repeat(65)).status() == 400
  })
}

test "a version has at most 200 bytes, however few characters those are" {
  with_server(() => {
    (group, longest) = (proven_group(), "é".repeat(100))
    expect group.file(group.maker, "p", ["a"], version: longest).status() == 200
    expect group.file(group.maker, "p", ["a"], version: longest + "x").status() == 400
  })
}

test "a text has at most 10,000 bytes, and isn't blank" {
  (text, status) = each(("x".repeat(10_000), 201), ("x".repeat(10_001), 400), (" ".repeat(3), 400))
  with_server(() => {
    body = json.object().put("text", text).finish()
    expect proven_group().maker.post("/drafts/css/objections", body).status() == status
  })
}
