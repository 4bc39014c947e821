// Tests of the whole server. These find each route by themselves.
import server/access_test { Customer }
import server/request_search
import server/scenarios
import ./scenes { new_group, with_server }

const objecting = "/drafts/:draft/objections"

fn set_up_group(name: Str) -> Customer {
  var group = new_group(name)
  passwords = "old_password={name}-editor+password&new_password={name}-editor+secret"
  group.editor = group.editor.with_login(group.editor.post("/password", passwords, :form))
  for role in ["chair", "editor", "implementer"] {
    seat = "{group.path}/seats/{role}/{name}-rival"
    _ = group.chair.put(seat, "")
    _ = group.chair.delete(seat)
    _ = group.chair.put(seat, "")
  }

  _ = group.map("grid", ["g"])
  _ = group.map("masonry", ["m"], at_risk: true)
  _ = group.map("lanes", ["l", "m"], relies_on: ["grid", "masonry"])
  _ = group.call()
  _ = group.register(group.maker, "lynx", `[{"codebase":"lib","features":["grid","lanes"]}]`)
  _ = group.disclose(group.maker, "lynx", "lib", ["grid", "masonry"])
  _ = (group.reopen(), group.map("gaps", ["g"]), group.map("flex", ["g", "f"]), group.call())
  _ = (group.reopen(), group.map("flex", ["g"]), group.call())
  _ = group.rule_on_waiver(group.ask_waiver("flex").text_at("id"), "refused")
  _ = group.waive("flex")
  _ = group.confirm(group.maker, "lynx", ["gaps"])
  _ = (group.register(group.rival, "stoat"), group.remove(group.rival, "stoat"))
  _ = (group.register(group.rival, "stoat"), group.register(group.rival, "otter"))
  _ = group.file(group.maker, "lynx", ["g", "m", "l"])
  _ = group.file(group.rival, "otter", ["g", "m", "l"])
  objection = group.object(group.rival).text_at("id")
  _ = group.answer(objection)
  _ = group.rule(objection, "overruled")
  _ = group.strike("lynx", "lib")
  _ = group.decide(group.request().text_at("id"), "declined")
  _ = group.request()
  Customer {
    people: [group.chair, group.editor, group.maker, group.rival],
    staff: [group.director],
    staff_only: [
      "POST /drafts",
      "/drafts/:draft/products/:id/shared-code/:codebase",
      "/drafts/:draft/objections/:id/ruling",
      "/drafts/:draft/reports/:id/ruling",
      "/drafts/:draft/waivers/:id/ruling",
    ],
    refused: [
      (group.editor, "POST PUT DELETE /drafts/* except /drafts/:draft/features/* {objecting}"),
      (group.maker, "POST PUT DELETE /drafts/* except /drafts/:draft/products/* {objecting}"),
    ],
  }
}

test "no sequence of requests breaks a rule" (seed: request_search.Seed) with scenarios {
  set_time_limit(5m)
  request_search.run(with_server, seed, set_up_group)
}

// Anyone may read or object, and a chair may appoint someone who also sits in another group.
test "each route keeps groups and roles apart" with scenarios {
  set_time_limit(5m)
  access_test.run(with_server, set_up_group, [
    :shared("GET /*"),
    :shared("POST {objecting}"),
    :shared_input("PUT /drafts/:draft/seats/:role/:name", "name"),
  ])
}
