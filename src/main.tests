// Tests of the whole server. These find each route by themselves.
import server/access_test { Customer }
import server/request_search
import server/scenarios
import ./scenes { new_group, with_server }

fn set_up_group(name: Str) -> Customer {
  group = new_group(name)
  _ = group.map("grid", ["g"])
  _ = group.map("masonry", ["m"], at_risk: true)
  _ = group.map("lanes", ["l"], relies_on: ["masonry"])
  _ = group.call()
  _ = group.register(group.maker, "lynx", `[{"codebase":"lib","features":["grid"]}]`)
  _ = group.register(group.rival, "otter")
  _ = group.file(group.maker, "lynx", ["g", "m", "l"])
  _ = group.file(group.rival, "otter", ["g", "m", "l"])
  objection = group.object(group.rival).text_at("id")
  _ = group.answer(objection)
  _ = group.rule(objection, "overruled")
  _ = group.director.delete("{group.path}/products/lynx/shared-code/lib")
  _ = group.decide(group.request().text_at("id"), "declined")
  _ = group.request()
  Customer {
    people: [group.chair, group.editor, group.maker, group.rival],
    staff: [group.director],
  }
}

test "no sequence of requests breaks a rule" (seed: request_search.Seed) with scenarios {
  set_time_limit(5m)
  request_search.run(with_server, seed, set_up_group)
}
