// Tests of the whole server. These find each route by themselves.
import server/access_test { Customer }
import server/request_search
import server/scenarios
import ./scenes { log_in, sign_up, with_server }

fn set_up_group(name: Str) -> Customer {
  director = log_in("director")
  _ = director.post("/drafts", "\{\"id\":\"{name}\",\"title\":\"{name}\"}")
  Customer { people: [sign_up(name)], staff: [director] }
}

test "no sequence of requests breaks a rule" (seed: request_search.Seed) with scenarios {
  request_search.run(with_server, seed, set_up_group)
}
