// Runs generated steps on the server and on a plain model of SPEC.md and NOTES.md. The rules on the
// stored data would all hold of a server that refused everything, and this wouldn't. The model
// mustn't call the server's code, or it would share that code's mistakes.
import json { Json }
import server/scenarios { kill, Reply, start }
import ./scenes { Group, new_group, with_server }

// There are three features, three products and two tests, so that steps often meet.
type Number = Int where 0 <= it < 3
type Codebase = Int where 0 <= it < 4  // The last is a library, and the others are the products.
type Tests = neither | a | b | both
type Discloser = chair | maker

table names(tests: Tests) -> List<Text> {
  :neither => []
  :a       => ["a"]
  :b       => ["b"]
  :both    => ["a", "b"]
}

data Feature { tests: Tests, base: Number?, at_risk: Bool }
data Disclosure { product: Number, codebase: Codebase, feature: Number? }

type Step =
  | map(Number, Feature)
  | drop(Number)
  | call
  | reopen
  | seat(is_seated: Bool)
  | register(Number)
  | remove(Number)
  | file(product: Number, passed: Tests)
  | withdraw(Number)
  | disclose(Disclosure, Discloser)
  | confirm(product: Number, feature: Number)
  | strike(Number, Codebase)
  | object
  | answer
  | rule(is_sustained: Bool)
  | ask(feature: Number)
  | judge(feature: Number, is_granted: Bool)  // on the feature's latest waiver
  | request
  | decide(is_approved: Bool)

type Steps = List<Step> where it.size <= 12
type Stage = review | candidate | requested | advanced

// What a report says that can change while it waits.
data Snapshot {
  products: Set<Number>,
  test_counts: Map<Number, Int>,
  pass_counts: Map<(Number, Number), Int>,
  disclosures: Set<Disclosure>,
  unconfirmed: Set<(Number, Number)>,
  strikes: List<(Number, Codebase)>,
}

data Commitment is Json {
  feature: Text,
  must_stay: Bool,
  tests: List<Text>,
  unmapped_tests: List<Text>,
}

data Shortfall is Json { feature: Text, dropped: Bool, missing_tests: List<Text> }
data Grant is Json { id: Text, feature: Text, dropped: Bool, test_count: Int }
data Tally is Json { unanswered: Int, answered: Int, sustained: Int, overruled: Int }
data Counts { at_request: Tally, at_ruling: Tally? = none }
data Waiver { feature: Number, shortfall: Shortfall, is_granted: Bool? = none }

// Objections are answered, and then ruled on, in the order that they came.
data Model {
  stage: Stage = :review,
  is_seated: Bool = true,  // One implementer has all of the products.
  features: Map<Number, Feature> = Map(),
  ever_mapped: Set<Number> = Set(),
  products: Set<Number> = Set(),
  passes: Map<Number, Set<(Number, Text)>> = Map(),  // by product, then a feature and a test
  disclosures: Set<Disclosure> = Set(),
  disclosers: List<(Number, Codebase, Discloser)> = [],
  unconfirmed: Set<(Number, Number)> = Set(),  // a product and a feature
  strikes: List<(Number, Codebase)> = [],
  objections: Int = 0,
  answers: Int = 0,
  rulings: Int = 0,
  sustained: Int = 0,
  reports: List<Counts> = [],  // A run takes less than a day.
  reported: Snapshot? = none,
  owed: Set<(Number, Text)> = Set(),  // a feature and a test
  kept: Set<Number> = Set(),
  waivers: List<Waiver> = [],
}

fn Model.pass_count(self, product: Number, id: Number) -> Int {
  passed = @passes.get(product) else return 0
  names(@features[id].tests).count(name => passed.has((id, name)))
}

fn Model.passes_fully(self, product: Number, id: Number) -> Bool {
  0 < @pass_count(product, id) == names(@features[id].tests).size
}

fn Model.is_implemented(self, id: Number) -> Bool {
  first = @passes.keys().first_where(product => @passes_fully(product, id)) else return false
  var linked = [false; 4]
  linked[first] = true
  for _ in 0..4 {
    for shared in @disclosures {
      covers = (shared.feature else id) == id or @unconfirmed.has((shared.product, id))
      if covers and (linked[shared.product] or linked[shared.codebase]) {
        linked[shared.product] = true
        linked[shared.codebase] = true
      }
    }
  }

  @passes.any((product, _) => @passes_fully(product, id) and not linked[product])
}

fn Model.is_sufficient(self) -> Bool {
  not @features.is_empty() and @features.all((id, _) => @is_implemented(id))
}

fn Model.may_leave(self, id: Number) -> Bool {
  var at = id
  for _ in 0..3 {
    if @features[at].at_risk { return true }
    at = @features[at].base else break
  }

  false
}

fn Model.commit(edit self) {
  for id in @features.keys() {
    for name in names(@features[id].tests) { @owed.add((id, name)) }
    if not @may_leave(id) { @kept.add(id) }
  }
}

fn Model.commitment(self, id: Number) -> Commitment {
  tests = names(:both).filter(name => @owed.has((id, name)))
  unmapped_tests = tests.filter(name => not @features.any((_, it) => names(it.tests).has(name)))
  Commitment { feature: "f{id}", must_stay: @kept.has(id), tests, unmapped_tests }
}

fn Model.shortfall(self, id: Number) -> Shortfall? {
  if @features.get(id) is some(feature) {
    missing_tests =
      names(:both).filter(name => @owed.has((id, name)) and not names(feature.tests).has(name))
    if not missing_tests.is_empty() {
      return Shortfall { feature: "f{id}", dropped: false, missing_tests }
    }
  } else if @kept.has(id) {
    return Shortfall { feature: "f{id}", dropped: true, missing_tests: [] }
  }

  none
}

fn Model.shortfalls(self) -> List<Shortfall> {
  ids: List<Number> = [0, 1, 2]
  ids.filter_map(id => @shortfall(id))
}

fn Model.latest_waiver(self, id: Number) -> Int? {
  @waivers.find_last_where(waiver => waiver.feature == id)
}

fn Model.tally(self) -> Tally {
  Tally {
    unanswered: @objections - @answers,
    answered: @answers - @rulings,
    sustained: @sustained,
    overruled: @rulings - @sustained,
  }
}

fn Model.snapshot(self) -> Snapshot {
  var pass_counts = Map<(Number, Number), Int>()
  for product, _ in @passes {
    for id, _ in @features { pass_counts[(product, id)] = @pass_count(product, id) }
  }

  test_counts = Map.of(@features.keys(), id => (id, Int(names(@features[id].tests).size)))
  Snapshot {
    products: @products,
    test_counts,
    pass_counts,
    disclosures: @disclosures,
    unconfirmed: @unconfirmed,
    strikes: @strikes,
  }
}

fn Model.lacks_seat_for(self, step: Step) -> Bool {
  not @is_seated and match step {
    :register(_) => true
    :file(product, _) | :confirm(product, _) => @products.has(product)
    :disclose(shared, :maker) => @products.has(shared.product)
    else => false
  }
}

fn Model.allows(self, step: Step) -> Bool {
  @stage is not :advanced and match step {
    :map(id, now) if @stage is :review =>
      (now.base else id) == id or @features.has(now.base else id)
    :map(id, now) => @features.get(id) is some(was)
      and (was.base, was.at_risk) == (now.base, now.at_risk)
      and names(was.tests).all(name => names(now.tests).has(name))
    :drop(id) => @features.has(id)
    :call => @stage is :review
    :reopen => @stage is not :review
    :seat(is_seated) => is_seated or @is_seated
    :register(product) => not @products.has(product)
    :remove(product) => @products.has(product)
      and not @disclosures.any(it => it.product == product or it.codebase == product)
      and not @strikes.any(((owner, _)) => owner == product)
    :file(product, _) => @products.has(product)
    :object => true
    :withdraw(product) => @passes.has(product)
    // Results outlast a drop, and the opening maps every feature.
    :disclose(shared, _) => @products.has(shared.product)
    :confirm(product, _) => @products.has(product)
    :strike(product, codebase) =>
      @disclosures.any(it => (it.product, it.codebase) == (product, codebase))
    :answer => @answers < @objections
    :rule(_) => @rulings < @answers
    :ask(id) => @shortfall(id) is not none
      and not @waivers.any(waiver => waiver.feature == id and waiver.is_granted is none)
    :judge(id, is_granted) => @latest_waiver(id) is some(at)
      and @waivers[at].is_granted is none
      and (not is_granted or @shortfall(id) == @waivers[at].shortfall)
    :request => @stage is not :review
      and @is_sufficient()
      and @answers == @objections
      and @reports.size < 10
      and @shortfalls().is_empty()
    :decide(false) => @stage is :requested
    :decide(true) => @stage is :requested and @reported == @snapshot() and @rulings == @objections
  }
}

// All that a product has disclosed about one codebase is one disclosure.
fn Model.unconfirm(edit self, id: Number) {
  for shared in @disclosures {
    if not @disclosures.has(Disclosure { ..shared, feature: id })
        and not @disclosures.has(Disclosure { ..shared, feature: none }) {
      @unconfirmed.add((shared.product, id))
    }
  }
}

fn Model.apply(edit self, step: Step) {
  match step {
    :map(id, feature) => {
      has_nothing_new = @features.get(id) is some(was)
        and names(feature.tests).all(name => names(was.tests).has(name))
      if @stage is :review and not has_nothing_new { @unconfirm(id) }
      @features[id] = feature
      @ever_mapped.add(id)
    }
    :drop(id) => {
      if not @features[id].at_risk { @stage = :review }
      if @stage is :requested { @stage = :candidate }
      _ = @features.swap_remove(id)
      for _ in 0..3 {
        left = @features.keys()
        @features.retain((other, feature) => left.has(feature.base else other))
      }
    }
    :call => @stage = :candidate
    :reopen => @stage = :review
    :seat(is_seated) => @is_seated = is_seated
    :register(product) => @products.add(product)
    :remove(product) => {
      @products.swap_remove(product)
      _ = @passes.swap_remove(product)
    }
    :file(product, tests) => {
      var passed = Set<(Number, Text)>()
      for id, feature in @features {
        for name in names(feature.tests) {
          if names(tests).has(name) { passed.add((id, name)) }
        }
      }

      @passes[product] = passed
    }
    :withdraw(product) => _ = @passes.swap_remove(product)
    :disclose(shared, who) => {
      if not @disclosures.has(shared) {
        @disclosers.push_unique((shared.product, shared.codebase, who))
      }

      @disclosures.add(shared)
    }
    :confirm(product, id) => _ = @unconfirmed.swap_remove((product, id))
    :strike(product, codebase) => {
      @disclosures.retain(it => (it.product, it.codebase) != (product, codebase))
      @disclosers.retain(it => (it.0, it.1) != (product, codebase))
      @strikes.push((product, codebase))
    }
    :object => @objections += 1
    :answer => @answers += 1
    :rule(is_sustained) => {
      @rulings += 1
      if is_sustained {
        @sustained += 1
        @stage = :review
      }
    }
    :ask(id) => {
      shortfall = @shortfall(id) else panic("the step was allowed")
      @waivers.push(Waiver { feature: id, shortfall })
    }
    :judge(id, is_granted) => {
      at = @latest_waiver(id) else panic("the step was allowed")
      @waivers[at].is_granted = is_granted
      if is_granted {
        for name in @waivers[at].shortfall.missing_tests { @owed.swap_remove((id, name)) }
        if @waivers[at].shortfall.dropped { @kept.swap_remove(id) }
      }
    }
    :request => {
      @reports.push(Counts { at_request: @tally() })
      @reported = @snapshot()
      @stage = :requested
    }
    :decide(is_approved) => {
      @reports[@reports.size - 1].at_ruling = @tally()
      @stage = if is_approved { :advanced } else { :candidate }
    }
  }

  if @stage is not :review { @commit() }
}

// The ids that the server has given out.
data Ids { objections: List<Text> = [], waivers: List<Text> = [], report: Text = "none" }

fn send(group: Group, model: Model, ids: Ids, step: Step) -> Reply {
  match step {
    :map(id, feature) => {
      relies_on: List<Text> = if feature.base is some(base) { ["f{base}"] } else { [] }
      group.map("f{id}", names(feature.tests), relies_on, feature.at_risk)
    }
    :drop(id) => group.drop_feature("f{id}")
    :call => group.call()
    :reopen => group.reopen()
    :seat(is_seated) => group.chair.call(
      if is_seated { "PUT" } else { "DELETE" },
      "{group.path}/seats/implementer/css-maker",
      "",
    )
    :register(product) => group.register(group.maker, "p{product}")
    :remove(product) => group.remove(group.maker, "p{product}")
    :file(product, passed) => {
      // Unless they pass, "a" fails and "b" is left out.
      failed: List<Text> = if passed is :a | :both { [] } else { ["a"] }
      group.file(group.maker, "p{product}", names(passed), failed)
    }
    :withdraw(product) => group.withdraw(group.maker, "p{product}")
    :disclose(shared, who) => {
      features: List<Text> = if shared.feature is some(id) { ["f{id}"] } else { [] }
      client = if who is :chair { group.chair } else { group.maker }
      group.disclose(client, "p{shared.product}", "p{shared.codebase}", features)
    }
    :confirm(product, id) => group.confirm(group.maker, "p{product}", ["f{id}"])
    :strike(product, codebase) => group.strike("p{product}", "p{codebase}")
    :object => group.object(group.rival)
    :answer => group.answer(ids.objections.get(model.answers) else "none")
    :rule(is_sustained) => group.rule(
      ids.objections.get(model.rulings) else "none",
      if is_sustained { "sustained" } else { "overruled" },
    )
    :ask(id) => group.ask_waiver("f{id}")
    :judge(id, is_granted) => group.rule_on_waiver(
      if model.latest_waiver(id) is some(at) { ids.waivers[at] } else { "none" },
      if is_granted { "granted" } else { "refused" },
    )
    :request => group.request()
    :decide(is_approved) =>
      group.decide(ids.report, if is_approved { "approved" } else { "declined" })
  }
}

fn expect_same_counts(group: Group, model: Model) {
  listed = group.get("/reports")
  expect listed.int_at("reports.size") == model.reports.size
  for at, counts in model.reports {
    expect listed.json_at("reports.{at}.objections") == json.encode(counts.at_request)
    if counts.at_ruling is some(tally) {
      expect listed.json_at("reports.{at}.objections_at_ruling") == json.encode(tally)
    } else {
      expect not listed.json_at("reports.{at}").contains("objections_at_ruling")
    }
  }
}

fn expect_same(group: Group, model: Model, ids: Ids) {
  expect group.stage() == model.stage.name
  expect_same_counts(group, model)
  evidence = group.get("/evidence")
  expect evidence.json_at("is_sufficient") == "{model.is_sufficient()}"
  expect evidence.int_at("features.size") == model.features.size
  for at, id in model.features.keys().sorted() {
    expect evidence.text_at("features.{at}.id") == "f{id}"
    expect evidence.json_at("features.{at}.is_implemented") == "{model.is_implemented(id)}"
  }

  for id in model.ever_mapped {
    expect group.get("/commitments/f{id}").body == json.encode(model.commitment(id))
  }

  expect evidence.json_at("shortfalls") == json.encode(model.shortfalls())
  var grants = List<Grant>()
  for at, waiver in model.waivers {
    Shortfall { feature, dropped, missing_tests } = waiver.shortfall
    if waiver.is_granted == true {
      grants.push(Grant { id: ids.waivers[at], feature, dropped, test_count: missing_tests.size })
    }
  }

  expect evidence.json_at("waivers") == json.encode(grants)

  expect evidence.int_at("products.size") == model.products.size
  for place, product in model.products.keys().sorted() {
    expect evidence.text_at("products.{place}.id") == "p{product}"
    expect evidence.json_at("products.{place}").contains(`"version"`) == model.passes.has(product)
    unconfirmed = model.unconfirmed.filter_map(((owner, id)) => if owner == product {
      some("f{id}")
    } else {
      none
    })

    expect evidence.json_at("products.{place}.unconfirmed") == json.encode(unconfirmed.sorted())

    for shared in model.disclosures.filter(it => it.product == product) {
      path = "products.{place}.shared_code.p{shared.codebase}.disclosed_by"
      disclosers = model.disclosers.filter(it => (it.0, it.1) == (product, shared.codebase))
      expect evidence.int_at("{path}.size") == disclosers.size
      for at, (_, _, who) in disclosers {
        expect evidence.text_at("{path}.{at}.name") == "css-{who.name}"
      }
    }

    strikes = model.strikes.filter(((owner, _)) => owner == product)
    expect evidence.int_at("products.{place}.struck.size") == strikes.size
    for at, (_, codebase) in strikes {
      expect evidence.text_at("products.{place}.struck.{at}.codebase") == "p{codebase}"
    }
  }
}

// Random steps would seldom get this far, so each run begins with a report that only lacks a ruling
// on one objection.
const opening: List<Step> = [
  :register(0),
  :register(1),
  :register(2),
  :map(0, Feature { tests: :both, base: none, at_risk: false }),
  :map(1, Feature { tests: :a, base: none, at_risk: true }),
  :map(2, Feature { tests: :b, base: 1, at_risk: false }),
  :call,
  :file(0, :both),
  :file(1, :both),
  :object,
  :answer,
  :request,
]

// And it ends by trying to advance, first as things stand and then after mending what it can.
const closing: List<Step> = [
  :decide(true),
  :answer,
  :rule(false),
  :decide(true),
  :call,
  :seat(false),
  :withdraw(0),
  :seat(true),
  :register(0),
  :register(2),
  :file(0, :both),
  :file(2, :both),
  :request,
  :ask(0),
  :judge(0, true),
  :ask(1),
  :judge(1, true),
  :ask(2),
  :judge(2, true),
  :request,
  :decide(true),
  :object,
  :remove(1),
]

test "the server accepts and refuses just what a plain model does" (steps: Steps) with scenarios {
  set_time_limit(5m)
  with_server(() => {
    group = new_group("css")
    var model = Model {}, ids = Ids {}
    for step in opening + steps + closing {
      reply = send(group, model, ids, step)
      if model.lacks_seat_for(step) {
        expect (step, reply.status()) == (step, 403)
      } else if model.allows(step) {
        expect (step, reply.status() is 200 | 201 | 204) == (step, true)
        model.apply(step)
        if step is :object { ids.objections.push(reply.text_at("id")) }
        if step is :ask(_) { ids.waivers.push(reply.text_at("id")) }
        if step is :request { ids.report = reply.text_at("id") }
      } else {
        expect (step, reply.status() is 404 | 409) == (step, true)
      }

      expect_same(group, model, ids)
    }

    kill()
    start([])
    expect_same(group, model, ids)
  })
}
