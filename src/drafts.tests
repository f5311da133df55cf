import ./console { expect_refused, send_all, stale }
import ./ends { End }
import ./samples { with_g }

test "a draft that was saved without intents keeps its steps, and fits parts of any age" {
  ana = End { part: "ana", box: "p1", pin: :only }
  bia = End { ..ana, part: "bia" }
  order: List<Step> = [:add("ana", :home("p1", 30))]
  var installs = Installs()
  installs.record(1, order)

  steps: List<Step> = [:add("bia", :home("p1", 30)), :join(ana, bia)]
  draft = Draft.upgrade(DraftV1 { box: "p1", steps })
  expect draft.box == "p1" and draft.steps() == steps
  expect draft.view(outcomes.after(Network(), order), installs).mate(ana) == bia
}

test "a removal that a colleague has overtaken says that its part has changed" {
  var state = with_g()
  send_all(edit state, "open p1; remove g", "eva")
  work = each("length g 120", "add box p6 g 50 h", "remove g; add cable g p6 1x2 100")
  send_all(edit state, "open p1; {work}; confirm")
  expect_refused(edit state, stale(1, "g has changed"), "eva")
}
