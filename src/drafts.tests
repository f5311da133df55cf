import ./ends { End }

test "a draft that was saved without intents keeps its steps, and fits parts of any age" {
  ana = End { part: "ana", box: "p1", pin: :only }
  bia = End { ..ana, part: "bia" }
  order: List<Step> = [:add("ana", :home("p1", 30))]
  var installs = Installs()
  installs.record(1, order)

  steps: List<Step> = [:add("bia", :home("p1", 30)), :join(ana, bia)]
  draft = Draft.upgrade(DraftV1 { box: "p1", steps })
  expect draft.box == "p1" and draft.steps() == steps
  expect draft.view(outcomes.after(Network(), order), installs).mate(ana) == bia
}
