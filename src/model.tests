// Has technicians do random work, and compares the console's replies with those of the plain model
// in model/.
import ./model/plant { Tip }
import ./model/random_work { Crew }

test "the console agrees with a plain model, as one street is spliced over and over" {
  set_time_limit(120s)
  var crew = Crew.on_street(each(0..60))
  crew.work(["rui"], 800, [(:join, 12), (:cut, 3), (:undo, 1), (:abandon, 1), (:confirm, 3)])
}

test "the console agrees with a plain model, as three technicians add, splice and remove parts" {
  set_time_limit(120s)
  var crew = Crew.on_street(each(0..150))
  crew.light_up()
  crew.work(["rui", "eva", "leo"], 120, [
    (:join, 8),
    (:cut, 2),
    (:move, 5),
    (:connect, 5),
    (:install, 2),
    (:remove, 1),
    (:undo_any, 2),
    (:abandon, 1),
    (:confirm, 6),
  ])
}

test "the console agrees with a plain model, as three technicians put boxes on live cables" {
  set_time_limit(120s)
  var crew = Crew.on_street(each(0..150))
  crew.light_up()
  crew.work(["rui"], 6, [(:add_box, 2), (:confirm, 1)])
  crew.work(["rui", "eva", "leo"], 100, [
    (:add_box, 4),
    (:cut_cable, 1),
    (:join_cables, 2),
    (:rehouse, 5),
    (:join, 6),
    (:cut, 2),
    (:move, 2),
    (:connect, 2),
    (:install, 1),
    (:remove, 1),
    (:undo_any, 1),
    (:abandon, 1),
    (:confirm, 6),
  ])
}

test "the console agrees with a plain model, as three technicians correct lengths among other work" {
  set_time_limit(120s)
  var crew = Crew.on_street(each(0..150))
  crew.light_up()
  crew.work(["rui"], 12, [(:add_box, 1), (:rehouse, 2), (:confirm, 1)])
  crew.work(["rui", "eva", "leo"], 100, [
    (:correct, 16),
    (:add_box, 3),
    (:cut_cable, 1),
    (:join_cables, 1),
    (:rehouse, 2),
    (:join, 3),
    (:move, 2),
    (:connect, 3),
    (:install, 1),
    (:remove, 1),
    (:undo_any, 1),
    (:abandon, 1),
    (:confirm, 8),
  ])
}

test "the console agrees with a plain model, as three technicians make boxes and empty them" {
  set_time_limit(120s)
  var crew = Crew.on_street(each(0..60))
  crew.work(["rui", "eva", "leo"], 80, [
    (:branch, 6),
    (:add_box, 1),
    (:remove, 6),
    (:undo_any, 3),
    (:abandon, 1),
    (:confirm, 5),
  ])
}

test "the console agrees with a plain model, as colleagues put a drafted path's fibers to use" {
  set_time_limit(120s)
  var crew = Crew.on_street(each(0..150))
  crew.light_up()
  crew.work(["rui"], 12, [(:add_box, 3), (:confirm, 1)])
  for _ in 0..3 {
    crew.work(["rui"], 4, [(:rehouse, 1)])
    crew.work(["eva", "leo"], 12, [(:occupy, 4), (:join, 2), (:cut, 1), (:confirm, 4)])
    crew.work(["rui"], 3, [(:undo_any, 1), (:confirm, 4)])
  }
}

test "the console agrees with a plain model, as three technicians replace each other's parts" {
  set_time_limit(120s)
  var crew = Crew.on_street(each(0..80))
  crew.light_up()
  crew.work(["rui", "eva", "leo"], 80, [
    (:renew, 6),
    (:occupy, 4),
    (:add_box, 2),
    (:correct, 1),
    (:join, 4),
    (:cut, 3),
    (:cut_cable, 1),
    (:join_cables, 2),
    (:remove, 1),
    (:undo_any, 2),
    (:confirm, 6),
  ])
}

test "the best spare path is found in a maze of cables with boxes on them" {
  set_time_limit(120s)
  var world = Crew.in_maze(each(0..400)).world
  for box in world.model.view("rui").boxes() {
    world.draft("rui", :install("h", :home(box, 100)))
    _ = world.expect_suggestion("rui", Tip { box, name: "h" })
    world.undo("rui", world.model.jobs("rui").size)
  }
}
