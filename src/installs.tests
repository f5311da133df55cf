import ./console { expect_recorded, expect_refused, send_all, stale }
import ./samples { with_bia, with_g }

const join_g = "join s1/5 g/green/green"
const g_is_replaced = "g has been replaced by another part"

test "a join no longer fits once its cable has been replaced, even by one just like it" {
  var state = with_g()
  send_all(edit state, "open p1; {join_g}")
  work = each(
    "remove g; add cable g p6 1x2 100",
    "remove g; add cable g p5 1x2 100",
    "remove g; confirm; open p1; add cable g p5 1x2 100",
    "add cable h p5 1x2 200; remove g; open p5; add box p6 h 50 g",
  )
  send_all(edit state, "open p1; {work}; confirm", "eva")
  expect_refused(edit state, stale(1, g_is_replaced))
  send_all(edit state, "undo; {join_g}")
  expect_recorded(edit state)
}

test "a cut no longer fits once one of its parts has been replaced and joined again" {
  var state = with_g()
  send_all(edit state, "open p1; {join_g}; confirm; open p1; cut s1/5")
  work = "open p1; cut s1/5; remove g; add cable g p6 1x2 100; {join_g}; confirm"
  send_all(edit state, work, "eva")
  expect_refused(edit state, stale(1, g_is_replaced))
}

test "a join that couldn't be made on the new part is refused for that" {
  var state = with_g()
  send_all(edit state, "open p1; {join_g}")
  send_all(edit state, "open p1; remove g; confirm", "eva")
  expect_refused(edit state, stale(1, "there's no end g/green/green in p1"))
  send_all(edit state, "open p1; add cable g p5 1x2 100; join g/1/1 s1/6; confirm", "eva")
  expect_refused(edit state, stale(1, "g/green/green is already joined to s1/6"))
}

test "a corrected length or a new box doesn't replace a cable" {
  var state = with_g()
  send_all(edit state, "open p1; {join_g}")
  send_all(edit state, "open p1; {each("length g 120", "add box p6 g 50 h")}; confirm", "eva")
  expect_recorded(edit state)
}

test "a draft may replace a cable and join its own, whatever became of the old one" {
  var state = with_g()
  send_all(edit state, "open p1; remove g; add cable g p6 1x2 100; {join_g}")
  if each(false, true) {
    send_all(edit state, "open p1; remove g; add cable g p5 1x2 100; confirm", "eva")
  }

  expect_recorded(edit state)
}

test "a join to a stretch of a replaced cable no longer fits, though the draft made the stretch" {
  var state = with_g()
  send_all(edit state, "open p1; add box p6 g 50 h; open p5; join h/1/1 h/1/2")
  send_all(edit state, "open p1; remove g; add cable g p5 1x2 100; confirm", "eva")
  expect_refused(edit state, stale(2, g_is_replaced))
}

test "a join to a part that's been undone isn't made on a colleague's of the same name" {
  var state = with_bia()
  send_all(edit state, "open p1; add cable g p5 1x2 100; {join_g}")
  send_all(edit state, "open p1; add cable g p6 1x2 100; confirm", "eva")
  send_all(edit state, "undo 1")
  expect_refused(edit state, stale(1, g_is_replaced))
}

test "a technician who undoes their own replacement keeps the join, on the old cable" {
  var state = with_g()
  send_all(edit state, "open p1; remove g; add cable g p5 1x6 100; {join_g}; undo 2; undo 1")
  expect_recorded(edit state)
}
