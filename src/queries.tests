import ./console { send, send_all }
import ./samples { with_bia, with_s2 }

test "an end is shown as lit if it's joined to one that gives out light" {
  var state = with_bia()
  send_all(edit state, "open p1")
  expect send(edit state, "show f2") == """
      f2/green/green   joined to s1/2  lit, -11.53 dBm
      f2/green/yellow  free
      f2/green/white   free
      f2/green/blue    free
      f2/green/red     free
      f2/green/violet  free
    OK cable f2 (1x6, 300 m, p1 to p2)
    """
  expect send(edit state, "show s1").lines()[0]
    == "  s1/in  joined to f1/green/green  lit, 2.27 dBm"
  expect send(edit state, "show ana").lines()[0] == "  ana  joined to s1/1  lit, -11.53 dBm"

  send_all(edit state, "cut s1/in")
  for part in ["s1", "f2"] { expect not send(edit state, "show {part}").contains("lit,") }
  expect send(edit state, "show f1").lines()[0] == "  f1/green/green    free  lit, 2.27 dBm"
}

test "two joined ends that both give out light are each shown with their own" {
  var state = with_s2("1:2")
  send_all(edit state, "open p1; join s1/2 s2/1")
  expect send(edit state, "show s1").lines()[2].ends_with("lit, -11.53 dBm")
  expect send(edit state, "show s2").lines()[1].ends_with("lit, -1.53 dBm")
}
