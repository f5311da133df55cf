import ./console { send, send_all, stale }

test "a draft lists its steps by box, and only its technician sees them" {
  var state = State()
  send_all(edit state, "open office; add port pon1 3.5; add cable f1 p1 2x6 800; open p1")
  expect send(edit state, "Add  splitter S1 1:8") == "OK step 3: install splitter s1 (1:8)"
  expect send(edit state, "draft") == """
      in office:
        1. install port pon1 (3.50 dBm)
        2. install cable f1 (2x6, 800 m, office to p1)
      in p1:
        3. install splitter s1 (1:8)
    OK 3 steps; p1 is open
    """
  expect send(edit state, "boxes") == "  office\n  p1\nOK 2 boxes"
  expect send(edit state, "boxes", "eva") == "  office\nOK 1 box"

  expect send(edit state, "abandon") == "OK draft abandoned"
  expect send(edit state, "boxes") == "  office\nOK 1 box"
  expect send(edit state, "draft") == "ERR you have no draft; open a box first"
}

test "joins and cuts are written by tube and fiber color" {
  var state = State()
  send_all(edit state, "open office; add cable f1 p1 2x6 800; open p1; add splitter s1 1:2")
  expect send(edit state, "join f1/amarelo/4 s1/in")
    == "OK step 3: join f1 yellow tube, blue fiber to s1 input"
  expect send(edit state, "join s1/2 f1/2/blue") == "ERR f1/yellow/blue is already joined to s1/in"
  expect send(edit state, "show") == """
      cable f1 (2x6, 800 m, office to p1)  11 of 12 free
      splitter s1 (1:2)                    2 of 3 free
    OK 2 parts in p1
    """
  expect send(edit state, "show s1") == """
      s1/in  joined to f1/yellow/blue
      s1/1   free
      s1/2   free
    OK splitter s1 (1:2)
    """
  expect send(edit state, "cut s1/in") == "OK step 4: cut s1 input from f1 yellow tube, blue fiber"
}

test "taking out a step that a later one needs makes that one stale" {
  var state = State()
  send_all(edit state, "open office; add home ana 30; remove ana; add home bia 40")
  expect send(edit state, "undo 1") == "OK took out: install home ana (30 m drop)"
  expect send(edit state, "add home caio 9") == "ERR {stale(1, "there's no part named ana")}"
  send_all(edit state, "undo 1; add home caio 9")
  expect send(edit state, "undo") == "OK took out: install home caio (9 m drop)"
}

test "a refused command is told why" {
  var state = State()
  send_all(edit state, "open office; add port pon1 3; add cable f1 p1 2x6 800; open p1")
  for (line, reason) in [
    ("", "unknown command; try help"),
    ("splice", "unknown command; try help"),
    ("open", "usage: open BOX"),
    ("open p2", "there's no box named p2"),
    ("add home joão 30", "a name is up to 32 of a-z, 0-9 and -"),
    ("add home {"a".repeat(33)} 30", "a name is up to 32 of a-z, 0-9 and -"),
    ("add home ana 100001", "a length is from 1 to 100000 whole meters"),
    ("add home ana 0", "a length is from 1 to 100000 whole meters"),
    ("add home f1 30", "there's already a part named f1"),
    ("add port pon2 3", "a port has to be in the office"),
    ("add port pon2 10.01", "a port's power is from -10 to 10 dBm, as in 3.25"),
    ("add splitter s1 1:3", "a splitter is 1:2, 1:4, 1:8, 1:16, 1:32 or 1:64"),
    ("add cable f2 p2 13x1 5", "a cable has up to 12 tubes of up to 12 fibers, as in 2x6"),
    ("add cable f2 p1 1x1 5", "a cable has to go to another box"),
    ("remove pon1", "pon1 isn't in p1"),
    ("remove pon2", "there's no part named pon2"),
    ("join f1/1/1 f1/verde/green", "an end can't be joined to itself"),
    ("join f1/1/1 f1/white/1", "there's no end f1/white/green in p1"),
    ("join f1/1/1 pon1", "there's no end pon1 in p1"),
    ("cut f1/1/teal", "an end is CABLE/TUBE/FIBER, SPLITTER/in, SPLITTER/N or a name"),
    ("cut f1/1/1/1", "an end is CABLE/TUBE/FIBER, SPLITTER/in, SPLITTER/N or a name"),
    ("cut f1/in", "there's no end f1/in in p1"),
    ("cut f1/1/1", "f1/green/green isn't joined to anything"),
    ("undo 0", "there's no such step"),
    ("undo 3", "there's no such step"),
    ("undo x", "that isn't a number"),
  ] {
    expect send(edit state, line) == "ERR {reason}"
  }
}

test "a line with a word too many is refused, and help has every command's form" {
  var state = State()
  help = send(edit state, "help")
  for (form, _) in protocol.usages {
    expect help.contains("\n  {form}  ") or help.starts_with("  {form}  ")
    if form.starts_with("confirm") { continue }
    answer = send(edit state, "{form} 1")
    expect answer.starts_with("ERR usage: ") and answer.contains(form)
  }
}

test "no line makes the parser panic" (line: List<u8>) {
  _ = protocol.parse(line) catch _ { return }
}
