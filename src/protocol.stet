// Parses a line into a request.
import ./colors
import ./ends { End, Output, Pin }
import ./naming { Named }
import ./parts { Db, Meters, Name, Position, Power, Ratio }
import ./refusal { Refusal }

pub type Request = query(Query) | command(Command) | quit

// These only read.
pub type Query =
  | help
  | boxes
  | show(part: Name?)
  | trace(home: Name)
  | suggest(home: Name)
  | draft
  | check
  | orders(before: Int?)
  | order(number: Int)

pub type Command =
  | open(box: Name)
  | add(name: Name, part: NewPart)
  | add_box(box: Name, cable: Name, distance: Meters, new_name: Name)
  | remove(name: Name)
  | length(name: Name, length: Meters)
  | join(first: EndName, second: EndName)
  | cut(end: EndName)
  | connect(home: Name)
  | undo(number: Int?)
  | confirm(named: Named)
  | abandon

// A part for whichever box is open.
pub type NewPart =
  | port(power: Power)
  | cable(to: Name, tubes: Position, fibers_per_tube: Position, length: Meters)
  | splitter(ratio: Ratio)
  | home(drop: Meters)

// An end in whichever box is open.
pub data EndName { part: Name, pin: Pin }

pub fn EndName.in_box(self, box: Name) -> End { End { part: @part, box, pin: @pin } }

// How each command is written, and what it does.
pub const usages: List<(Text, Text)> = [
  ("boxes", "list the boxes"),
  ("open BOX", "begin a draft in a box, or take your draft to another"),
  ("show [PART]", "list the open box's parts, or one part's ends"),
  ("trace HOME", "follow a home's fiber back to the office"),
  ("add port NAME DBM", "draft a laser, in the office"),
  ("add cable NAME BOX TUBESxFIBERS METERS", "draft a cable to another box, which may be new"),
  ("add splitter NAME 1:N", "draft a splitter"),
  ("add home NAME METERS", "draft a customer's drop cable"),
  ("add box BOX CABLE METERS NEW", "draft a box that far along a cable, whose far stretch is NEW"),
  ("remove NAME", "draft the removal of a part whose ends are all free"),
  ("length NAME METERS", "draft a correction of a cable's length, or of a home's drop"),
  ("join END END", "draft a join; an END is like f1/green/blue, s1/in, s1/3 or ana"),
  ("join CABLE CABLE", "draft a join for each tube and color that's free in both"),
  ("cut END", "draft a cut"),
  ("cut CABLE", "draft a cut for each of its fibers that isn't free in the open box"),
  ("suggest HOME", "find a spare path for a home"),
  ("connect HOME", "draft the cuts and joins of that path"),
  ("draft", "list your steps"),
  ("undo [STEP]", "take out a step, or the last one"),
  ("check", "list the customers whom your draft affects"),
  ("confirm [HOME[!] ...]", "record your draft, naming whom it harms, with ! if the harm lasts"),
  ("abandon", "throw your draft away"),
  ("orders [BEFORE]", "list the newest orders, or those before a number"),
  ("order NUMBER", "show an order's work list again"),
  ("help", "list the commands"),
  ("quit", "leave, and keep your draft for later"),
]

// Returns the token in a connection's first line. A token is the only word whose capitals matter.
pub fn parse_login(line: [u8]) -> Text? {
  text = line.utf8_lossy()
  [word, token] = text.words().list() else return none
  if word.equals_no_case_ascii("login") { token } else { none }
}

pub fn parse(line: [u8]) -> Request {
  text = line.utf8_lossy().lower_ascii()  // Phones like to begin a line with a capital.
  words = text.words().list()
  match words[..] {
    ["help"] => :query(:help)
    ["boxes"] => :query(:boxes)
    ["show"] => :query(:show(none))
    ["show", name] => :query(:show(parse_name(name)))
    ["trace", home] => :query(:trace(parse_name(home)))
    ["suggest", home] => :query(:suggest(parse_name(home)))
    ["draft"] => :query(:draft)
    ["check"] => :query(:check)
    ["orders"] => :query(:orders(none))
    ["orders", before] => :query(:orders(parse_number(before)))
    ["order", number] => :query(:order(parse_number(number)))
    ["open", box] => :command(:open(parse_name(box)))
    ["add", "port", name, power] => :command(:add(parse_name(name), :port(parse_power(power))))
    ["add", "cable", name, to, size, length] =>
      :command(:add(parse_name(name), parse_cable(to, size, length)))
    ["add", "splitter", name, ratio] =>
      :command(:add(parse_name(name), :splitter(parse_ratio(ratio))))
    ["add", "home", name, drop] => :command(:add(parse_name(name), :home(parse_meters(drop))))
    ["add", "box", box, cable, distance, new_name] => :command(
      :add_box(parse_name(box), parse_name(cable), parse_meters(distance), parse_name(new_name))
    )
    ["remove", name] => :command(:remove(parse_name(name)))
    ["length", name, length] => :command(:length(parse_name(name), parse_meters(length)))
    ["join", first, second] => :command(:join(parse_end(first), parse_end(second)))
    ["cut", end] => :command(:cut(parse_end(end)))
    ["connect", home] => :command(:connect(parse_name(home)))
    ["undo"] => :command(:undo(none))
    ["undo", number] => :command(:undo(parse_number(number)))
    ["confirm", ..] => :command(:confirm(parse_named(words[1..])))
    ["abandon"] => :command(:abandon)
    ["quit"] => :quit
    [word, ..] => fail misuse_of(word)
    else => fail Refusal.unknown_command
  }
}

fn misuse_of(word: Str) -> Refusal {
  forms = usages.map(((form, _)) => form).filter(form => form.words().first() == word)
  if forms.is_empty() { :unknown_command } else { :usage(forms.join(" | ")) }
}

fn parse_name(word: Str) -> Name {
  Name.of(word) else fail Refusal.malformed("a name is up to 32 of a-z, 0-9 and -")
}

fn parse_named(words: [Str]) -> Named {
  var named = Named {}
  for word in words {
    match word.strip_suffix("!") {
      some(name) => _ = named.marked.add(parse_name(name))
      none => _ = named.plain.add(parse_name(word))
    }
  }

  named
}

fn parse_number(word: Str) -> Int {
  word.parse_digits(10) else fail Refusal.malformed("that isn't a number")
}

fn parse_power(word: Str) -> Power {
  if Db.read(word) is some(level) and Power.of(level) is some(power) { return power }
  fail Refusal.malformed("a port's power is from -10 to 10 dBm, as in 3.25")
}

fn parse_meters(word: Str) -> Meters {
  if word.parse_digits(10) is some(number) and Meters.of(number) is some(meters) { return meters }
  fail Refusal.malformed("a length is from 1 to 100000 whole meters")
}

fn parse_ratio(word: Str) -> Ratio {
  Ratio.all.first_where(ratio => word == "1:{ratio.outputs}")
    else fail Refusal.malformed("a splitter is 1:2, 1:4, 1:8, 1:16, 1:32 or 1:64")
}

fn parse_cable(to: Str, size: Str, length: Str) -> NewPart {
  [some(tubes), some(fibers)] = size.split('x').map(position_from_digits)
    else fail Refusal.malformed("a cable has up to 12 tubes of up to 12 fibers, as in 2x6")
  :cable(parse_name(to), tubes, fibers, parse_meters(length))
}

fn position_from_digits(word: Str) -> Position? { Position.of(try word.parse_digits(10)) }

fn parse_end(word: Str) -> EndName {
  pieces = word.split('/').list()
  pin = pin_from(pieces[1..])
    else fail Refusal.malformed("an end is CABLE/TUBE/FIBER, SPLITTER/in, SPLITTER/N or a name")
  EndName { part: parse_name(pieces[0]), pin }
}

fn pin_from(pieces: [Str]) -> Pin? {
  match pieces {
    [] => :only
    ["in"] => :input
    [output] => :output(try Output.of(try output.parse_digits(10)))
    [tube, fiber] => :fiber(try position_from(tube), try position_from(fiber))
    else => none
  }
}

fn position_from(word: Str) -> Position? {
  colors.position_of(word) else position_from_digits(word)
}
