# Splice console

This is a console for the technicians of a small fiber provider, which they reach over TCP. A technician opens a box on a pole, and drafts the cuts and joins of a job. The server traces each affected home back to the office, and says who would lose service or be left with too little light or too much. It also finds a spare path for a new customer. Confirming the draft records it, and issues a work list by tube and fiber color.

It's proved that a fiber end joins at most one other, that a confirmation cuts off no customer whom it doesn't name, and that an abandoned draft changes nothing. Reading commands, wording replies, finding the best path and surviving a crash are only tested. [What's proved](#whats-proved) and the two sections after it say just where each stops.

## Connecting a customer

Build the server, and start it with a name and a secret token for each technician:

    stet build
    TECHNICIANS=rui:a-long-random-token,eva:another-long-random-token tmp/main --listen 127.0.0.1:7000 --data data

Connect with any line client, such as `nc 127.0.0.1 7000`. Nothing is encrypted, so reach it from the street through a VPN or SSH. A command is one line. Its reply is any number of indented lines, and then one that begins with `OK` or `ERR`.

These lines sign Rui in, and record a small network. A laser in the office lights a cable to the box p1, where a splitter feeds Ana's home. A second cable goes on to p2.

    login a-long-random-token
    open office
    add port pon1 3
    add cable f1 p1 2x6 1800
    join pon1 f1/green/green
    open p1
    add splitter s1 1:16
    join f1/green/green s1/in
    add home ana 45
    join s1/1 ana
    add cable f2 p2 1x6 300
    confirm

Bia lives near p2, and wants service. Open that box, add her drop cable, and let `connect` find her a path. You type what follows each `>`.

    > open p2
    OK p2 is open
    > add home bia 60
    OK step 1: install home bia (60 m drop)
    > connect bia
      in p1:
        2. join s1 output 2 to f2 green tube, green fiber
      in p2:
        3. join f2 green tube, green fiber to bia
    OK drafted 2 joins; bia gets -12.37 dBm

So far that's only a draft. It's saved, and you see the network as it would leave it, but everyone else sees the recorded one. `confirm` records it and gives the work list, and `trace` shows where Bia's light is lost on its way:

    > confirm
      in p2:
        1. install home bia (60 m drop)
      in p1:
        2. join s1 output 2 to f2 green tube, green fiber
      in p2:
        3. join f2 green tube, green fiber to bia
      customers:
        bia is connected (-12.37 dBm)
    OK order 2, by rui at 2027-01-08T18:29:18.066Z, in p2, p1
    > trace bia
      p2      bia             60 m drop            -0.53 dB
      p2                      join                 -0.10 dB
      p2      f2/green/green  300 m from p1        -0.11 dB
      p1                      join                 -0.10 dB
      p1      s1/2            splitter            -13.70 dB
      p1                      join                 -0.10 dB
      p1      f1/green/green  1800 m from office   -0.63 dB
      office                  join                 -0.10 dB
      office  pon1            port                 3.00 dBm
    OK bia: -12.37 dBm

Each example below starts from this network, with Ana and Bia recorded. You can type them all in order.

## Work that harms a customer

`check` lists the customers whom your draft affects, and ends with the command that would be accepted. Here a second splitter turns out to be a bad idea:

    > open p1
    OK p1 is open
    > cut s1/in
      warning: this cuts off ana bia
    OK step 1: cut s1 input from f1 green tube, green fiber
    > add splitter s0 1:32
    OK step 2: install splitter s0 (1:32)
    > join f1/green/green s0/in
    OK step 3: join f1 green tube, green fiber to s0 input
    > join s0/1 s1/in
    OK step 4: join s0 output 1 to s1 input
    > check
      ana is left too weak (-29.35 dBm, was -12.15 dBm)
      bia is left too weak (-29.57 dBm, was -12.37 dBm)
    OK to go ahead: confirm ana! bia!
    > confirm ana! bia
      bia is left too weak (-29.57 dBm, was -12.37 dBm)
    ERR you have to name: bia!
    > abandon
    OK draft abandoned

A confirmation has to name everyone whom it harms. A plain name agrees to that customer being down during the work, so long as they end with a usable level. One who's left dark, too weak or too strong needs a `!` after the name, which covers a short outage too. A refusal lists the customers whose name or mark is missing, in order of name.

## A box in the middle of a cable

A street grows by opening a cable at a pole, and cutting only the fibers that are needed (a "sangria"):

    > open p1
    OK p1 is open
    > add box p3 f2 120 f3
    OK step 1: install box p3 on f2, 120 m from p1; relabel the stretch to p2 as f3
    > open p3
    OK p3 is open
    > add home caio 60
    OK step 2: install home caio (60 m drop)
    > connect caio
      in p1:
        3. join s1 output 3 to f2 green tube, yellow fiber
      in p3:
        4. cut f2 green tube, yellow fiber from f3 green tube, yellow fiber
        5. join f2 green tube, yellow fiber to caio
    OK drafted 1 cut and 2 joins; caio gets -12.31 dBm
    > abandon
    OK draft abandoned

The distance is from the open box, and is at least 1 m and less than the cable's length. The box and the last name have to be new. The cable becomes two stretches, with its size and direction. The near stretch keeps the name, and the far one keeps every join and uncut fiber at its far end. The near one loses what a cable of its length would, but no more than the whole did, and the far one loses the rest. So a box affects no home.

Every fiber passes through the new box uncut, and may do so through any number of boxes in a row. That loses nothing, and counts toward neither a spare path's joins nor a route's 350. An uncut end isn't free: it can't be joined, and its cable can't be removed. `cut` on either side frees both ends, and joining them again makes an ordinary join.

To mend a torn cable, put a box on it, and there `cut f2` and `join f2 f3`. Each drafts ordinary steps, by tube and then fiber. If there's nothing to do, or the draft has too little room, it drafts none.

## Correcting a length

Lengths are first taken from the map, and measured later. `length` corrects a cable or a home's drop in the open box:

    > open p1
    OK p1 is open
    > length f1 2100
    OK step 1: correct the length of f1 from 1800 m to 2100 m
    > check
      ana has a new level (-12.26 dBm, was -12.15 dBm)
      bia has a new level (-12.48 dBm, was -12.37 dBm)
    OK to go ahead: confirm
    > abandon
    OK draft abandoned

The new length has to differ from the one that the part has. The part keeps its joins and uncut fibers, and then loses what a new one of that length would, even if it's a stretch that a box made. Other stretches stay as they are, and old orders keep their words.

It's only paperwork, so nobody goes down, and a bare `confirm` is enough. The exception is a customer whose new level is too weak or too strong, who needs a marked name as for any lasting harm. One whom the same draft also connects or cuts has just the usual line, with the final level.

## When a colleague confirms first

A draft reserves nothing, so a colleague's order can overtake it. Here Rui drafts a cable to a new box p9, and Eva then records her own p9. She has signed in on another connection, and types what follows each `eva>`.

    > open p1
    OK p1 is open
    > add cable a p9 1x2 100
    OK step 1: install cable a (1x2, 100 m, p1 to p9)
    eva> open office
    OK office is open
    eva> add cable b p9 1x2 9000
    OK step 1: install cable b (1x2, 9000 m, office to p9)
    eva> confirm
      in office:
        1. install cable b (1x2, 9000 m, office to p9)
    OK order 3, by eva at 2027-01-08T18:41:52.310Z, in office
    > check
    ERR step 1 no longer fits: there's already a box named p9; undo it or abandon the draft
    > abandon
    OK draft abandoned

A step no longer fits if it can't be done any more. For example, its end may have been joined, or the part that it removes, corrects or puts a box on may have changed. A step that could still be done is refused if it would no longer mean what was drafted, for one of three reasons:

- `there's already a box named p9` means that it adds a part in a box, or a cable to one, that wasn't recorded when it was drafted, and a box of that name is recorded now. To work in the colleague's box, undo the step and draft it again.
- `f2/green/yellow is now in use` means that it's a cut that `connect` drafted, and in its turn the fiber leads on to another home or a splitter's input, lit or dark. Cuts that were drafted by `cut` aren't held to this.
- `g has been replaced by another part` means that it's a join or a cut, and another order has removed a part that it names, even if an identical one took the name. A corrected length isn't a replacement, and nor is a new box on the cable.

All of that holds across restarts, except for steps that were saved by a build from before these three checks.

`check` and `confirm` also refuse a draft that leaves a new box which no chain of cables links to the office or a recorded box, as undoing a cable can:

    > open p1
    OK p1 is open
    > add cable k p7 1x2 100
    OK step 1: install cable k (1x2, 100 m, p1 to p7)
    > open p7
    OK p7 is open
    > add splitter s7 1:8
    OK step 2: install splitter s7 (1:8)
    > undo 1
    OK took out: install cable k (1x2, 100 m, p1 to p7)
    > check
    ERR no cable links p7 to the recorded network
    > abandon
    OK draft abandoned

That names the first such box by name, and comes after a step that no longer fits and before missing names. Other commands still work, so you could add the cable instead of abandoning the draft. A recorded box may be left with no cable.

## Commands

    boxes                                   list the boxes
    open BOX                                begin a draft in a box, or take your draft to another
    show [PART]                             list the open box's parts, or one part's ends
    trace HOME                              follow a home's fiber back to the office
    add port NAME DBM                       draft a laser, in the office
    add cable NAME BOX TUBESxFIBERS METERS  draft a cable to another box, which may be new
    add splitter NAME 1:N                   draft a splitter
    add home NAME METERS                    draft a customer's drop cable
    add box BOX CABLE METERS NEW            draft a box that far along a cable, whose far stretch is NEW
    remove NAME                             draft the removal of a part whose ends are all free
    length NAME METERS                      draft a correction of a cable's length, or of a home's drop
    join END END                            draft a join; an END is like f1/green/blue, s1/in, s1/3 or ana
    join CABLE CABLE                        draft a join for each tube and color that's free in both
    cut END                                 draft a cut
    cut CABLE                               draft a cut for each of its fibers that isn't free in the open box
    suggest HOME                            find a spare path for a home
    connect HOME                            draft the cuts and joins of that path
    draft                                   list your steps
    undo [STEP]                             take out a step, or the last one
    check                                   list the customers whom your draft affects
    confirm [HOME[!] ...]                   record your draft, naming whom it harms, with ! if the harm lasts
    abandon                                 throw your draft away
    orders [BEFORE]                         list the newest orders, or those before a number
    order NUMBER                            show an order's work list again
    help                                    list the commands
    quit                                    leave, and keep your draft for later

Tubes and fibers follow Brazil's color code: green, yellow, white, blue, red, violet, brown, pink, black, gray, orange and aqua. You can also give them in Portuguese or by number, so `f1/green/blue`, `f1/verde/azul` and `f1/1/4` are the same end.

## Light and spare paths

A home needs from -25 to -8 dBm. Below that it's too weak, and above that it's too strong, and overloads its receiver.

A join loses 0.1 dB, fiber 0.35 dB a kilometer, and the home's connector 0.5 dB. Splitters from 1:2 to 1:64 lose 3.7, 7.3, 10.5, 13.7, 17.1 and 20.5 dB. These figures are at the top of src/light.stet.

`show PART` marks an end as `lit` if it gives out light, with its level. One that gives out none is marked too if it's joined or uncut to an end that does, with that end's level.

A spare path uses fibers that are free at both ends, and may begin on one that runs from a lit splitter's output to a free end. Each is followed through its joins and uncut boxes. The path may get on or off by cutting such a fiber where it's uncut, and cuts nothing else. It never begins at an end that `show` gives as above -8.00 dBm, however much the rest of it would lose. Of the paths that bring a usable level, it has the fewest joins, then the most light, and then the fewest cuts.

## Limits

**An ordinary network is quick.** In a town of 16,000 homes, most commands are answered at once. Checking a draft that cuts off every home takes about 0.2 s, and a spare search that has to look at every fiber takes about a second.

**Sizes are limited.**
- The network has room for 20,000 parts, each stretch of a cable counting as one, and a draft has room for 1,000 steps.
- A cable has up to 12 tubes of 12 fibers. A cable, a stretch or a drop is from 1 to 100,000 m long, and a port gives from -10 to 10 dBm.
- A route of more than 350 joins counts as dark.
- A name is up to 32 of a-z, 0-9 and -.
- A token can't have a space or be over 506 bytes. The server starts with such a token, but nobody can sign in with it.
- A Linux terminal cuts a typed line off at 4,095 bytes, so pipe in a `confirm` that names hundreds of customers.

**Some things go unnoticed.**
- Too much light isn't reported during the work, or going backward into a splitter. Only the level that a home is left with is judged.
- A recorded box is known only by its name. If a colleague empties p5 and records a new p5 elsewhere, a part that you drafted for the old one goes in the new one.
- After a crash, a journal that has been cut short opens without its later orders, and only the log says so. After a clean stop, the server refuses the same damage.

**A contrived network can be slow,** and other writes wait for a write such as `connect`.
- A spare search can take minutes, if 19,500 boxes are on one cable and a hundred ways lead to it.
- In the other worst cases that we know (slow/worst_cases.py), a command takes 5 to 20 s and up to 800 MB. Tracing a route through millions of uncut fibers takes over 2 GB.
- Each cut that `connect` has drafted adds about 10 ms to that technician's commands for every 19,000 boxes that its fiber passes through.

## What's proved
The proofs take the libraries' word for how the store's tables work, and for checking a token.

They cover how the answers are worked out, and not how they're asked for or shown. Reading a line, running it in the store under the technician's name, and turning a command into the steps of a draft are only tested. So are putting a level, a warning or a list of customers into a reply, as `trace`, `show`, `cut` and `check` do, and sending it.

**The network**
- In every network that the server saves, a fiber end is joined or uncut to at most one other end, which is in the same box and leads back to it in the same way.
- A step that can be done does just what it says, and any other is refused and changes nothing. Three things about that are only tested: which ends a part has, how a box shares a cable's length and loss between its stretches, and that a corrected part gets the new length and the loss that goes with it.
- Putting a box on a cable leaves every home with exactly the level that it had, or as dark as it was. That `check` then lists nobody is only tested.
- A correction changes no join or uncut fiber. Every home that had light still has it, and a dark one stays dark. A home's level changes only if its light passes through that part. That `check` then calls nobody down is only tested.
- No command but `confirm` changes the recorded network, so abandoning a draft leaves it exactly as it was. Only an accepted confirmation gets an order, no change to the network is saved without one, and no order is ever changed or removed.

**An accepted confirmation.** This is proved of `commands.run`, which the server calls and which is the only way to confirm. That a fair confirmation is accepted is only tested.
- The network becomes just what the steps of the caller's draft make of it, and the draft is gone.
- Each customer who had light and wasn't named has light after every step of the work, even if a step renames their cable. It's at exactly the same level, unless a part that it passes through has been corrected.
- If the draft adds or removes a home, cuts or joins its route, or changes its level, that home is left with a usable level, from -25 to -8 dBm. The exceptions are a home whose name was marked with `!`, and a dark one that's removed. This is judged on the network as it is at the confirmation, whatever others confirmed before it.
- Each cut of a spare path is, in its turn, on the route of no other home and no splitter's input, lit or dark. That a draft remembers which cuts came from `connect` is only tested.
- A chain of cables links every new box to the office or a recorded box. That `check` refuses the same drafts is only tested.
- The saved work list has a numbered line for each of those steps, in order and under a heading for its box. The reply has the same lines. Choosing the box, the words and colors of each line, and the note on customers at the end are only tested.

**Light**
- A home's level is its port's power less each hop's loss and the drop cable's, for routes of up to 350 joins, with nothing lost in an uncut box. What each kind of part does to the light, and the losses above, are only tested. Every promise here about light relies on those too.
- A cut's warning finds just the homes that had light and lose it.
- `check` finds everyone who'd be harmed or whose level would change, with their real levels before and after. That it finds nobody else, and marks the right names with `!`, is only tested.
- A suggested path has only joins, and cuts of uncut fibers. It never cuts a join, and the level that it promises is the one that the home would get.

**Technicians**
- No line is run before its connection has signed in, and it's handed on with the name that the token gave. The calls that read and change the saved data are made only to run a line.
- No command changes another technician's draft, and no reply or refusal of a command depends on one (src/privacy.stet). That doesn't cover how long a reply takes, or a full disk.

## What's checked as it runs
- Each suggested path is tried and traced before it's offered, so it joins only ends that are free by then, brings from -25 to -8 dBm, and touches no fiber that leads on to another home, a splitter's input or a port, lit or dark.
- Besides being proved, the two rules about orders are checked before each change is saved.

## What's only tested
Three technicians do random work on both the console and a plain model (src/model.tests). They add, remove and replace parts, put boxes on cables, correct lengths, join and cut ends and whole cables, connect, undo any step and overtake each other. The console has to agree with the model in these ways:
- It accepts the same steps and confirmations, and asks for exactly the same names and marks.
- It never merges two new boxes, or joins or cuts a part that replaced the one that was meant, and it gives the same reason for each step that no longer fits.
- Its traces have the same levels, and their rows add up.
- Its warnings, checks, refused confirmations and work lists are the same word for word, and so is the whole recorded network after each confirmation.
- It shows the same ends as lit, and those include every end on a customer's lit route.
- It finds the best spare path whenever there is one. That path begins at -8 dBm or less, cuts just what its joins need, and changes no other home's or splitter's route, even a dark one. This is also tried in mazes of cables with boxes on them.

Other tests cover the rest:
- A work list reads back as just the steps that it was made from, for generated steps and every tube and fiber color. That leaves out what it doesn't give: a stretch's loss, the size of a cable that gets a box, and all of a corrected part but its name, box and length.
- On a simulated disk and network, technicians confirm at the same time, and a refused confirmation leaves nothing behind. Through crashes and power failures, a draft is recorded whole or not at all, a confirmed one is kept, and an overtaken one is still refused.
- The sign-in and every command are accepted with random capitals and blanks.
- Examples check signing in, reading commands, the color code, each splitter's loss, the limits of -25 and -8 dBm, upgrading an older draft, and the wording of other replies.
- The built server runs this page's examples (test/readme.py), and the largest network and the longest draft (test/city.py). It's timed where a long route ends in a crowded box (test/crowds.py), and where fibers pass uncut through thousands of boxes (test/uncut.py). slow/worst_cases.py, which is run by hand, does those two at full size and checks memory too.

## Working on it
Run `stet prove --thorough` and `stet test --thorough --scripts` before a change lands. NOTES.md has the rules that must always hold, and the fine points that this page leaves out.

A line comes in by src/talk.stet, and is run by commands.stet or queries.stet. Both `check` and `confirm` go through `Draft.carry_out` in drafts.stet, and impacts.stet works out who's affected. The claims about customers are written in the terms of harm.stet, and the plain model is in src/model/. Keep both of those apart from the code that they check, however alike they look. A module's tests are in the .tests file of its name.
