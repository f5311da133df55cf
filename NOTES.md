# Notes

## Open questions about the spec
- **Should a join or a cut be refused if the part that it names was its own draft's?** The ticket speaks only of a recorded part that an order removed, but rule 9 says more, so two other cases are refused as `g has been replaced by another part`. In one, the draft's own `add` of g was undone, and a colleague has recorded a g since the join was drafted. In the other, the join is to a stretch that the draft's own box makes of g, and a colleague has replaced g with one just like it.
- **Should a step notice that its recorded box has gone, and another has taken the name?** The ticket holds a step only to boxes that weren't recorded when it was drafted. So if p5 is emptied and a new p5 is recorded elsewhere, a part that was drafted for the old p5 goes in the new one.

## Rules that must always hold
1. A fiber end is joined or uncut to at most one other end, and that end leads back to it.
2. No confirmation leaves a customer whom it affects dark, too weak or too strong unless their name was marked with `!`, whatever anyone else confirmed in the meantime. Nobody is down even for a moment without being named, whatever their cable is now called.
3. Only a confirmation changes the recorded network. Abandoning a draft leaves it exactly as it was.
4. A home's strength is the power of its port, less every loss on the way.
5. A suggested path takes nobody's fiber: it cuts no join, and no fiber that leads on to another home or a splitter's input, lit or dark. It gives its home between -25 and -8 dBm. A path from `connect` still cuts nobody's fiber when it's confirmed, whatever others recorded in the meantime.
6. A confirmed draft is recorded whole and never lost, and its work list says just what was recorded.
7. Putting a box on a cable takes nobody down, and changes nobody's level, even by 0.01 dB.
8. Correcting a length takes nobody down, and changes no join or uncut fiber. It changes the level only of homes whose light passes through that part.
9. A confirmation never merges two new boxes, or joins or cuts a part that replaced the one that was meant.
10. Every new box is linked by cable to the recorded network.

## Other rules
- Every technician may do everything. A wrong first line or token closes the connection, and so do 30 minutes of silence after signing in.
- A technician has one draft, which may cover several boxes. It's saved, and is shared by all of their connections. They see the network as it would leave it, and everyone else sees the recorded one.
- A draft reserves nothing, and the first to be confirmed wins. If a step no longer fits, its draft can only be listed, undone or abandoned until that step is gone.
- A new box renames the ends at its cable's far end. So a step on one of those, in someone else's draft, no longer fits, while one at the near end still does.
- A removal, a new box and a correction no longer fit once their part differs, as it does after a colleague's correction. They still fit a replacement that's just like it.
- If a path's cut is on a part that's been replaced, and its fiber is in use too, the reason is that it's in use.
- A technician who undoes their own replacement of a part keeps their later joins and cuts, which are then made on the old one.
- The record changes at the confirmation, which is also when the work list is issued. There's no later step to say that the work was done.
- `check` and `confirm` both refuse a draft with no steps.
- `confirm` works out the harm afresh, whether or not `check` was run, so it can ask for more names or marks than `check` did. Extra names are ignored, marked or not, and a name that's given both ways counts as marked. A `!` anywhere but once at the end of a name is refused.
- A short outage counts as a harm. A customer whose fiber is cut and then joined again in the same draft loses service during the work, so they have to be named.
- A home that had no service to lose needs a marked name if a draft adds it or changes its route, and leaves it dark, too weak or too strong. Removing a home that's already dark needs no name.
- A customer who's too weak or too strong already needs no name while a draft leaves them alone. If their fiber is cut they have to be named, and marked unless they end with a usable level.
- A correction affects a customer only if the whole draft leaves them with a different level. So it never affects a dark home, and nor do corrections that cancel out. If the new level is too weak or too strong it needs a marked name, even if the old one was too.
- A cut's warning lists only the homes that lose light by that cut, and none that were dark already.
- `cut CABLE` drafts one cut for two of the cable's own fibers that are joined to each other.
- A work list keeps the order in which its steps were drafted, and is never changed or removed.
- A work list puts a cable's removal or correction under the box that it was installed from, even if it was drafted at the other end. It puts a new box under that box's own name.
- Tubes and fibers alike follow Brazil's color code (ABNT), and no other.
- There's one office. Any other box exists for as long as it has a part in it, and a cable makes the box at its far end.
- A part may be added in a box that's gone, while the draft still has that box open. That lets a box's only cable be replaced from inside it. If it's a colleague's order that emptied the box, it counts as new.
- Parts of all kinds share one set of names, which are up to 32 of a-z, 0-9 and -.
- Capitals are read as small letters, except in a token.
- A cable runs between two boxes. A fiber that goes on through a box is joined there, unless the box was put on its cable and the fiber hasn't been cut since. A fiber may pass uncut through any number of boxes.
- The limit of 100,000 m is for each stretch, so corrections can make an uncut fiber longer than that in all.
- The stretch that a new box makes counts toward the network's 20,000 parts.
- Light goes through a splitter only from its input to its outputs. A route of more than 350 joins counts as dark.
- A home needs at least -25 dBm, which leaves 2 dB to spare on a common GPON receiver. The losses are the usual catalog values.
- Each cable's loss is rounded up to 0.01 dB. The two stretches that a box makes share the loss of the whole, so one may lose less than a new cable of its length, until its length is corrected. It can't be corrected to the length that it has.
- A spare path starts at a lit splitter's output, never straight from a port, and adds no splitter. Of those that begin at -8 dBm or less and bring a usable level, it has the fewest joins, then the most light, and then the fewest cuts. If a join needs both of its ends cut, the one nearer the splitter is cut first.
- A drafted path's cut is judged in its turn, so undoing an earlier step can put its fiber in use too. The fiber is followed both ways, and isn't in use for leading to a port or a splitter's output, or for having been cut there and joined again.
- A path that begins elsewhere may not get on a fiber that's lit by a splitter's output. Once someone has cut that by hand, the part beyond the cut is a spare fiber like any other.
