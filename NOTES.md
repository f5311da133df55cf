# Notes

## Rules that must always hold
1. A fiber end is joined or uncut to at most one other end, and that end leads back to it.
2. No confirmation leaves a customer whom it affects dark, too weak or too strong unless their name was marked with `!`, whatever anyone else confirmed in the meantime. Nobody is down even for a moment without being named, whatever their cable is now called.
3. Only a confirmation changes the recorded network. Abandoning a draft leaves it exactly as it was.
4. A home's strength is the power of its port, less every loss on the way.
5. A suggested path takes nobody's fiber: it cuts no join, and no fiber that leads on to another home or a splitter's input, lit or dark. It gives its home between -25 and -8 dBm. A path from `connect` still cuts nobody's fiber when it's confirmed, whatever others recorded in the meantime.
6. A confirmed draft is recorded whole and never lost, and its work list says just what was recorded.
7. Putting a box on a cable takes nobody down, and changes nobody's level, even by 0.01 dB.
8. Correcting a length takes nobody down, and changes no join or uncut fiber. It changes the level only of homes whose light passes through that part.
9. A confirmation never merges two new boxes, or joins or cuts a part that replaced the one that was meant.
10. Every new box is linked by cable to the recorded network.

## Other rules

### Sessions and names
- Every technician may do everything. A wrong first line or token closes the connection, and so do 30 minutes of silence after signing in.
- A technician has one draft, which may cover several boxes. All of their connections share it, and its open box.
- Parts of all kinds share one set of names. Capitals are read as small letters, except in a token.

### Boxes and cables
- There's one office. Any other box exists for as long as it has a part in it, and a cable makes the box at its far end.
- A part may be added in a box that's gone, while the draft still has that box open. That lets a box's only cable be replaced from inside it. If it's a colleague's order that emptied the box, it counts as new.
- A cable runs between two different boxes. A fiber that goes on through a box is joined there, unless the box was put on its cable and the fiber hasn't been cut since.
- An uncut fiber has no limit on its length, so correcting its stretches can make it longer than any one cable.
- `cut CABLE` drafts one cut for two of the cable's own fibers that are joined to each other.

### Light
- Light goes through a splitter only from its input to its outputs.
- The limit of -25 dBm leaves 2 dB to spare on a common GPON receiver, and the losses are the usual catalog values.
- Each cable's loss is rounded up to 0.01 dB. So a stretch, which has a share of the whole cable's loss, may lose less than a new cable of its length until it's corrected to another length.
- A cut's warning lists only the homes that lose light by that cut, and none that were dark already.

### Spare paths
- A path starts at a lit splitter's output, never straight from a port, and adds no splitter. One that begins elsewhere may not get on a fiber that's lit by a splitter's output. Once someone has cut that by hand, the part beyond the cut is a spare fiber like any other.
- If a join needs both of its ends cut, the one nearer the splitter is cut first.

### Confirming
- **Who has to be named.** A draft affects a home that it adds or removes, whose route it cuts or joins, or that its corrections, taken together, leave with a different level. No other home needs a name, however bad its level is. An affected home needs:
  - a marked name if it's left dark, too weak or too strong, even if it was so already or the draft helps it, unless it's a dark one that's removed
  - otherwise a plain name if it had light and its fiber is cut, though the draft joins it again, and however much its level changes within the usable range
- `confirm` works that out afresh, so it can ask for more names or marks than `check` did. Extra names are ignored, marked or not, and a name that's given both ways counts as marked. A `!` anywhere but once at the end of a name is refused.
- `check` and `confirm` both refuse a draft with no steps.
- The record changes at the confirmation, which is also when the work list is issued. There's no later step to say that the work was done.
- A work list keeps the order in which its steps were drafted. It puts a cable's removal or correction under the box that it was installed from, even if it was drafted at the other end, and a new box under that box's own name.

### Steps that no longer fit
- **A step is judged in its turn,** after the draft's earlier steps, so an undo can make it stale as a colleague's order can. Until it's gone, its draft can only be listed, undone or abandoned. Of the reasons that README.md gives, the first of these is the one that's shown:
  1. It can't be done. A removal, a new box and a correction need their part to be just as it was, which an identical replacement is. A new box renames the ends at its cable's far end, so a step on one of those can't be done, while one at the near end can.
  2. Its new box's name has been taken, or it's a path's cut on a fiber that's in use. The fiber is followed both ways, and isn't in use for leading to a port or a splitter's output, or for having been cut there and joined again.
  3. It's a join or a cut on a part that was recorded after it was drafted. That includes a colleague's part that has the name of one whose `add` was undone, and a stretch that the draft's own box makes of a replaced cable. Undoing one's own replacement of a part isn't a reason, and the later joins and cuts are then made on the old one.
