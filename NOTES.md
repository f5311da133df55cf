# Notes

## Open questions about the spec
- **How weak is too weak?** The spec gives no figures. A home needs -25 dBm, which leaves 2 dB to spare on a common GPON receiver, and the losses are the usual catalog values.
- **Does a short outage count as a disconnection?** Here it does. A customer whose fiber is cut and then joined again in the same draft loses service during the work, so they have to be named.
- **What about a home that had no service to lose?** If a draft adds it or changes its route, and leaves it dark or too weak, it has to be named as well.
- **Which color code?** Brazil's (ABNT), for tubes and fibers alike. Cables in the American order, or with only a pilot and a direction tube colored, would get the wrong names.
- **When does the record change?** At the confirmation, which is also when the work list is issued. There's no later step to say that the work was done.
- **Should a draft notice that a part was replaced?** Only a removal does. If someone replaces a cable with another of the same name, even to another box, a join that was drafted earlier is made on the new one. Harmed customers still have to be named. The alternative is to refuse the step.
- **May a part be added in a box that's gone?** Here it may, while the draft still has the box open. That lets a box's only cable be replaced from inside it, but can also record a box that no cable reaches. The alternative is to allow only a cable there.
- **Under which box does a work list put a cable's removal?** The one that it was installed from, even if it was drafted at the other end. The alternative is the box that was open.

## Rules that must always hold
1. A fiber end joins at most one other end, and that end joins it back.
2. No confirmation leaves a customer whom it affects dark, too weak or too strong unless their name was marked with `!`, whatever anyone else confirmed in the meantime. Nobody is down even for a moment without being named.
3. Only a confirmation changes the recorded network. Abandoning a draft leaves it exactly as it was.
4. A home's strength is the power of its port, less every loss on the way.
5. A suggested path takes nobody's fiber, and gives its home between -25 and -8 dBm.
6. A confirmed draft is recorded whole and never lost, and its work list says just what was recorded.

## Other rules
- Every technician may do everything. A wrong first line or token closes the connection, and so do 30 minutes of silence after signing in.
- A technician has one draft, which may cover several boxes. It's saved, and is shared by all of their connections. They see the network as it would leave it, and everyone else sees the recorded one.
- A draft reserves nothing, and the first to be confirmed wins. If a step no longer fits, its draft can only be listed, undone or abandoned until that step is gone.
- `confirm` works out the harm afresh, whether or not `check` was run, so it can ask for more names or marks than `check` did. Extra names are ignored, marked or not, and a name that's given both ways counts as marked. A `!` anywhere but once at the end of a name is refused.
- Removing a home that's already dark needs no name.
- A customer who's too weak or too strong already needs no name while a draft leaves them alone. If their fiber is cut they have to be named, and marked unless they end with a usable level.
- A cut's warning lists only the homes that lose light by that cut, and none that were dark already.
- A work list keeps the order in which its steps were drafted, and is never changed or removed.
- There's one office. Any other box exists for as long as it has a part in it, and a cable makes the box at its far end.
- Parts of all kinds share one set of names, which are up to 32 of a-z, 0-9 and -.
- Capitals are read as small letters, except in a token.
- A cable runs between two boxes, so a fiber that passes through a box counts as a join there.
- Light goes through a splitter only from its input to its outputs. A route of more than 350 joins counts as dark.
- Each cable's loss is rounded up to 0.01 dB.
- A spare path starts at a lit splitter's output, never straight from a port, and adds no splitter. Of those that begin at -8 dBm or less and bring a usable level, it has the fewest joins, and then the most light.
