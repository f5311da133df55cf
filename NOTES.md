# Notes

## Open questions about the spec
- **How weak is too weak?** The spec gives no figures. A home needs -25 dBm, which leaves 2 dB to spare on a common GPON receiver, and the losses are the usual catalog values. Too much light isn't checked.
- **Does a short outage count as a disconnection?** Here it does. A customer whose fiber is cut and then joined again in the same draft loses service during the work, so they have to be named.
- **What about a home that had no service to lose?** If a draft adds it or changes its route, and leaves it dark or too weak, it has to be named as well.
- **Which color code?** Brazil's (ABNT), for tubes and fibers alike. Cables in the American order, or with only a pilot and a direction tube colored, would get the wrong names.
- **When does the record change?** At the confirmation, which is also when the work list is issued. There's no later step to say that the work was done.

## Rules that must always hold
1. A fiber end joins at most one other end, and that end joins it back.
2. Nobody loses service, even for a moment, or is left too weak, unless the technician named them when confirming.
3. Only a confirmation changes the recorded network. Abandoning a draft leaves it exactly as it was.
4. A home's strength is the power of its port, less every loss on the way.
5. A suggested path takes nobody's fiber, and gives the new customer enough light.
6. A confirmed draft is recorded whole and never lost, and its work list says just what was recorded.
