# Reviews

## 2027-01-09, of e1fa0f6 (after `length`)
**No bug found.**

### What I tried, on the built server
- About 1,300 random sessions of two technicians, with kills and restarts, against a model written apart from the project's own. They had cables of 1 to 100,000 m, boxes, corrections, reused names, undos and stale drafts. Refusals, warnings, `check`, the names needed, traces and the best spare path all agreed, over some 75,000 confirmations.
- The edges: -25.00 and -25.01 dBm, 350 and 351 joins, and a draft of 1,000 boxes that each relabel 144 joins.
- Odd numbers, names, bytes and tokens; a line of 2 MB; a `confirm` whose connection ends before its newline; a repeated `confirm`; a stranger; and replies sent back as commands.
- Ten technicians confirming at once while the server was killed or stopped. Every order that had been answered was kept.
- A second server on the same data, data behind a link, and a folder replaced while in use, where the next write is refused. Each file missing, cut short or with a bit flipped.
- Networks, drafts and orders saved by the builds of 7b04f6a and 9cbc00e.

### For the owner to decide
I saw each of these. The first six follow from NOTES.md or README.md, and start from README.md's small network.
1. **A correction can need names, though its ticket says that a bare `confirm` is enough.** That's so even if it helps. With f1 recorded at 60000 m, `length f1 50000` lifts ana from -32.52 to -29.02 dBm, and `confirm` ends `ERR you have to name: ana! bia!`. It's the open question in NOTES.md.
2. **A drafted join can land on a cable that goes somewhere else.** Cable g runs from p1 to p5, and Rui drafts `join s1/5 g/1/1`. Eva replaces g with a cable of the same name to p6. Rui's `confirm` is accepted without a word, and sends the light to p6.
3. **A drafted path can take a fiber that a colleague has since put to use.** With a box p3 on f2, Rui drafts `connect caio` there, which cuts the yellow fiber. Eva records a new splitter on that fiber in p2, with no homes yet. Rui's `check` and `confirm` mention only caio, and her splitter is cut off.
4. **Two connections with one token share the open box, as well as the draft.** One opens p1, and the other then opens p2. The first one's `add home x 5` goes in p2, with a reply that names no box, and its `confirm` records the other's steps too.
5. **A plain name covers any lasting loss that stays within range.** Putting a 1:8 splitter before ana takes her from -12.15 to -22.75 dBm. The line gives both levels, but says only `is down during the work`, and `confirm ana` is enough.
6. **A stretch can lose less than its length calls for, and measuring it doesn't always mend that.** After 35 boxes a meter apart on a 1000 m cable, the near stretches have taken all of its 0.35 dB. The last, of 965 m, is refused `length m35 965`. The error is at most 0.01 dB a box.
7. **After a crash, a journal that has been cut short opens with its later orders gone.** With 32 orders, I killed the server and cut its journal in half. It started with 8, and only the log said that a broken line was dropped. The store takes that for an unfinished write. After a clean stop, the same damage is refused with exit code 4.
8. **A spare search can take minutes, where README.md gives about 10 s.** Take its 19,500 boxes on one cable of 144 fibers, and cut each fiber in a different box. Add 100 ways from a home to that cable's end, each with one more join and less loss than the last. `suggest` took 122 s, and `connect` 141 s, during which other writes waited. With 1,000 boxes it's 3.5 s, and with those and just one such way 0.2 s. Nobody would build that network, so I don't count it as a bug.

## 2027-01-09, a second review, of 92ccfe3 (the same code)
**No bug found.**

### What I tried, on the built server
- About 1,470 random sessions of five technicians at once, with names that look like a work list's own words (`in`, `to`, `customers`). After a kill, every answered order was there, and paging `orders` gave each just once.
- Rebuilding each of those networks on a second server, from its work lists' words alone. Some 179,000 orders came out the same, and in 954 sessions so did every final `show`, `trace` and `suggest`. The other replays stopped at a step in a box that was gone, which NOTES.md allows.
- Failed writes and syncs, a disk that stays full and then has room, 25 kills while the journal was being rewritten, a takeover by a second process while busy, and a memory limit of 64 MB. No answered order was lost. The build of 9cbc00e refuses data that has a correction, and leaves it readable.
- A town of 16,384 homes, recorded one order at a time, which restarts in 0.05 s. On it: 30 technicians checking at once, a client that stops reading, and 600 silent strangers.
- A street grid of 15,660 stretches with scattered cuts, where a spare search takes 4 s.
- Piped scripts that close their sending side, CRLF, telnet and HTTP openings, and odd TECHNICIANS values. A connection outlasts 29 minutes of silence and is closed at 30, and its draft is kept.

### For the owner to decide
I saw each of these. They start from README.md's small network, and are numbered on from the list above.

9. **Two technicians who choose the same name for a new box get one box.** In p1, Rui drafts `add cable a p9 1x2 100`. Eva records her own new p9, on 9,000 m of cable from the office. Rui's `check` and `confirm` say nothing, and both cables now end in one box. With `add box`, his step would no longer fit.
10. **Undoing a cable keeps the steps in the box that it made.** Draft `add cable k p7 1x2 100`, `open p7` and `add splitter s7 1:8`, and then `undo 1`. A bare `confirm` records a p7 that no cable reaches. NOTES.md allows that, but nothing warns of it.
11. **Too much light isn't reported during the work, or going the wrong way.** A draft that joins ana to a fiber straight from a 10 dBm port, and then puts her back, says only `is down during the work`. Joining a port's lit fiber to s1's output 5 gives no warning, and `check` lists nobody.
12. **A token that can never sign in is accepted at startup.** That's one with a space in it, or of over 506 bytes. README.md gives neither limit.
13. **A removal that's overtaken by a correction gives the wrong reason.** With an unused cable g of 100 m, Eva drafts `remove g`, and Rui confirms `length g 120`. Her step rightly no longer fits, but she's told `g has been replaced by another part`.
