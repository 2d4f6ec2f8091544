# Timber Frame Dismantling Guide

A TCP console that works out which pegs and timbers must come out to reach a decayed temple beam,
and where temporary props are needed. It records where each piece is stored, and guides it back the
way round that it came out.

    stet build
    tmp/main --listen 127.0.0.1:7070 --data data

Connect with any line-based TCP client, such as `nc` or `telnet`. There's no sign-in, so listen only
where you trust everyone who can connect.

## A repair
A tie beam runs through two posts. It's pegged to one, a cap covers its end, and a strut stands on
it. The lines after `>` are what the carpenter types, and a reply is shown where it's of interest.

First survey the frame, and name the damaged piece.
```text
> NEW gate
> TIMBER west-post head up mark south on ground
> TIMBER east-post head up mark south on ground
> TIMBER tie head east mark up on west-post east-post
> TIMBER strut head up mark south on tie
> TIMBER end-cap head up mark east on east-post
> PEG pin head south mark up through west-post tie
> JOINT west-post ground up
> JOINT east-post ground up
> JOINT tie west-post east
> JOINT tie east-post east west
> JOINT tie strut except up
> JOINT tie end-cap except east
> JOINT end-cap east-post up
> DAMAGED tie
> PLAN
OK remove 2 timbers and 1 peg, and set 1 prop
  WORK
  REMOVE end-cap up
  REMOVE pin south
  PROP strut for tie
  REMOVE tie east
```
Try other moves in a rehearsal, which works on a copy that only you see.
```text
> REHEARSE
> REMOVE pin south
OK (rehearsal) pin is out, at the rehearsal yard
> REMOVE tie west
ERR blocked: tie can't move
  its joint with west-post only lets it go east
  strut rests on it; remove that, or PROP strut for tie
> END
```
Do the work, saying where each piece goes.
```text
> WORK
> REMOVE end-cap up to rack 1
> REMOVE pin south to peg tray
> PROP strut for tie
> REMOVE tie east to the loft
> REPLACE tie with tie-2027 at bench 2
```
Put it back.
```text
> GUIDE
OK return 3 pieces
  REASSEMBLE
  # fetch tie-2027 from bench 2
  RETURN tie west head east mark up
  UNPROP strut for tie
  # fetch pin from peg tray
  RETURN pin north head south mark up
  # fetch end-cap from rack 1
  RETURN end-cap down head up mark east
  FINISH
> REASSEMBLE
> RETURN end-cap down head up mark east
ERR blocked: end-cap can't move
  tie couldn't get back in after it
> RETURN tie west head west mark up
ERR turned: tie goes back head east mark up
> RETURN tie west head east mark up
OK tie-2027 is fitted as tie, with 2 still out
> UNPROP strut for tie
> RETURN pin north head south mark up
> FINISH
ERR unfinished: the frame isn't whole yet
  end-cap is still out
> RETURN end-cap down head up mark east
> FINISH
OK the repair is finished, and the frame is whole
```

## Jacking up the work above
To reach the left post of this porch, `PLAN` takes out the strut and the beam. `PLAN JACK` raises
them instead.
```text
> NEW porch
> TIMBER left head up mark south on ground
> TIMBER right head up mark south on ground
> TIMBER beam head east mark up on left right
> TIMBER strut head up mark south on beam
> PEG pin head south mark up through beam left
> JOINT left ground up
> JOINT right ground up
> JOINT beam left up
> JOINT beam right up
> JOINT strut beam up
> DAMAGED left
> PLAN JACK
OK remove 1 timber and 1 peg, set 0 props, and raise 2 pieces on 2 jacks
  WORK
  REMOVE pin south
  # jack beam for left
  # jack beam for right
  JACK beam
  REMOVE left up
> WORK
> REMOVE pin south to tray
> JACK beam
OK 2 pieces raised, on 2 jacks
> REMOVE left up to yard
> GUIDE
OK return 2 pieces
  REASSEMBLE
  # fetch left from yard
  RETURN left down head up mark south
  LOWER
  # fetch pin from tray
  RETURN pin north head south mark up
  FINISH
```
**The carpenter judges the height and the weight.** For moving any other piece, the program counts
raised pieces as gone. It doesn't know how high they have to go, or what the jacks have to bear.

- These rise with a piece, and so on from each: a timber that rests on it, even if it's propped; a
  peg through it, and whatever that peg goes through; and a piece whose `JOINT` doesn't let it go
  up. `JACK` is refused if the ground would have to rise.
- A raised timber has one jack for each support that isn't raised. `STATUS` lists them.
- A raised piece can't be removed, jacked, propped or unpropped, and a piece that was out at the
  first `JACK` can't go back, until after `LOWER`.
- A further `JACK`, and `LOWER`, wait until whatever came out since the first `JACK` is back.
- `PLAN` goes on from raised work, but never proposes a `JACK`. `PLAN JACK` proposes removals, then
  `JACK`s, then more removals, and never more timbers than `PLAN`. If it needs no jack, or work is
  raised already, it replies as `PLAN` does.

## Correcting a joint during a repair
`JOINT` and `UNJOINT` work in every mode, on pieces that are in place, out or raised. This tie was
surveyed as sliding either way, but a hidden dovetail keeps it from going east.
```text
> NEW bay
> TIMBER left head up mark south on ground
> TIMBER right head up mark south on ground
> TIMBER tie head east mark up on left right
> JOINT tie left east west
> JOINT tie right east west
> DAMAGED tie
> WORK
> PLAN
OK remove 1 timber and 0 pegs, and set 0 props
  REMOVE tie east
> JOINT tie left west
OK tie slides free of left going west
> PLAN
OK remove 1 timber and 0 pegs, and set 0 props
  REMOVE tie west
> REMOVE tie west to yard
> JOINT tie right east
ERR blocked: that leaves no way back; return these first, or clear their way
  tie couldn't get back in
> UNJOINT tie right
OK tie and right have no joint now
```
A correction moves nothing, and stays in the survey after `FINISH`. In a rehearsal it changes only
the copy. Besides the errors of survey mode, there are two that keep the repair safe:

- `ERR blocked`, if a piece that's out could no longer go back, or only through what it rests on or
  carries. Return that piece, or take out what would be in its way, and then correct the joint.
- `ERR raised`, if the joint wouldn't have let a raised piece go up. Record it after `LOWER`.

**A `JOINT` may be refused after its `UNJOINT` was accepted.** The two pieces then have no joint on
record, and advice goes by that until you record one. So rehearse both lines first.

## Commands
`HELP` says what each one does.

| For | Commands |
|-|-|
| Frames | `FRAMES`, `NEW frame`, `OPEN frame`, `DELETE frame` |
| Survey mode | `TIMBER name head DIR mark DIR on support...`, `PEG name head DIR mark DIR through piece...`, `AMEND TIMBER ...`, `AMEND PEG ...`, `ERASE piece` |
| Joints, in any mode | `JOINT piece other [except] DIR...`, `UNJOINT piece other` |
| Planning | `DAMAGED piece`, `PLAN`, `PLAN JACK`, `WHY piece`, `REHEARSE`, `END` |
| Work mode | `WORK`, `REMOVE piece DIR to place...`, `JACK piece` |
| Reassembly mode | `REASSEMBLE`, `GUIDE`, `RETURN piece DIR head DIR mark DIR`, `LOWER`, `FINISH` |
| Either of those two | `PROP timber for support`, `UNPROP timber for support`, `STORE piece at place...`, `REPLACE piece with label at place...`, `KEEP piece` |
| Any time | `STATUS`, `PIECES`, `SHOW piece`, `REPAIRS`, `HELP`, `QUIT` |

- A `DIR` is `up`, `down`, `north`, `south`, `east` or `west`. In `REMOVE` and `RETURN`, the first
  one is the way that the piece travels.
- `head` is where one chosen end of a piece points, and `mark` is where its marked side faces.
- `JOINT a b up` says that a slides free of b only going up, and so b of a only going down. Use one
  for anything that's in a piece's way.
- A timber and its support act as if they had `JOINT timber support except down`, so the timber
  can't go down nor the support up while the other is in place, even with a prop. That doesn't apply
  to what a peg goes through.
- A `JOINT` that lists its directions takes the place of that unwritten one, as
  `JOINT post ground down` does for a post over a pit. A first `JOINT` with `except` keeps it as
  well, and records what's left, or gets `ERR bad` if nothing is. `AMEND` never alters a recorded
  joint, and one that an older version saved stays as it was, so check those with `SHOW`.
- If an older version let a piece out by a way that's now closed, it goes back by an open one. It
  may use a closed one only if it has no other.
- A further `JOINT` between two things leaves just the directions that both allow, and they still
  count as one joint. It's refused if none would be left. To widen a joint, `UNJOINT` it first.
- **A plan can be far from the shortest.** None of its removals could be left out, but another way
  in may disturb far fewer timbers. Try one that you can see in a rehearsal.
- **`RETURN` fits whichever replacement is recorded when it's sent,** and that can't be undone. If
  someone may have sent a `REPLACE` or a `KEEP` since you got your guide, check `STATUS` first.
- `PLAN` begins with `WORK`, and `GUIDE` with `REASSEMBLE`, unless the frame is in that mode
  already.
- A peg locks the pieces that it goes through, and is drawn toward its head.
- `ground` can be a support or one side of a joint.
- A replacement's label can't be `ground`, another piece's name, or a label that's waiting or was
  ever fitted for another piece of the frame. A piece may use its own name and its own labels.
- **`DELETE` also forgets a frame's repairs,** and so where its old pieces are kept. Copy down
  `REPAIRS` first.

A reply is a line that begins with `OK` or `ERR code:`, any details indented below it, and an empty
line. The server sends one as a greeting. A refused command changes no frame. After `ERR unsure` or
no reply, check `STATUS` before you send a step again.

Outside a rehearsal, a refused `NEW`, `OPEN` or `REHEARSE` leaves the connection with no frame open,
even if it was malformed. So the rest of a pasted file can't land in the wrong frame, and its trial
steps can't be real. If a `NEW` or `OPEN` is refused during a rehearsal, the rehearsal goes on, but
its `END` leaves no frame open, and says so.

A byte order mark at the start of a line is ignored. One of those three words with any full-width
letters, such as `ＮＥＷ`, gets `ERR unknown` but counts as a malformed one. **Any other misspelling,
such as `NWE` or `REHERSE`, leaves the frame open,** and the lines after it are run there.

A last line with no newline isn't run, and gets `ERR cut` as the connection closes, unless it's
blank or a comment.

## How sure it is
A piece's way is *clear* unless it goes through what the piece rests on or carries, with no recorded
`JOINT` to allow that. An *older repair* is one that an older version left with no clear way back.

**Proved,** of the frame's rules in src/frame.stet, which real, rehearsed and planned steps all use:
- In work mode, a piece that's in place comes out exactly when all its remaining joints allow the
  direction, the way is clear, no peg locks it, and whatever rests on it is out or propped. A peg
  must also go toward its head. Here and for a return, raised pieces count as gone, and can't be
  moved themselves.
- A piece that's in place always has each of its supports, or a prop in that support's place. A
  raised one has each support raised with it, or a jack in its place.
- `JACK` raises just what has to rise with its piece, and nothing that stays below would have kept a
  raised piece from going up. It and `LOWER` are accepted exactly when the rules above allow them.
- In reassembly mode, a piece that's out goes back exactly when it lies as surveyed, its joints
  allow the direction, the way is clear, it would be supported, and all the other pieces could still
  follow it. A peg must also go in away from its head. A piece that was out at the first `JACK` has
  to wait for `LOWER`.
- When a replacement is fitted, that goes on record with where the old piece is.
- Only in an older repair may a piece go back by a way that isn't clear, and then only if it has no
  clear one. Every other repair always keeps a clear way back. It's only tested that none of those
  pieces could have been spared by another order.
- A frame that's apart or raised can always be made whole. No step takes away the last order in
  which its pieces could return, and while there's such an order, some piece can go back next or the
  raised work can be lowered. A piece may first need props, which aren't refused.
- Reassembly finishes exactly when nothing is out or raised and no prop stands. Only a return takes
  a piece off the list of those that are out.
- During a repair, nothing in the survey changes but joints, and correcting one moves nothing.
- A correction is refused if the raised work couldn't have gone up with it, or if it would take away
  the last clear way back. That other valid corrections are accepted is only tested, and so is which
  ones an older repair takes.
- A direction that a recorded `JOINT` has closed stays closed until `UNJOINT` or `ERASE`.
- No step gives a piece a label that's waiting or was fitted for another, except its own name.

**Proved,** of each command once it's been read (src/commands.stet and src/session.stet):
- An accepted command changes just what it names, and what rises or is lowered with that. A refused
  one changes no frame. So a recorded replacement stays until it's fitted or overwritten, or `KEEP`
  drops it. The record of a fitted one lasts as long as its frame.
- A real piece comes out only with a place, and the place that's recorded is the one that was given.
- A frame accepts the steps of a repair exactly when the rules allow them. Three things are only
  tested: that every step reaches its frame, which changes to the survey are accepted, and that a
  replacement with a free label is accepted up to the limit.
- A real command is run on the frame that the connection has open, and `NEW` and `DELETE` on the one
  that they name. Each gets `OK` only after the store has reported it saved.
- A `JOINT` with `except` never opens a direction, in any mode. As a pair's first joint, it records
  just the directions that it allows and that don't go through what a piece rests on or carries.
- `NEW` and `OPEN` leave open the frame that they name. After a refused one, or a refused `REHEARSE`
  outside a rehearsal, the connection's steps change no real frame until it opens one. That a
  malformed or full-width one counts as refused is only tested.
- A rehearsal lasts from an accepted `REHEARSE` until `END`, and nothing that's sent during it is
  saved. It starts as a copy of the frame as it stands, in work mode if that was in survey mode.

**Proved,** of saving (src/state.stet and src/pages.stet):
- A frame loads just as it was saved, with its lists in the same order. A step saves just its
  command's effect, and touches no other frame.
- Every saved frame loads and can be put back, whatever changes are made. For data from an older
  version, this assumes that it was so when that version stopped.

**Proved,** of advice (src/planner.stet):
- No return in a `GUIDE` shuts another piece out. In an older repair, the others may still need a
  way that isn't clear, and it's only tested that each of the guide's returns is accepted.
- Of the directions that the search finds open, a plan lifts a piece if it can, and lowers it only
  if there's no other.
- Both are about how a step is chosen. That the reply lists just the chosen steps, and that a plan's
  search finds every open direction, are only tested.

**Where the proofs stop.** They begin after a line is parsed, and end before its reply is worded.
They take the store's word for its rows and its disk. Most say nothing of a call that panics, which
ends that connection.

**Checked at run time:** each step of a plan or a guide is tried by the frame's rules before it's
shown. A frame is checked for its supports and its raised work whenever it's loaded, and the store
refuses to delete one that's under repair. In an older repair, the program picks the pieces that
may go back by a way that isn't clear, and checks that they're enough. If they weren't, it would let
any piece that has no clear way do so.

**Only tested:**
- Against a slow model, on small random frames: a plan is found whenever one exists, it has no
  needless removal, a guide is always found and finishes, it retraces the dismantling if the rules
  allow that, and `WHY` names just the ways that a piece can go. All that holds with work raised
  too, and with joints corrected along the way.
- Against that model, which tries every plan of its shape: `PLAN JACK` finds one whenever there is
  one, no removal, `JACK` or raised piece could be spared, it takes out no more timbers than `PLAN`,
  and it lists the jacks that will stand.
- Against that model, older repairs can be finished, and use a way that isn't clear only if they
  have to. A correction never adds to the pieces that have to. One such repair is opened from the
  older version's own files.
- That a plan tries to spare timbers, then pegs, then props. It doesn't always find the fewest.
- That a plan or a guide begins with the mode that it needs, and that a cut line gets `ERR cut`.
- Reading commands and wording replies. `STATUS` and `REPAIRS` are compared with a plain ledger,
  through random repairs, rehearsals, mistakes and restarts.
- That a byte order mark is ignored, that `ERR unknown` closes a connection only on its first line,
  and that an HTTP request runs none of its lines.
- Confirmed steps survive crashes and disk faults, and carpenters can work at the same time.
- The examples above, and repairs of 2,000 pieces with and without jacks, on the built server
  (test/ and slow/).

The advice is only as good as the survey. The program knows nothing of weights or clearances.

## The code
- **main**, **talk** and **session** start the server, handle a connection and route its requests.
- **protocol** parses a line, **commands** and **queries** carry it out, and **reply** words it.
- **survey** and **frame** hold the rules, using **lifting**, **direction**, **names** and
  **refusal**.
- **interlock** searches for what must come out, and **planner** turns that into steps.
- **jacking** searches for what to take out and what to raise, for `PLAN JACK`.
- **excuses** picks the pieces of an older repair that have to go back by a closed way, and
  finds those that a corrected joint would leave with no way back.
- **state** and **pages** store the frames.
- **blocking** defines, for the claims, when pieces can come apart. src/proofs/ has the lemmas.
