# Timber Frame Dismantling Guide

This program helps temple carpenters take an interlocking timber frame apart to reach a decayed
piece, and put it together again. You record how the frame is built and name the damaged piece. It
then works out which pegs and timbers have to come out, and where props are needed. As you work, it
records where each piece is stored, and it guides each one back the way round that it came out.

It's a server that you type at over TCP, so several carpenters can share one frame.

## How a frame is described
- A **direction** is `up`, `down`, `north`, `south`, `east` or `west`.
- A **piece** is a timber or a peg. Its `head` is the direction in which one chosen end points, and
  its `mark` is the direction in which its marked side faces. It has to go back lying the same way.
- A **timber** rests on one or more supports, which are other pieces or the `ground`. A **prop**
  carries a timber while one of its supports is out.
- A **peg** locks the pieces that it goes through, and is drawn out toward its head.
- A **joint** says how two pieces can slide apart. `JOINT a b up` means that a slides free of b only
  going up, and so b of a only going down. `JOINT a b except up` means that a can go any way but up.
  Record a joint for anything that's in a piece's way, including the `ground`.
- A timber can't go down through its support, nor the support up through the timber, even with a
  prop. You needn't record that. A joint that lists its directions overrides it, as
  `JOINT post ground down` does for a post over a pit.

A frame begins in survey mode. A repair takes it through work mode and reassembly mode, and back.

## Running a repair
Build the server and start it. It keeps its frames in the folder `data`, and also logs a few notes
about that folder and about backups.
```console
$ stet build
$ tmp/main --listen 127.0.0.1:7070 --data data
listening on 127.0.0.1:7070
```
In another terminal, connect with `nc`, `telnet` or any other client that sends lines over TCP.
```console
$ nc 127.0.0.1 7070
OK timber frame dismantling guide; HELP lists the commands
```
Type what follows each `>` below. Every command gets a reply, and those that aren't shown begin with
`OK`.

In this gate, a tie beam runs through two posts. It's pegged to one, a cap covers its end, and a
strut stands on it. First survey the frame, name the damaged piece, and ask for a plan.
```text
> NEW gate
> TIMBER west-post head up mark south on ground
> TIMBER east-post head up mark south on ground
> TIMBER tie head east mark up on west-post east-post
> TIMBER strut head up mark south on tie
> TIMBER end-cap head up mark east on east-post
> PEG pin head south mark up through west-post tie
> JOINT west-post ground up
> JOINT east-post ground up
> JOINT tie west-post east
> JOINT tie east-post east west
> JOINT tie strut except up
> JOINT tie end-cap except east
> JOINT end-cap east-post up
> DAMAGED tie
> PLAN
OK remove 2 timbers and 1 peg, and set 1 prop
  WORK
  REMOVE end-cap up
  REMOVE pin south
  PROP strut for tie
  REMOVE tie east
```
You can try other moves in a rehearsal, which works on a copy that only you see.
```text
> REHEARSE
> REMOVE pin south
OK (rehearsal) pin is out, at the rehearsal yard
> REMOVE tie west
ERR blocked: tie can't move
  its joint with west-post only lets it go east
  strut rests on it; remove that, or PROP strut for tie
> END
```
Now do the work. Say which way each piece travels, and where you store it.
```text
> WORK
> REMOVE end-cap up to rack 1
> REMOVE pin south to peg tray
> PROP strut for tie
> REMOVE tie east to the loft
> REPLACE tie with tie-2027 at bench 2
```
Ask for a guide, and put the frame back together. A step that's out of turn is refused, and so is a
piece that's the wrong way round.
```text
> GUIDE
OK return 3 pieces
  REASSEMBLE
  # fetch tie-2027 from bench 2
  RETURN tie west head east mark up
  UNPROP strut for tie
  # fetch pin from peg tray
  RETURN pin north head south mark up
  # fetch end-cap from rack 1
  RETURN end-cap down head up mark east
  FINISH
> REASSEMBLE
> RETURN end-cap down head up mark east
ERR blocked: end-cap can't move
  tie couldn't get back in after it
> RETURN tie west head west mark up
ERR turned: tie goes back head east mark up
> RETURN tie west head east mark up
OK tie-2027 is fitted as tie, with 2 still out
> UNPROP strut for tie
> RETURN pin north head south mark up
> FINISH
ERR unfinished: the frame isn't whole yet
  end-cap is still out
> RETURN end-cap down head up mark east
> FINISH
OK the repair is finished, and the frame is whole
```

## Jacking up the work above
To reach the left post of this porch, `PLAN` takes out the strut and the beam. `PLAN JACK` raises
them instead. A raised piece is in no other piece's way.
```text
> NEW porch
> TIMBER left head up mark south on ground
> TIMBER right head up mark south on ground
> TIMBER beam head east mark up on left right
> TIMBER strut head up mark south on beam
> PEG pin head south mark up through beam left
> JOINT left ground up
> JOINT right ground up
> JOINT beam left up
> JOINT beam right up
> JOINT strut beam up
> DAMAGED left
> PLAN JACK
OK remove 1 timber and 1 peg, set 0 props, and raise 2 pieces on 2 jacks
  WORK
  REMOVE pin south
  # jack beam for left
  # jack beam for right
  JACK beam
  REMOVE left up
> WORK
> REMOVE pin south to tray
> JACK beam
OK 2 pieces raised, on 2 jacks
> REMOVE left up to yard
> GUIDE
OK return 2 pieces
  REASSEMBLE
  # fetch left from yard
  RETURN left down head up mark south
  LOWER
  # fetch pin from tray
  RETURN pin north head south mark up
  FINISH
```
- Some pieces rise with the one that you jack, and others with those in turn. They are any timber
  that rests on it, even with a prop; any peg through it, with whatever that peg goes through; and
  any piece whose joint doesn't let it go up. `JACK` is refused if the ground would have to rise.
- A raised timber has one jack for each support that isn't raised. `STATUS` lists them.
- Until `LOWER`, a raised piece can't be removed, jacked, propped or unpropped, and a piece that was
  out at the first `JACK` can't go back.
- `LOWER`, and any further `JACK`, have to wait until whatever came out since the first is back.

## Correcting a joint during a repair
`JOINT` and `UNJOINT` work in every mode, on pieces that are in place, out or raised. A further
`JOINT` between two pieces leaves just the directions that both allow, so to widen a joint you have
to `UNJOINT` it first. This tie was surveyed as sliding either way, but a hidden dovetail keeps it
from going east.
```text
> NEW bay
> TIMBER left head up mark south on ground
> TIMBER right head up mark south on ground
> TIMBER tie head east mark up on left right
> JOINT tie left east west
> JOINT tie right east west
> DAMAGED tie
> WORK
> PLAN
OK remove 1 timber and 0 pegs, and set 0 props
  REMOVE tie east
> JOINT tie left west
OK tie slides free of left going west
> PLAN
OK remove 1 timber and 0 pegs, and set 0 props
  REMOVE tie west
> REMOVE tie west to yard
> JOINT tie right east
ERR blocked: that leaves no way back; return these first, or clear their way
  tie couldn't get back in
> UNJOINT tie right
OK tie and right have no joint now
```
A correction moves nothing, and stays in the survey after the repair. It can be refused for two
reasons that keep the repair safe.

- It gets `ERR blocked` if a piece that's out could no longer go back, or only through what it rests
  on or carries. Return that piece, or take out what would be in its way, and try again.
- It gets `ERR raised` if it wouldn't have let a raised piece go up. Record it after `LOWER`.

## Commands
They're listed in the order that a repair uses them, and `HELP` says what each one does. `DIR` is a
direction. In `REMOVE` and `RETURN`, the first one is the way that the piece travels.

| To | Send |
|-|-|
| Choose a frame | `FRAMES`, `NEW frame`, `OPEN frame`, `DELETE frame` |
| Record pieces, in survey mode | `TIMBER name head DIR mark DIR on support...`, `PEG name head DIR mark DIR through piece...`, `AMEND TIMBER ...`, `AMEND PEG ...`, `ERASE piece` |
| Record joints, in any mode | `JOINT piece other [except] DIR...`, `UNJOINT piece other` |
| Plan | `DAMAGED piece`, `PLAN`, `PLAN JACK`, `WHY piece`, `REHEARSE`, `END` |
| Dismantle, in work mode | `WORK`, `REMOVE piece DIR to place...`, `JACK piece` |
| Prop, store and replace, during a repair | `PROP timber for support`, `UNPROP timber for support`, `STORE piece at place...`, `REPLACE piece with label at place...`, `KEEP piece` |
| Put back, in reassembly mode | `GUIDE`, `REASSEMBLE`, `RETURN piece DIR head DIR mark DIR`, `LOWER`, `FINISH` |
| Look around or leave, at any time | `STATUS`, `PIECES`, `SHOW piece`, `REPAIRS`, `HELP`, `QUIT` |

A reply is a line that begins with `OK` or `ERR code:`, any details indented below it, and an empty
line. A refused command changes no frame.

You can paste a whole survey or guide. If a `NEW`, an `OPEN` or a `REHEARSE` in it is refused, the
frame that you had open is closed, so that the lines after it can't land there. NOTES.md has the
details of that, the limits, and the other finer rules.

## Warnings
- **There's no sign-in,** so listen only where you trust everyone who can connect.
- **The advice is only as good as the survey.** The program knows nothing of weights or clearances.
  The carpenter judges how high raised work has to go, and what the jacks have to bear.
- **A plan can be far from the shortest.** None of its removals could be left out, but another way
  in may disturb far fewer timbers. Try one that you can see in a rehearsal.
- **A `JOINT` may be refused after its `UNJOINT` was accepted.** The two pieces then have no joint
  on record, and advice goes by that until you record one. So rehearse both lines first.
- **`AMEND` never alters a recorded joint,** so check a piece's joints with `SHOW` after you change
  what it rests on.
- **`RETURN` fits whichever replacement is recorded when it's sent,** and that can't be undone. If
  someone may have sent a `REPLACE` or a `KEEP` since you got your guide, check `STATUS` first.
- **`DELETE` also forgets a frame's repairs,** and so where its old pieces are kept. Copy down
  `REPAIRS` first.
- **A misspelling such as `NWE` or `REHERSE` leaves the frame open,** and the lines after it are run
  there.
- **After `ERR unsure` or no reply, a step may have been saved.** Check `STATUS` before you send it
  again.

## What's proved
The compiler proves these for every frame that this version made. A piece's way is *clear* unless it
goes through what the piece rests on or carries, with no recorded joint to allow that.

**Moving pieces.** Real, rehearsed and planned steps all follow these rules.
- In work mode, a piece that isn't out or raised comes out exactly when its remaining joints allow
  the direction, the way is clear, no peg locks it, and whatever rests on it is out, raised or
  propped. A peg must also go toward its head.
- A piece that isn't out always has each of its supports, or a prop or a jack in its place.
- `JACK` raises just what has to rise, and nothing that stays below would have held that down. It
  and `LOWER` are accepted exactly when the rules above allow them.
- In reassembly mode, a piece that's out goes back exactly when it needn't wait for `LOWER`, it lies
  as surveyed, its joints allow the direction, the way is clear, it would be supported, and the
  other pieces could still follow it. A peg must also go in away from its head.
- A frame can always be made whole: some piece can go back next, perhaps onto props, or the raised
  work can be lowered. Reassembly finishes exactly when nothing is out or raised and no prop stands.
- During a repair only joints can change in the survey, and correcting one moves nothing. That's
  refused if it would have held raised work down, or would take away the last clear way back.
- A direction that a recorded joint has closed stays closed until `UNJOINT` or `ERASE`, and a
  `JOINT` with `except` never opens one.
- Each return in a guide leaves the other pieces a way back. Of the directions that its search finds
  open, a plan lifts a piece if it can, and lowers it only if there's no other.

**Keeping records.**
- An accepted command changes just what it names, and what rises or is lowered with that. A refused
  one changes no frame.
- A real piece comes out only with a place, and the place that's recorded is the one that was given.
- A fitted replacement goes on record with where the old piece is, for as long as its frame lasts.
  No piece gets a label that's waiting or was fitted for another, except its own name.
- A real command is run on the frame that the connection has open, and gets `OK` only once the store
  has reported it saved. After a refused `NEW` or `OPEN`, or a refused `REHEARSE` outside a
  rehearsal, no step is real until a frame is opened.
- Nothing that's sent during a rehearsal is saved, and only `END` ends one.
- A frame loads just as it was saved, and saving one touches no other.

The proofs begin after a line is parsed, and end before its reply is worded. They take the store's
word for its disk. Most say nothing of a call that panics, which ends that connection.

Three things are checked as the program runs. Each step of a plan or a guide is tried by the frame's
rules before it's shown. A frame's supports and raised work are checked whenever it's loaded. The
store refuses to delete a frame that's under repair.

## What's only tested
- Plans, guides and `WHY` are compared with a slow model, on small random frames. A plan is found
  whenever there is one, and has no removal or `JACK` to spare. A guide always finishes, and
  retraces the dismantling if it can. `WHY` names just the ways that a piece can go.
- A plan tries to spare timbers, then pegs, then props, and `PLAN JACK` takes out no more timbers
  than `PLAN`. Its search finds every open direction, and the reply to a plan or a guide lists just
  the steps that were chosen.
- Every valid step reaches its frame, and valid changes to the survey, corrections and replacements
  are accepted.
- Lines are read and replies are worded as described. That includes cut lines, byte order marks,
  HTTP, when a connection closes, and that a malformed `NEW`, `OPEN` or `REHEARSE` counts as
  refused.
- `STATUS` and `REPAIRS` agree with a plain ledger, through random repairs, rehearsals and restarts.
- Confirmed steps survive crashes and disk faults, and carpenters can work at the same time.
- The examples above, and repairs of 2,000 pieces, run on the built server.

## If you have data from an older version
You can skip this section otherwise. Frames that an older version saved still open.

**Check their joints with `SHOW`.** One that was recorded with `except` stays as it was saved, and
may allow the way through a support or a load.

An older version also let a piece come out by a way that wasn't clear, so it may have left an *older
repair*, which has no clear way back. It's proved that such a repair can be finished, assuming that
it could when that version stopped, and that a piece goes back by a way that isn't clear only if it
has no clear one. The program picks the pieces that may do so, and checks on every call that they're
enough. If they weren't, it would allow any piece that has no clear way. It's only tested that none
of them could have been spared, that the guide's returns are all accepted, and which corrections an
older repair takes.

## The code
These are in src/. Run `stet test --scripts` to test them, and `stet prove` to prove them.

| Files | What they do |
|-|-|
| main, talk, session | They start the server, handle a connection and route its requests. |
| protocol, commands, queries, reply | They parse a line, carry it out and word the reply. |
| survey, unwritten | They hold the pieces and joints, and keep a timber from passing through its support. |
| frame, frame/ | They hold a repair, with a part for each kind of step. Start at frame.stet. |
| lifting | It works out what rises with a piece. |
| interlock, jacking, planner | They search for what has to come out or rise, and turn that into steps. |
| frame/older, excuses | They hold the exceptions for an older repair. |
| state, pages | They store the frames. |
| direction, names, refusal | They define the small types that the others share. |
| frame/terms, blocking, proofs/ | They hold the terms of the claims, and the lemmas. None of it runs. |

A module's tests lie beside it, and helpers.tests has the frames that they share. The tests in
scenes/ run the whole server in a simulation, and commands.tests compares it with the slow model in
model/. Outside src/, the scripts in test/ run the built server, and slow/largest.sh takes a few
minutes to repair a frame that's at every limit.
