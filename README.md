# Timber Frame Dismantling Guide

A TCP console that works out which pegs and timbers must come out to reach a decayed temple beam,
and where temporary props are needed. It records where each piece is stored, and guides it back the
way round that it came out.

    stet build
    tmp/main --listen 127.0.0.1:7070 --data data

Connect with any line-based TCP client, such as `nc` or `telnet`. There's no sign-in, so listen only
where you trust everyone who can connect.

## A repair
A tie beam runs through two posts. It's pegged to one, a cap covers its end, and a strut stands on
it. The lines after `>` are what the carpenter types, and a reply is shown where it's of interest.

First survey the frame, and name the damaged piece.
```text
> NEW gate
> TIMBER west-post head up mark south on ground
> TIMBER east-post head up mark south on ground
> TIMBER tie head east mark up on west-post east-post
> TIMBER strut head up mark south on tie
> TIMBER end-cap head up mark east on east-post
> PEG pin head south mark up through west-post tie
> JOINT west-post ground up
> JOINT east-post ground up
> JOINT tie west-post east
> JOINT tie east-post east west
> JOINT tie strut except up
> JOINT tie end-cap except east
> JOINT end-cap east-post up
> DAMAGED tie
> PLAN
OK remove 2 timbers and 1 peg, and set 1 prop
  REMOVE end-cap up
  REMOVE pin south
  PROP strut for tie
  REMOVE tie east
```
Try other moves in a rehearsal, which works on a copy that only you see.
```text
> REHEARSE
> REMOVE pin south
OK (rehearsal) pin is out, at the rehearsal yard
> REMOVE tie west
ERR blocked: tie can't move
  its joint with west-post only lets it go east
  strut rests on it; remove that, or PROP strut for tie
> END
```
Do the work, saying where each piece goes.
```text
> WORK
> REMOVE end-cap up to rack 1
> REMOVE pin south to peg tray
> PROP strut for tie
> REMOVE tie east to the loft
> REPLACE tie with tie-2027 at bench 2
```
Put it back.
```text
> REASSEMBLE
> GUIDE
OK return 3 pieces
  # fetch tie-2027 from bench 2
  RETURN tie west head east mark up
  UNPROP strut for tie
  # fetch pin from peg tray
  RETURN pin north head south mark up
  # fetch end-cap from rack 1
  RETURN end-cap down head up mark east
  FINISH
> RETURN end-cap down head up mark east
ERR blocked: end-cap can't move
  tie couldn't get back in after it
> RETURN tie west head west mark up
ERR turned: tie goes back head east mark up
> RETURN tie west head east mark up
OK tie-2027 is fitted as tie, with 2 still out
> UNPROP strut for tie
> RETURN pin north head south mark up
> FINISH
ERR unfinished: the frame isn't whole yet
  end-cap is still out
> RETURN end-cap down head up mark east
> FINISH
OK the repair is finished, and the frame is whole
```

## Commands
`HELP` says what each one does.

| For | Commands |
|-|-|
| Frames | `FRAMES`, `NEW frame`, `OPEN frame`, `DELETE frame` |
| Survey mode | `TIMBER name head DIR mark DIR on support...`, `PEG name head DIR mark DIR through piece...`, `JOINT piece other [except] DIR...`, `AMEND TIMBER ...`, `AMEND PEG ...`, `UNJOINT piece other`, `ERASE piece` |
| Planning | `DAMAGED piece`, `PLAN`, `WHY piece`, `REHEARSE`, `END` |
| Work mode | `WORK`, `REMOVE piece DIR to place...` |
| Reassembly mode | `REASSEMBLE`, `GUIDE`, `RETURN piece DIR head DIR mark DIR`, `FINISH` |
| Either of those two | `PROP timber for support`, `UNPROP timber for support`, `STORE piece at place...`, `REPLACE piece with label at place...`, `KEEP piece` |
| Any time | `STATUS`, `PIECES`, `SHOW piece`, `REPAIRS`, `HELP`, `QUIT` |

- A `DIR` is `up`, `down`, `north`, `south`, `east` or `west`. In `REMOVE` and `RETURN`, the first
  one is the way that the piece travels.
- `head` is where one chosen end of a piece points, and `mark` is where its marked side faces.
- `JOINT a b up` says that a slides free of b only going up, and so b of a only going down. Use one
  for anything that's in a piece's way, since resting on something doesn't by itself block a
  direction.
- A peg locks the pieces that it goes through, and is drawn toward its head.
- `ground` can be a support or one side of a joint.

A reply is a line that begins with `OK` or `ERR code:`, any details indented below it, and an empty
line. The server sends one as a greeting. A refused command changes nothing. After `ERR unsure` or
no reply, check `STATUS` before you send a step again.

## How sure it is
**Proved,** of the frame's rules in src/frame.stet, which real, rehearsed and planned steps all use:
- In work mode, a piece that's in place comes out exactly when all its remaining joints allow the
  direction, no peg locks it, and whatever rests on it is out or propped. A peg must also go toward
  its head.
- A piece that's in place always has each of its supports, or a prop in that support's place.
- A piece goes back only in its surveyed orientation, in a direction that its joints allow. If it
  has a replacement, that goes on record with where the old piece is.
- Reassembly finishes exactly when nothing is out and no prop stands. Only a return takes a piece
  off the list of those that are out, and the survey can't change during a repair.
- Nothing that's sent during a rehearsal is saved (src/session.stet).

**Checked at run time:** each step of a `PLAN` or a `GUIDE` is tried by those rules before it's
shown. A frame is checked for its supports whenever it's loaded, and the store refuses to delete one
that's under repair.

**Only tested:**
- Against a slow model, on small random frames: a plan is found whenever one exists, it has no
  needless removal, the guide always finishes, and a return is refused just when it breaks a rule
  or would shut another piece out.
- Reading commands, wording replies, and saving and loading frames.
- Confirmed steps survive crashes and disk faults, and carpenters can work at the same time.
- The example above, and a repair of 2,000 pieces, on the built server (test/ and slow/).

The advice is only as good as the survey. The program knows nothing of weights or clearances.

## The code
- **main**, **talk** and **session** start the server, handle a connection and route its requests.
- **protocol** parses a line, **commands** and **queries** carry it out, and **reply** words it.
- **survey** and **frame** hold the rules, using **direction**, **names** and **refusal**.
- **interlock** searches for what must come out, and **planner** turns that into steps.
- **state** and **pages** store the frames.
