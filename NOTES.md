# Notes

## Open questions
SPEC.md and the tickets are silent on these. Each has the answer that the program gives today.
- **Is `DELETE` one of the steps that rule 16 stops?** It names its own frame, so it works with no
  frame open. So a pasted `DELETE` that a rehearsal would have refused is real if the `REHEARSE` was
  mistyped.
- **Should a `JOINT` that excepts all six directions get `ERR bad` too?** It's malformed whatever
  the frame holds, so it gets `ERR usage`, even for a timber and its support.

## Rules that must always hold
1. A piece comes out only in a direction that all its remaining joints allow, and never while a peg
   holds it. For this rule and rule 11, raised pieces count as gone.
2. No accepted step leaves a piece without a declared support, or a prop or a jack in its place.
3. Reassembly can't finish until every piece, or its recorded replacement, is back, and nothing is
   raised.
4. A piece goes back only the way round that it was surveyed.
5. A piece that's out always has a recorded place, and a confirmed step is never lost.
6. A rehearsal never changes the real frame.
7. Every step of a plan or a guide is accepted, from its first line. A frame that's apart or raised
   can always be made whole, whichever version saved it.
8. A command changes only what it names, and what rises or is lowered with that. A refused one
   changes no frame.
9. A further joint between two pieces never opens a direction that their recorded joint had closed.
10. No step gives a piece a label that's waiting or was fitted for another, except its own name.
11. No new step drives a timber through what it rests on or carries, unless a recorded joint allows
    it or an older repair needs it to finish.
12. Jacking never tears a joint or a peg: whatever would keep a raised piece from going up is raised
    with it.
13. Correcting a joint moves nothing. The mode stays, what's out or raised stays so, and every
    place, replacement, prop and jack is as it was.
14. During a repair, nothing in the survey changes but the joint that a command names.
15. A `JOINT` with `except` never opens a direction between the two things that it names.
16. After a refused `NEW` or `OPEN`, or a refused `REHEARSE` outside a rehearsal, that connection's
    steps change no real frame until it opens one.

## Other rules
- A command's first word may be in either case, and so may `AMEND`'s second. Every other word is
  matched byte for byte. So `plan JACK` and `AMEND timber ...` are accepted. `PLAN jack`, like any
  malformed `PLAN`, gets `ERR usage: PLAN [JACK]`.
- `JACK` of a piece that's out gets `ERR out`, even while a further `JACK` is forbidden. `RETURN`,
  `STORE`, `REPLACE` and `KEEP` of a raised piece get `ERR in`. `PROP` and `UNPROP` of a raised
  piece get `ERR raised`, whatever support they name.
- Empty lines, and lines that begin with `#`, get no reply.
- A pasted file goes on after an error. A line counts as a malformed `NEW`, `OPEN` or `REHEARSE` if
  that's its first word, even if the rest isn't UTF-8 or a wide space follows it.
- Several byte order marks in a row are ignored like one. They count toward a line's 4,096 bytes.
- `ERR unknown` closes a connection only on its first line that isn't blank or a comment, since the
  client may be speaking another protocol. That goes for a full-width `NEW` too. An HTTP request
  runs none of its lines: a first line of three or more words, whose last begins with `HTTP/`, gets
  `ERR unknown` or no reply, and closes the connection.
- A connection is also closed after a line of over 4,096 bytes, a change that couldn't be saved,
  four hours of silence, or five minutes of it in the middle of a line. A command that's left
  without its newline by that silence, or by a shutdown, gets `ERR cut` too.
- A name is one printable word of up to 64 bytes, in any script, and a place has up to 200 bytes.
- There's room for 1,000 frames. Each can have 2,000 pieces, 10,000 joints and 5,000 replacements,
  and a piece can have 16 supports.
- A support has to be recorded before what rests on it. With `AMEND`, timbers can rest on each other
  or hang on a peg.
- A peg stands in the way of a timber that hangs on it, like any support, even if it also goes
  through that timber. So if its head is up, it can't be drawn without a `JOINT`.
- A timber needs all of its supports. A prop stands in for one support of one timber. It can be set
  under any timber that isn't raised, and never stands in a piece's way. One that was set before its
  timber was raised stays until after `LOWER`, and the timber has a jack as well.
- `JOINT` and `UNJOINT` work in every mode, on pieces that are in place, out or raised, and every
  later step, plan, guide and explanation goes by the corrected joints. A correction is part of the
  survey, so it outlasts `FINISH`. The errors of survey mode come first, then `ERR raised`, then
  `ERR blocked`.
- A correction gets `ERR blocked` unless all the pieces could still go back, without taking more
  apart and without going through what they rest on or carry. An older repair keeps the pieces that
  already had to go through, and a correction is refused if it would add another.
- A `JOINT` that wouldn't have let a raised piece go up gets `ERR raised` until after `LOWER`,
  unless the other side is raised, or was out at the first `JACK`.
- A piece can't be erased while another rests on it or is a peg through it.
- A frame can be deleted only in survey mode. Connections follow a frame's name, so anyone else who
  had it open then works on the next frame of that name.
- One piece at a time is `DAMAGED`. It can be changed in any mode, and `FINISH` clears it. It
  needn't be replaced, and any other piece may come out too.
- A plan tries to disturb few timbers, then few pegs, and then orders them to need few props. It
  lifts a piece if it can, and lowers it only if no other way is open. It has no removal that could
  be left out, but it needn't be the shortest, or have the fewest props.
- `PLAN JACK` spares timbers and then pegs in the same way, and raises no piece that could stay
  down. It may lift a post by its peg, if that spares drawing the peg. If it's locked, it lists the
  same pieces as `PLAN`.
- Both kinds of plan answer in any mode, and `GUIDE` in either mode of a repair. A plan's `REMOVE`
  still needs a place.
- A rehearsal copies the frame as it stands, and puts the copy in work mode if it was in survey
  mode. It doesn't see what others do afterward, and it's lost if the connection closes. `NEW`,
  `OPEN` and `DELETE` are refused until it ends.
- `WORK` and `REASSEMBLE` switch back and forth freely, which is how a mistaken step is undone.
- A prop stays until it's struck, even if its timber comes out. It can be set for a timber that's
  out, ready for its return. `FINISH` needs every prop struck.
- Pieces may go back in any order, and by any open direction, that doesn't shut another piece out.
  The guide retraces the dismantling where it can, in order and in direction, even if that means
  setting a struck prop again. If it can't do both, as after a correction, directions come first. So
  a piece whose own path is closed may go back out of turn, onto a prop.
- A replacement takes over the name, joints, supports and orientation of its piece. It can be
  recorded only while that's out, and a second `REPLACE` overwrites the first. `STORE` moves the
  wood that came out. Once the replacement is fitted, the old piece's place is history and can't be
  changed, and the name means the new wood, even if that comes out again.
- A fitting can't be undone. The new wood can come out again, but `REPAIRS` still lists it as
  fitted, and the old piece can return only as another replacement.
- `REPLACE` accepts a label that's the piece's own, even if it's also another's. That can happen
  with labels that an older version saved, or if a later piece is given a label as its name, which
  `TIMBER` and `PEG` don't refuse.
- An older repair "needs" a closed way when its pieces can't all go back without one, and without
  taking more apart.
- In a repair that an older version left under way, a piece may go back through what it rests on or
  carries only if it has no clear way in. It then retraces its path, unless a joint has closed that.
  The pieces that will have to are chosen so that none could be spared, and a return is refused if
  it would add another.
