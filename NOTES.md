# Notes

## Rules that must always hold
1. A piece comes out only in a direction that all its remaining joints allow, and never while a peg
   holds it. No step drives a timber through what it rests on or carries, unless a recorded joint
   allows it or an older repair needs it to finish. A raised piece is in no other piece's way.
2. No accepted step leaves a piece without a declared support, or a prop or a jack in its place.
3. A piece goes back only the way round that it was surveyed. Reassembly can't finish until every
   piece, or its recorded replacement, is back, and nothing is raised.
4. A piece that's out always has a recorded place, and a confirmed step is never lost.
5. A rehearsal never changes the real frame.
6. Every step of a plan or a guide is accepted, from its first line. A frame that's apart or raised
   can always be made whole, whichever version saved it.
7. A command changes only what it names, and what rises or is lowered with that. A refused one
   changes no frame.
8. A `JOINT` never opens a direction that the recorded joint of its two sides had closed, and one
   with `except` never opens any.
9. During a repair, nothing in the survey changes but the joint that a command names, and that moves
   nothing. The mode, what's out or raised, and every place, replacement, prop and jack stay.
10. No step gives a piece a label that's waiting or was fitted for another, except its own name.
11. Jacking never tears a joint or a peg: whatever would keep a raised piece from going up is raised
    with it.
12. After a refused `NEW` or `OPEN`, or a refused `REHEARSE` outside a rehearsal, that connection's
    steps change no real frame until it opens one.

## Other rules

### Lines and connections
- A command's first word may be in either case, and so may `AMEND`'s second. Every other word is
  matched byte for byte. A malformed `PLAN`, such as `PLAN jack`, gets `ERR usage: PLAN [JACK]`.
- Empty lines, and lines that begin with `#`, get no reply.
- A pasted file goes on after an error. A line counts as a malformed `NEW`, `OPEN` or `REHEARSE` if
  that's its first word, even if the rest isn't UTF-8 or a wide space follows it. So does one of
  those words with any full-width letters, such as `ＮＥＷ`, though it gets `ERR unknown`.
- Any byte order marks at the start of a line are ignored. They count toward its 4,096 bytes.
- `ERR unknown` closes a connection only on its first line that isn't blank or a comment, since the
  client may be speaking another protocol. That goes for a full-width `NEW` too. An HTTP request
  runs none of its lines: a first line of three or more words, whose last begins with `HTTP/`, gets
  `ERR unknown` or no reply, and closes the connection.
- A connection is also closed after a line of over 4,096 bytes, a change that couldn't be saved,
  four hours of silence, or five minutes of it in the middle of a line.
- A last line with no newline isn't run. Unless it's blank or a comment, it gets `ERR cut` as the
  connection closes, whether the client, that silence or a shutdown closes it.

### Frames and rehearsals
- A name is one printable word of up to 64 bytes, in any script, and a place has up to 200 bytes.
- There's room for 1,000 frames. Each can have 2,000 pieces, 10,000 joints and 5,000 replacements,
  and a piece can have 16 supports.
- A frame can be deleted only in survey mode. `DELETE` names its own frame, so it works with no
  frame open, even after a refused `REHEARSE`. Connections follow a frame's name, so anyone else who
  had it open then works on the next frame of that name.
- A rehearsal copies the frame as it stands, and puts the copy in work mode if it was in survey
  mode. It doesn't see what others do afterward, and it's lost if the connection closes.
- `NEW`, `OPEN` and `DELETE` are refused during a rehearsal, which goes on. After such a `NEW` or
  `OPEN`, its `END` leaves no frame open, and says so.

### The survey
- A support has to be recorded before what rests on it. With `AMEND`, timbers can rest on each other
  or hang on a peg.
- A peg stands in the way of a timber that hangs on it, even if it also goes through that timber. So
  if its head is up, it can't be drawn without a `JOINT`.
- A piece can't be erased while another rests on it or is a peg through it.
- A timber and its support act as if they had `JOINT timber support except down`, but a peg and what
  it goes through don't. A first `JOINT` with `except` records what's left of that unwritten one, or
  gets `ERR bad` if nothing is. One that excepts all six directions always gets `ERR usage`.
- Two things count as having one joint, however often it's narrowed. A further `JOINT` that would
  leave no direction gets `ERR exists`.
- A correction gets the errors of survey mode first, then `ERR raised`, then `ERR blocked`. It never
  gets `ERR raised` if the joint's other side is raised too, or was out at the first `JACK`.

### Plans and guides
- One piece at a time is `DAMAGED`. It can be changed in any mode, and `FINISH` clears it. It
  needn't be replaced, and any other piece may come out too.
- Both kinds of plan answer in any mode, and `GUIDE` in either mode of a repair. A plan begins with
  `WORK`, and a guide with `REASSEMBLE`, unless the frame is in that mode already.
- A plan tries to disturb few timbers, then few pegs, and then orders them to need few props.
- `PLAN` goes on from raised work, but never proposes a `JACK`. `PLAN JACK` proposes removals, then
  `JACK`s, then more removals. It raises no piece that could stay down, but may lift a post by its
  peg to spare drawing that. If it needs no jack, is locked or finds work raised already, it replies
  as `PLAN` does.
- Pieces needn't go back as the guide says. It retraces the dismantling where it can, in order and
  in direction, even if that means setting a struck prop again. If it can't do both, as after a
  correction, directions come first. So a piece whose own path is closed may go back out of turn,
  onto a prop.

### Props, jacks and replacements
- `WORK` and `REASSEMBLE` switch back and forth freely, which is how a mistaken step is undone.
- A timber needs all of its supports. A prop stands in for one support of one timber, and never
  stands in a piece's way. It can be set under any timber that isn't raised, even one that's out.
- A prop stays until it's struck, even if its timber comes out. If its timber is raised, it stays
  until after `LOWER`, and the timber has a jack as well.
- `JACK` of a piece that's out gets `ERR out`, even while a further `JACK` is forbidden. `RETURN`,
  `STORE`, `REPLACE` and `KEEP` of a raised piece get `ERR in`. `PROP` and `UNPROP` of a raised
  piece get `ERR raised`, whatever support they name.
- A replacement takes over the name, joints, supports and orientation of its piece. It can be
  recorded only while that's out, and a second `REPLACE` overwrites the first. `STORE` moves the
  wood that came out.
- Once a replacement is fitted, the old piece's place can't be changed, and the name means the new
  wood. That can come out again, but `REPAIRS` still lists it as fitted, and the old piece can
  return only as another replacement.
- A replacement's label can't be `ground` or another piece's name. But a piece may always use its
  own name and its own labels, even if they're also another's. That can happen with labels that an
  older version saved, or if a later piece is named after a label, which `TIMBER` and `PEG` allow.

### Older repairs
- An older repair needs a closed way when its pieces can't all go back without one, and without
  taking more apart. A piece that has no clear way in then retraces its path, unless a joint has
  closed that.
- The pieces that will need a closed way are chosen so that none could be spared. A return or a
  correction is refused if it would add another.
