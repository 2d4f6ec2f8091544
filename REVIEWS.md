# Reviews

## 2027-01-09, of commit 7c0dfc9
One bug, in reading a pasted file. I found none in the rules of movement, jacking or corrections.

### What I tried, on the built server
- 7,000 random frames of up to 22 pieces, against a model of my own: a million steps and
  corrections, with plans and guides followed along the way. Every answer agreed.
- 15,000 repairs that the build of fe94de4 left under way, 2,600 of them with no clear way back.
  Each took further steps, jacks and corrections, and its guide then finished it.
- Four shapes of 2,000 pieces, with up to 10,000 joints or 31,864 props. No plan or guide took over
  1.5 s. Thirty `PLAN JACK`s at once held another client's `SHOW` up for 6 s at worst.
- Other scripts, wide spaces, Shift JIS, CRLF, names like keywords, and cut or overlong lines.
- Racing corrections, kills while busy, a second server, and a data folder that was linked or
  replaced while in use. No confirmed step was lost. With its journal cut in half by hand, the
  server starts from the steps that are left, and logs only that it dropped a torn line.

### Bug: a survey file that begins with a byte order mark lands in the frame that was open
Some editors put that invisible mark (the bytes EF BB BF, `<BOM>` here) at the start of a UTF-8
file. The last three lines are such a file, sent on a connection that's already in use.

    NEW gate
    TIMBER post head up mark south on ground
    JOINT post ground up east
    <BOM>NEW hall
    TIMBER sill head east mark up on ground
    JOINT post ground east

**Right answer:** gate doesn't change. Either hall is opened, or the `NEW` is refused and the later
lines get `ERR closed:`. README.md says that a refused `NEW` leaves no frame open, "so the rest of a
pasted survey can't land in the wrong one", and the carpenter sees just `NEW hall`.

**What it did:** the `NEW` got `ERR unknown:`, and gate stayed open. The later lines got `OK`, so
gate has hall's sill, and its post can no longer go up. If gate is under repair, the `TIMBER` is
refused, but the `JOINT` still changes gate.

### For the owner to decide
These follow NOTES.md, but could hurt a carpenter. The first two are its open questions.

1. **Widening or changing a joint can stop halfway, with no joint on record.** A beam has
   `JOINT beam left up`, and is jacked. `JOINT beam left east` gets `ERR exists:`, which says to
   `UNJOINT` first. That's accepted, but the new `JOINT` then gets `ERR raised:`. Unless it's sent
   again after `LOWER`, the survey has neither joint, and `WHY beam` offers five directions. Should
   there be a way to replace a joint in one step?
2. **A refused correction leaves the guide proposing the move that it rules out.** In the ticket's
   bay, send `REMOVE tie east to yard` and `JOINT tie cap except west`. `JOINT tie left west` then
   gets `ERR blocked:`, an error that the ticket doesn't give it. `GUIDE` still says
   `RETURN tie west`, with no warning, and the reply doesn't name the cap as what's in the way.
3. **After a mistyped `REHEARSE`, a pasted rehearsal is real.** In work mode, `REHEARSE gate` gets
   `ERR usage:`, and a following `UNJOINT tie left` and `JACK beam` are saved. Since this ticket,
   that can lose a joint in the middle of a repair. Should it close the frame, as a bad `NEW` does?
4. **After a correction, the guide may put a beam on a prop for no need.** With a beam on a post,
   send `REMOVE beam north to yard`, `REMOVE post east to yard` and `JOINT beam post up west`.
   `GUIDE` props the beam, returns it, and slides the post under it. Returning the post and then the
   beam is accepted, and needs no prop.
5. **One new timber can still be recorded in two places.** Once `n2` is fitted as tie, a later
   `TIMBER n2` is accepted, and so is `REPLACE n2 with n2`. `REPAIRS` then lists n2 as fitted twice.

## 2027-01-09, a second review, of commit f72d2c3
Two small bugs, where the program and NOTES.md disagree. Neither loses data or gives bad advice. The
first two questions below matter more.

### What I tried, on the built server
- 5,500 random frames of 30 to 120 pieces, against a model of my own, with 264,000 plans. No removal
  or `JACK` could be spared, the plans and guides that I followed were accepted, and the jack
  comments, `ERR locked` and `WHY` of a piece in place named the right pieces.
- Frames of 2,000 pieces with up to 1,000 pegs, each through 15 or 16 timbers. No plan took over
  1.3 s. Pasting 12,000 lines of survey took 27 to 71 s. I also filled the limits on frames and on
  replacements.
- Repairs saved by the builds of 2136cc3 and 07eab7f, and going back to those builds. The one that
  has no jacks refuses to start on raised work, and loses nothing.
- Flipped bits in the journal, each data file removed or emptied, a write that fails, and SIGTERM
  during a paste. The server kept its data or refused to start.
- Five minutes of real silence, within a line and between lines, and HTTP requests with a command in
  their body.

### Bug 1: a typing mistake closes the connection, if the command before it was malformed
On a new connection:

    OPEN
    HLEP
    FRAMES

**Right answer:** `ERR usage:`, `ERR unknown:`, and then the frames. NOTES.md closes a connection
"if its first line isn't a command", and says that "later typing mistakes only get `ERR`".

**What it did:** it gave the two errors and closed the connection. `NEW main hall` as the first line
does the same, but `OPEN nowhere` doesn't.

### Bug 2: the second word of `AMEND` is accepted in either case
With a post surveyed, send `AMEND timber post head up mark south on ground`.

**Right answer:** `ERR usage:`, as for `PLAN jack`. NOTES.md says that every word but the first is
matched byte for byte. It does no harm, so the owner may prefer to change the note.

**What it did:** `OK amended post`.

### For the owner to decide
These follow README.md and the tickets, but could hurt a carpenter.

1. **Ruling out one direction can open the way through a beam.** The post won't go north, so the
   carpenter records just that:

       TIMBER post head up mark south on ground
       TIMBER beam head east mark up on post
       DAMAGED post
       WORK
       PROP beam for post
       JOINT post beam except north

   Before the `JOINT`, `PLAN` gives `REMOVE post north`, and `REMOVE post up to yard` is refused,
   since "it would pass through beam". After it, `PLAN` gives `REMOVE post up`, through the propped
   beam, and that's accepted. A first `JOINT` replaces the unwritten `except down`, though a further
   one only narrows. The only sign is the `up` among the reply's five directions. Should a `JOINT`
   with `except` keep that way closed, or its reply say that it has opened it?
2. **With a rehearsal left open, a pasted file takes real steps in the wrong frame.** Frames gate and
   hall each hold the ticket's bay. On a connection that's still rehearsing gate, paste:

       OPEN hall
       REHEARSE
       REMOVE tie east
       END
       WORK
       REMOVE tie east to loft

   The first two lines get `ERR mode:`, and the rest get `OK`. Gate's tie is saved as out, at loft,
   and no reply names gate. Should `END` leave no frame open, if a `NEW` or `OPEN` was refused?
3. **A guide that's out of date records the wrong wood, for good.** A guide says
   `# fetch n1 from bench`. Another carpenter then sends `REPLACE tie with n2 at shed`. The first
   fits n1 and sends the guide's `RETURN`, which names no label. The reply and `REPAIRS` say that n2
   was fitted, and a fitting can't be undone. Should `RETURN` be able to name the wood?
4. **A plan can take out nearly twice the timbers that it has to.** Twenty rafters each have
   `JOINT rafter plate up south`, carry a batten, and have `JOINT rafter board except south` with one
   shared board. The plate has `JOINT plate ground up`. To reach it, `PLAN` takes out 41 timbers.
   Removing the board, propping the battens and sliding the rafters south takes 22.
5. **A full-width `ＮＥＷ hall` leaves the old frame open,** as the byte order mark above does, and the
   next `TIMBER` lands there. A Japanese keyboard types those letters, so a cure for that bug might
   cover this too.
