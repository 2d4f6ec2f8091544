# Reviews

## 2027-01-09, of commit 7c0dfc9
One bug, in reading a pasted file. I found none in the rules of movement, jacking or corrections.

### What I tried, on the built server
- 7,000 random frames of up to 22 pieces, against a model of my own: a million steps and
  corrections, with plans and guides followed along the way. Every answer agreed.
- 15,000 repairs that the build of fe94de4 left under way, 2,600 of them with no clear way back.
  Each took further steps, jacks and corrections, and its guide then finished it.
- Four shapes of 2,000 pieces, with up to 10,000 joints or 31,864 props. No plan or guide took over
  1.5 s. Thirty `PLAN JACK`s at once held another client's `SHOW` up for 6 s at worst.
- Other scripts, wide spaces, Shift JIS, CRLF, names like keywords, and cut or overlong lines.
- Racing corrections, kills while busy, a second server, and a data folder that was linked or
  replaced while in use. No confirmed step was lost. With its journal cut in half by hand, the
  server starts from the steps that are left, and logs only that it dropped a torn line.

### Bug: a survey file that begins with a byte order mark lands in the frame that was open
Some editors put that invisible mark (the bytes EF BB BF, `<BOM>` here) at the start of a UTF-8
file. The last three lines are such a file, sent on a connection that's already in use.

    NEW gate
    TIMBER post head up mark south on ground
    JOINT post ground up east
    <BOM>NEW hall
    TIMBER sill head east mark up on ground
    JOINT post ground east

**Right answer:** gate doesn't change. Either hall is opened, or the `NEW` is refused and the later
lines get `ERR closed:`. README.md says that a refused `NEW` leaves no frame open, "so the rest of a
pasted survey can't land in the wrong one", and the carpenter sees just `NEW hall`.

**What it did:** the `NEW` got `ERR unknown:`, and gate stayed open. The later lines got `OK`, so
gate has hall's sill, and its post can no longer go up. If gate is under repair, the `TIMBER` is
refused, but the `JOINT` still changes gate.

### For the owner to decide
These follow NOTES.md, but could hurt a carpenter. The first two are its open questions.

1. **Widening or changing a joint can stop halfway, with no joint on record.** A beam has
   `JOINT beam left up`, and is jacked. `JOINT beam left east` gets `ERR exists:`, which says to
   `UNJOINT` first. That's accepted, but the new `JOINT` then gets `ERR raised:`. Unless it's sent
   again after `LOWER`, the survey has neither joint, and `WHY beam` offers five directions. Should
   there be a way to replace a joint in one step?
2. **A refused correction leaves the guide proposing the move that it rules out.** In the ticket's
   bay, send `REMOVE tie east to yard` and `JOINT tie cap except west`. `JOINT tie left west` then
   gets `ERR blocked:`, an error that the ticket doesn't give it. `GUIDE` still says
   `RETURN tie west`, with no warning, and the reply doesn't name the cap as what's in the way.
3. **After a mistyped `REHEARSE`, a pasted rehearsal is real.** In work mode, `REHEARSE gate` gets
   `ERR usage:`, and a following `UNJOINT tie left` and `JACK beam` are saved. Since this ticket,
   that can lose a joint in the middle of a repair. Should it close the frame, as a bad `NEW` does?
4. **After a correction, the guide may put a beam on a prop for no need.** With a beam on a post,
   send `REMOVE beam north to yard`, `REMOVE post east to yard` and `JOINT beam post up west`.
   `GUIDE` props the beam, returns it, and slides the post under it. Returning the post and then the
   beam is accepted, and needs no prop.
5. **One new timber can still be recorded in two places.** Once `n2` is fitted as tie, a later
   `TIMBER n2` is accepted, and so is `REPLACE n2 with n2`. `REPAIRS` then lists n2 as fitted twice.
