# Notes

## Open questions
SPEC.md is silent on these. Each has the answer that the program gives today.
- **May the survey be corrected while the frame is apart?** No. It's fixed from `WORK` until
  `FINISH`, so that "original" keeps its meaning. A joint that's found during the work can only be
  recorded afterward.
- **Does a timber need all of its supports, or any one?** All. A prop stands in for one support of
  one timber.
- **Can a prop always be set?** Yes, under any timber, and it never stands in a piece's way.
- **Must a plan be the shortest?** No. It has no removal that could be left out, but a different
  route may be shorter.
- **Who may change a frame?** Anyone who can reach the port. There's no sign-in.

## Rules that must always hold
1. A piece comes out only in a direction that all its remaining joints allow, and never while a peg
   holds it.
2. No accepted step leaves a piece without a declared support, or a prop in that support's place.
3. Reassembly can't finish until every piece, or its recorded replacement, is back.
4. A piece goes back only the way round that it was surveyed.
5. A piece that's out always has a recorded place, and a confirmed step is never lost.
6. A rehearsal never changes the real frame.
7. Every step of a proposed plan is accepted, and a frame that's apart can always be put back.
