// The new wood that goes back instead of a piece, and its label.
part of frame

const max_repairs = 5_000

// With none, it's the wood that came out that will go back.
pub fn Frame.set_replacement(edit self, name: Name, replacement: Replacement?) {
  _ = @survey.piece(name)
  if not @out.has(name) { fail Refusal.in_place(name) }
  if replacement is some(new) {
    @check_label(name, new.label)
    waiting = @out.count((other, removal) => other != name and removal.replacement is not none)
    if @repairs.size + waiting >= max_repairs {
      fail Refusal.full("replacements in a frame", max_repairs)
    }
  }

  @out[name].replacement = replacement
}

// A label has to pick out the wood of one piece. A piece may always use its own name and its own
// labels, even if an older version let another piece have them too.
fn Frame.check_label(self, name: Name, label: Name) {
  claim succeeds == may_use_label(self, name, label)

  if label == ground { fail Refusal.name_in_use(label) }
  if label == name or @out.get(name)?.replacement?.label == label { return }
  if @repairs.any(it => it.piece == name and it.label == label) { return }
  if @survey.pieces.has(label) { fail Refusal.name_in_use(label) }
  for other, removal in @out {
    if removal.replacement?.label == label { fail Refusal.label_in_use(label, other) }
  }

  for repair in @repairs {
    if repair.label == label { fail Refusal.label_in_use(label, repair.piece) }
  }
}
