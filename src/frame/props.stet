// Setting and striking props.
part of frame

pub fn Frame.set_prop(edit self, prop: Prop) {
  if @mode is :survey { fail Refusal.wrong_mode(@mode, :work) }
  piece = @survey.piece(prop.under)
  if @raised.has(prop.under) { fail Refusal.raised(prop.under) }
  if piece.kind is not :timber or not piece.supports.has(prop.instead_of) {
    fail Refusal.does_not_rest_on(prop.under, prop.instead_of)
  }

  if not @props.add(prop) { fail Refusal.already_propped(prop.under, prop.instead_of) }
}

pub fn Frame.strike_prop(edit self, prop: Prop) {
  if @raised.has(prop.under) { fail Refusal.raised(prop.under) }
  if not @props.has(prop) { fail Refusal.no_such_prop(prop.under, prop.instead_of) }
  if @relies_on(prop) { fail Refusal.prop_in_use(prop.under) }
  @props.swap_remove(prop)
}

// Whether the prop's timber would fall without it.
pub fn Frame.relies_on(self, prop: Prop) -> Bool {
  @out.has(prop.instead_of) and not @out.has(prop.under)
}

// **Nothing hangs in the air.** A support is in place and as high as its piece, or a prop stands in
// for it, or a jack does if the piece is raised.
pub proof fn every_piece_is_carried(frame: Frame, under: Name, instead_of: Name) {
  require frame.survey.pieces.get(under) is some(piece) and piece.supports.has(instead_of)
  require not frame.out.has(under)
  claim if frame.raised.has(under) {
    frame.raised.has(instead_of) or has_jack(frame, Jack { under, instead_of })
  } else {
    not is_away(frame, instead_of) or frame.props.has(Prop { under, instead_of })
  }
}
