// Terms for the steps between a text's compounds and its words.
part of splitting

// Says that these pieces have each byte of a span once. Some may be empty.
spec fn are_pieces_of(pieces: [Span], whole: Span) -> Bool {
  (every piece in pieces { whole.start <= piece.start <= piece.end <= whole.end })
    and (every later in 0..pieces.size {
      every earlier in 0..later { pieces[earlier].end <= pieces[later].start }
    })
    and every at in whole.start..whole.end { cover(pieces, at) }
}

// Says that a form is this piece, with at most the apostrophes at the compound's edges.
spec fn Compound.widens(self, piece: Span, form: Span) -> Bool {
  (form.start == piece.start or (piece.start == @whole.start and form.start == @outer.start))
    and (form.end == piece.end or (piece.end == @whole.end and form.end == @outer.end))
}

// A part of a text has the same letters and numbers as the text has there.
proof fn reads_alike(text: Str, within: Span, at: Int) {
  require within.start <= at < within.end <= text.size
  require text.is_boundary(within.start) and text.is_boundary(within.end)

  claim if is_letter_at(text, at) {
    is_letter_at(text.bytes[within.start..within.end], at - within.start)
  }

  claim if follows_digit(text.bytes[within.start..within.end], at - within.start) {
    follows_digit(text, at)
  }
}
