import ../search/highlight { Piece }

// Draws the pieces one after another, and adds nothing between them.
pub view Marked(pieces: [Piece]) {
  for at, piece in pieces key at {
    if piece.style.is_code {
      <code><Stretch piece={piece}/></code>
    } else {
      <Stretch piece={piece}/>
    }
  }
}

view Stretch(piece: Piece) {
  if piece.style.is_match { <mark>{piece.text}</mark> } else { {piece.text} }
}
