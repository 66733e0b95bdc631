// A drink's name, which breaks only between its syllables when it's too long for a line.
import ./glass { Mark, spell_pieces }

pub view Name(word: [Mark]) {
  for i, piece in spell_pieces(word) key i {
    if i > 0 and word[i] != :hyphen { <wbr/> }
    {piece}
  }
}
