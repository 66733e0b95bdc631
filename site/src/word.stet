// A drink's word, which breaks only between its syllables when it's too long for a line.
import ./glass { Mark, spell_pieces }

pub view Word(marks: [Mark]) {
  for i, piece in spell_pieces(marks) key i {
    if i > 0 and marks[i] != :hyphen { <wbr/> }
    {piece}
  }
}
