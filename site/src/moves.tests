// A short way for tests to write a run of moves.
import ./day { Day }
import ./flavor { Flavor }
import ./shift { Move, Shift }

// A letter is a flavor's key, "_" is the space bar, "/" is a return, "." is a tick of waiting, and
// a digit rinses that glass.
pub fn move_for(letter: Char) -> Move {
  match letter {
    '_' => :space
    '/' => :carriage_return
    '.' => :wait
    '1'..='4' => :rinse(Int(letter) - Int('1'))
    else => :key(Flavor.from_letter("{letter}") else panic("no key has this letter"))
  }
}

pub fn play_all(edit shift: Shift, letters: Str) {
  for letter in letters.chars { _ = shift.play(move_for(letter)) }
}

// The quickest ways that a separate search found to play each day without a spill.
pub table solution(day: Day) -> Str {
  :monday    => "J__/_HJGH/J___DSSDA"
  :tuesday   => "JHGH_DDA_/J_GH_SSDA/_HGJ_SD"
  :wednesday => "J__F_F/___HHGF_AA/__JGFDF/___GFSS/J_GFDFDSSA"
  :thursday  => "__J___D/__GF_GS_A/_H_J_FS/_JJJFS/___F_DDA/_H___FD"
  :friday    => "JHG__DSAA/_J/_JHFDFS/__GHGD_AS/___FFFFDSA/JJHHG__SA"
  :saturday  => "_H__GSA__A/JJ__FDD/_H_FGSA/_JGFGDFS/J_HFHSDA/__H_FSAS_A/__JFG_F/_HG_H_FD"
  :sunday    => ""
}
