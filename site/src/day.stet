// The week. Each day up to Saturday is a puzzle that teaches one thing, and Sunday is a race.
import json { Json }
import ./customer { Customer }
import ./flavor { Flavor }
import ./order { Order, layered, mixed }
import ./rush
import ./shift { Move, Shift }

// Par is a little more than the quickest way that's known, which `solution` has. On a day with
// lamps, a key lights up when the glass beneath its spout needs it.
pub table Day | label: Str  | title: Str           | par: Int? | has_lamps: Bool {
  monday      | "Monday"    | "First pours"        | 32        | true
  tuesday     | "Tuesday"   | "Sink or swim"       | 44        | true
  wednesday   | "Wednesday" | "On the rocks"       | 66        | true
  thursday    | "Thursday"  | "Second time around" | 78        | false
  friday      | "Friday"    | "Tall orders"        | 84        | false
  saturday    | "Saturday"  | "Full house"         | 115       | false
  sunday      | "Sunday"    | "The rush"           | none      | false
}

Day is Json

pub table lesson(day: Day) -> Str {
  :monday    => "A key pours into whatever is under its spout, and then every glass moves along. Press the lit keys, and use Space to move without pouring."
  :tuesday   => "Heavy syrup sinks through light, so these layers sort themselves out. But when two glasses want the same stroke, only one can have it."
  :wednesday => "Nothing sinks through ice. Pour what goes beneath it first, then the ice, and then what goes on top."
  :thursday  => "The lamps are off. A glass meets each spout once a line, so some drinks have to ride the carriage back for a second pass."
  :friday    => "A return sloshes out everything above the red line. Keep a tall drink at three measures or fewer until you can finish it in one line."
  :saturday  => "Twelve customers, and every trick of the week."
  :sunday    => "The clock also ticks by itself, once a second, from your first stroke. Serve all you can before three customers walk out."
}

// The quickest ways that a separate search found to play each day without a spill. "_" is
// Space, and "/" is a return.
pub table solution(day: Day) -> Str {
  :monday    => "J__/_HJGH/J___DSSDA"
  :tuesday   => "JHGH_DDA_/J_GH_SSDA/_HGJ_SD"
  :wednesday => "J__F_F/___HHGF_AA/__JGFDF/___GFSS/J_GFDFDSSA"
  :thursday  => "__J___D/__GF_GS_A/_H_J_FS/_JJJFS/___F_DDA/_H___FD"
  :friday    => "JHG__DSAA/_J/_JHFDFS/__GHGD_AS/___FFFFDSA/JJHHG__SA"
  :saturday  => "_H__GSA__A/JJ__FDD/_H_FGSA/_JGFGDFS/J_HFHSDA/__H_FSAS_A/__JFG_F/_HG_H_FD"
  :sunday    => ""
}

pub fn Day.answer(self) -> List<Move> {
  solution(self).chars.list().map(letter => match letter {
    '_' => Move.space
    '/' => :carriage_return
    else => :key(Flavor.from_letter("{letter}") else panic("no key has this letter"))
  })
}

pub fn Day.is_rush(self) -> Bool { self == :sunday }

pub fn Day.next(self) -> Day? { Day.all.get(Int(self) + 1) }

// Only Sunday's customers depend on the seed.
pub fn Day.open(self, seed: Int) -> Shift {
  match self {
    :monday => scheduled(monday, 60)
    :tuesday => scheduled(tuesday, 60)
    :wednesday => scheduled(wednesday, 100)
    :thursday => scheduled(thursday, 90)
    :friday => scheduled(friday, 100)
    :saturday => scheduled(saturday, 110)
    :sunday => Shift(rush.customers(seed), walkout_limit: rush.walkout_limit)
  }
}

// The tick at which each customer arrives, and what they order.
type Schedule = List<(Int, Order)>

fn scheduled(schedule: Schedule, patience: Int) -> Shift {
  Shift(List.filled_by(schedule.size, id => {
    (arrives, order) = schedule[id]
    Customer { id, order, arrives, patience }
  }))
}

const monday: Schedule = [
  (0, mixed([:julep, :hazelnut])),
  (0, mixed([:ginger, :strawberry])),
  (5, mixed([:julep, :apricot])),
  (8, mixed([:hazelnut, :damson])),
  (12, mixed([:julep, :damson, :strawberry])),
]

const tuesday: Schedule = [
  (0, layered([:hazelnut, :julep, :ginger])),
  (0, layered([:damson, :strawberry, :apricot])),
  (0, layered([:hazelnut, :damson])),
  (6, layered([:strawberry, :julep, :ginger])),
  (10, layered([:hazelnut, :damson, :apricot])),
  (14, layered([:damson, :julep])),
  (18, layered([:hazelnut, :strawberry, :ginger])),
]

const wednesday: Schedule = [
  (0, layered([:julep, :ice, :strawberry])),
  (0, layered([:ginger, :ice, :damson])),
  (0, mixed([:hazelnut, :ice, :apricot])),
  (7, layered([:hazelnut, :ginger, :ice, :apricot])),
  (11, layered([:julep, :ice, :damson, :strawberry])),
  (14, mixed([:ice, :strawberry, :apricot])),
  (20, layered([:ginger, :ice, :strawberry])),
  (27, layered([:julep, :ginger, :ice, :damson])),
]

const thursday: Schedule = [
  (0, layered([:ginger, :ice, :hazelnut])),
  (0, mixed([:strawberry, :strawberry])),
  (0, layered([:damson, :julep])),
  (6, layered([:apricot, :ice, :julep])),
  (12, mixed([:julep, :julep, :ginger])),
  (18, layered([:strawberry, :ice, :hazelnut])),
  (26, layered([:julep, :ice, :damson, :apricot])),
  (34, mixed([:damson, :damson, :ice])),
]

const friday: Schedule = [
  (0, layered([:hazelnut, :julep, :ginger, :ice, :damson])),
  (0, mixed([:damson, :strawberry, :apricot])),
  (0, layered([:apricot, :ice, :hazelnut, :ginger])),
  (8, mixed([:julep, :julep, :hazelnut, :strawberry])),
  (16, layered([:strawberry, :ice, :damson, :strawberry, :apricot])),
  (24, layered([:ginger, :ice, :julep])),
  (32, layered([:damson, :apricot, :ice, :hazelnut, :julep])),
  (40, mixed([:hazelnut, :ginger, :ice, :strawberry, :apricot])),
]

const saturday: Schedule = [
  (0, layered([:hazelnut, :strawberry, :apricot])),
  (0, layered([:julep, :ice, :damson])),
  (0, mixed([:ginger, :ginger, :damson])),
  (0, layered([:apricot, :ice, :hazelnut])),
  (5, layered([:hazelnut, :julep, :ice, :strawberry, :apricot])),
  (10, mixed([:julep, :damson])),
  (15, layered([:ginger, :ice, :julep, :ice, :strawberry])),
  (21, layered([:damson, :strawberry, :ginger])),
  (27, mixed([:hazelnut, :hazelnut, :ice, :apricot])),
  (33, layered([:strawberry, :apricot, :ice, :hazelnut, :ginger])),
  (40, mixed([:julep, :ginger, :strawberry])),
  (47, layered([:apricot, :ice, :hazelnut, :ice, :damson])),
]
