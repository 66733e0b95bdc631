// A customer's face, which falls as their patience runs out.
import ./customer { Animal, Regular }

pub type Mood = delighted | content | restless | cross

pub view Portrait(regular: Regular, mood: Mood, ...svg) {
  live eye_y = if regular.animal == :frog { -15 } else { -2 }

  <svg viewBox="-30 -36 60 62" aria-hidden="true" style.--coat={regular.coat} ...>
    <Ears animal={regular.animal}/>
    <ellipse class="coat" cy="2" rx="23" ry="20"/>
    <Markings animal={regular.animal}/>
    if mood == :delighted {
      <path class="line" d="M -13 {@eye_y + 1} q 4 -6 8 0 M 5 {@eye_y + 1} q 4 -6 8 0"/>
    } else {
      for x in [-9, 9] { <circle class="dark" cx={x} cy={@eye_y} r="2.8"/> }
    }
    if mood == :cross {
      <path class="line" d="M -14 {@eye_y - 7} l 9 3 M 14 {@eye_y - 7} l -9 3"/>
    }
    <path class="line mouth {mood.name}" d={mouth(mood)}/>
  </svg>
}

table mouth(mood: Mood) -> Str {
  :delighted => "M -7 12 q 7 11 14 0 Z"
  :content   => "M -6 13 q 6 6 12 0"
  :restless  => "M -5 15 h 10"
  :cross     => "M -6 17 q 6 -6 12 0"
}

view Ears(animal: Animal) {
  for side in [-1, 1] {
    <g transform="scale({side} 1)">
      match animal {
        :bear => <circle class="coat" cx="16" cy="-15" r="8"/>
        :mouse => {
          <circle class="coat" cx="17" cy="-16" r="11"/>
          <circle class="pink" cx="17" cy="-16" r="6"/>
        }
        :cat | :fox => {
          <path class="coat" d="M 4 -15 L 21 -28 L 22 -4 Z"/>
          <path class="pink" d="M 11 -16 L 18 -22 L 19 -11 Z"/>
        }
        :rabbit => {
          <ellipse class="coat" cx="10" cy="-20" rx="6" ry="15"/>
          <ellipse class="pink" cx="10" cy="-22" rx="2.5" ry="9"/>
        }
        :owl => <path class="coat" d="M 6 -16 L 23 -23 L 21 -5 Z"/>
        :pig => <path class="coat" d="M 7 -16 Q 18 -28 26 -17 L 20 -6 Z"/>
        :frog => <circle class="coat" cx="10" cy="-16" r="10"/>
      }
    </g>
  }
}

view Markings(animal: Animal) {
  match animal {
    :frog => for x in [-9, 9] { <circle class="pale" cx={x} cy="-15" r="6"/> }
    :owl => {
      for x in [-9, 9] { <circle class="pale" cx={x} cy="-2" r="8.5"/> }
      <path class="beak" d="M -4 3 h 8 l -4 8 Z"/>
    }
    :pig => {
      <ellipse class="pink" cy="6" rx="8" ry="5"/>
      for x in [-3, 3] { <circle class="dark" cx={x} cy="6" r="1.2"/> }
    }
    :bear | :fox => {
      <ellipse class="pale" cy="11" rx="12" ry="9.5"/>
      <ellipse class="dark" cy="6" rx="3.6" ry="2.6"/>
    }
    :cat | :mouse | :rabbit => {
      <path class="whiskers" d="M -13 7 l -14 -2 M -13 10 l -13 4 M 13 7 l 14 -2 M 13 10 l 13 4"/>
      <ellipse class="pink" cy="6" rx="3.4" ry="2.5"/>
    }
  }
}
