// The top half of the typewriter, in SVG: the bottles, the carriage with its glasses, and the tray.
import ./carriage { Holder, column_of, holder_count }
import ./flavor { Flavor }
import ./game
import ./glass { Glass }
import ./glass_picture
import ./splashes
import ./stage { deck_y, nozzle_y, tray_y, x_of_column }

pub view Machine() {
  <svg
    class="machine"
    viewBox="0 0 {stage.width} 400"
    preserveAspectRatio="none"
    role="img"
    aria-label={@description}
  >
    <Frame/>
    for flavor in Flavor.all { <Bottle flavor={flavor}/> }
    <Tray/>
    if game.stroke is some(stroke) { <splashes.Stream key={stroke.number} stroke={stroke}/> }
    <Carriage/>
  </svg>
}

live description = "The carriage, at place {game.shift.carriage.position} of {carriage.margin}"

view Frame() {
  <path class="post" d="M 338 {deck_y + 28} V 135 M 1062 {deck_y + 28} V 135"/>
  <path
    class="strut"
    d="M 150 {deck_y + 22} Q 270 {deck_y + 30} 305 460 M 1250 {deck_y + 22} Q 1130 {deck_y + 30} 1095 460"
  />
  <rect class="rack" x="324" y="128" width="752" height="15" rx="7"/>
}

view Bottle(flavor: Flavor) {
  <g class="bottle flavor-{flavor.name}" transform="translate({x_of_column(flavor.spout())} 0)">
    <path class="plumb-line" d="M 0 {nozzle_y + 8} V {deck_y + 14}"/>
    <path class="tap" d="M -11 140 h 22 v 16 l -6 8 V {nozzle_y} h -10 V 164 l -6 -8 Z"/>
    <path
      class="flask"
      d="M -30 16 h 60 q 13 0 13 14 V 100 q 0 16 -29 26 v 16 h -28 v -16 q -29 -10 -29 -26 V 30 q 0 -14 13 -14 Z"
    />
    <path
      class="stock"
      d="M -40 34 q 20 -6 40 0 t 40 0 V 100 q 0 14 -29 24 v 14 h -22 v -14 q -29 -10 -29 -24 Z"
    />
    <path class="shine" d="M -33 28 V 50"/>
    <rect class="label" x="-43" y="58" width="86" height="40"/>
    <text class="name" y="76">{flavor.label}</text>
    <text class="letter" y="79">{flavor.letter}</text>
    if flavor.weight is some(weight) {
      for i in 0..weight {
        <circle class="weight" cx={i * 10 - (weight - 1) * 5} cy="88" r="3.4"/>
      }
    } else {
      <path class="barrier" d="M -22 88 H 22"/>
    }
    <rect class="collar" x="-18" y="130" width="36" height="14" rx="4"/>
  </g>
}

// Each flavor's puddle lies under its own spout, and grows with every measure that's lost.
view Tray() {
  <rect class="tray" x="338" y={tray_y - 10} width="724" height="26" rx="8"/>
  for flavor in Flavor.all {
    measures = game.shift.carriage.tray.count(spilled => spilled == flavor)
    if measures == 0 { continue }
    <ellipse
      class="puddle flavor-{flavor.name}"
      cx={x_of_column(flavor.spout())}
      cy={tray_y + 2}
      rx={min(14 + measures * 7, 50)}
      ry="8"
    />
  }
  <path class="rail" d="M 30 {deck_y + 22} H 1370"/>
}

view Carriage() {
  live left = x_of_column(column_of(0, game.shift.carriage.position))

  <g class="carriage" class.rolling={game.is_rolling_back} style.translate="{@left}px {deck_y}px">
    <path class="lever" d="M -52 8 q -22 -4 -24 -34 l -14 -10"/>
    <rect class="knob" x="-68" y="-5" width="16" height="28" rx="5"/>
    <rect class="knob" x="352" y="-5" width="16" height="28" rx="5"/>
    <rect class="deck" x="-54" width="408" height="18" rx="5"/>
    for holder in 0..holder_count { <HolderAndGlass holder={holder}/> }
  </g>
}

view HolderAndGlass(holder: Holder) {
  <g class="holder" transform="translate({holder * stage.column_width} 0)">
    if game.shift.tickets[holder] is some(ticket) and glass_in(holder) is some(glass) {
      is_served = ticket.status is :served(_)
      <g class="glass" class.served={is_served} key={ticket.customer.id}>
        <glass_picture.Picture layers={glass.layers} is_garnished={is_served}/>
        <Bubbles measures={glass.layers.size}/>
      </g>
    }
    <rect class="coaster" x="-38" y="-2" width="76" height="6" rx="3"/>
    <text class="number" y="16">"{holder + 1}"</text>
    if game.stroke is some(stroke) {
      <splashes.AtHolder key={stroke.number} stroke={stroke} holder={holder}/>
    }
  </g>
}

view Bubbles(measures: Int) {
  for i in 0..measures * 2 {
    <circle
      class="bubble"
      cx={(i * 29 + 9) % 44 - 20}
      cy={glass_picture.surface_y(i / 2) - 4}
      r={2 + i % 2}
      style.animation-delay="{i * -700}ms"
    />
  }
}

// A drink that has been served is still drawn, so that it can be seen to go.
fn glass_in(holder: Holder) -> Glass? {
  if game.shift.tickets[holder]?.status is some(:served(glass)) { return glass }
  game.shift.carriage.glasses[holder]
}
