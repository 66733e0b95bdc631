// What's seen for a moment after a stroke: the stream from a spout, spilled drops, and a new name.
import ./carriage { Holder }
import ./flavor { Flavor }
import ./game { Stroke }
import ./glass { spell }
import ./glass_picture { rim_y }
import ./stage { deck_y, nozzle_y, tray_y, x_of_column }

pub view Stream(stroke: Stroke) {
  if stroke.news.first() is some(:poured(flavor, landing)) {
    end_y = if landing is :in_tray { tray_y } else { deck_y - 30 }
    <path
      class="stream flavor-{flavor.name}"
      d="M {x_of_column(flavor.spout())} {nozzle_y} V {end_y}"
      pathLength="100"
    />
  }
}

// This is drawn from the foot of the holder's glass, and rides along with it.
pub view AtHolder(stroke: Stroke, holder: Holder) {
  for i, news in stroke.news key i {
    match news {
      :poured(_, :in_glass(at, some(lost))) if at == holder => <Drops lost={[lost]}/>
      :sloshed(at, lost) if at == holder => <Drops lost={lost}/>
      :served(drink) if game.shift.tickets[holder]?.customer.id == drink.customer.id => {
        <text class="drink-name" y={rim_y + 16}>"{spell(drink.glass.word)}!"</text>
      }
      else => {}
    }
  }
}

view Drops(lost: [Flavor]) {
  for i, flavor in lost key i {
    for n in 0..5 {
      <circle
        class="drop flavor-{flavor.name}"
        cy={rim_y}
        r={9 - n}
        style.--reach="{-28 - n * 13 - i * 6}px"
        style.animation-delay="{i * 220 + n * 45}ms"
      />
    }
  }
}
