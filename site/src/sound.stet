// The fountain's noises, all of which are made from plain tones.
import storage
import ./shift { Move, News, Shift }
import ./speaker { Speaker, Tone }
import ./warnings

live muted = storage.slot("soda-fountain-muted", false, shows_notice: false)
pub live is_on = not @muted.value

const clack = Tone { from: 1900.0, to: 160.0, length: 0.04, volume: 0.12, is_harsh: true }

pub fn toggle() {
  @muted.set(@is_on)
  if @muted.has_failed { warnings.raise(:sound_unsaved) } else { warnings.withdraw(:sound_unsaved) }
}

// `shift` is as the move left it.
pub fn accompany(move: Move, news: [News], shift: Shift) {
  if not @is_on { return }
  Speaker.play(machine_tones(move, shift) + news.flat_map(item => news_tones(item, shift)))
}

fn machine_tones(move: Move, shift: Shift) -> List<Tone> {
  match move {
    :key(_) | :space if shift.carriage.is_at_margin() => [
      clack,
      chime(2093.0, 0.2),
      chime(3136.0, 0.2),
    ]
    :key(_) | :space => [clack]
    :carriage_return =>
      List.filled_by(18, i => Tone { ..clack, volume: 0.04, delay: F64(i) * 0.08 })
    :rinse(_) | :wait => []
  }
}

fn news_tones(news: News, shift: Shift) -> List<Tone> {
  match news {
    // A glass rings higher as it fills.
    :poured(_, :in_glass(holder, none)) => {
      measures = shift.carriage.glasses[holder]?.layers.size else 4
      glugs(260.0 + F64(measures) * 70.0)
    }
    :poured(_, _) | :sloshed(_, _) | :rinsed(_) => glugs(110.0)
    :served(_) => [chime(784.0, 0.2), chime(988.0, 0.29), chime(1319.0, 0.38)]
    :walked_out(_) => [Tone { from: 240.0, to: 110.0, length: 0.5, volume: 0.07, is_harsh: true }]
  }
}

fn chime(pitch: F64, delay: F64) -> Tone {
  Tone { from: pitch, to: pitch, length: 0.8, volume: 0.09, delay }
}

fn glugs(pitch: F64) -> List<Tone> {
  List.filled_by(3, i => {
    from = pitch * (1.0 + F64(i) * 0.12)
    Tone { from, to: from * 1.8, length: 0.08, volume: 0.16, delay: 0.04 + F64(i) * 0.06 }
  })
}
