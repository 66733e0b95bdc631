// The page's way to make a noise. It's a port, so that tests can listen without a real browser.
import browser

// A tone slides from one pitch to another as it fades. Times are in seconds, and pitches in hertz.
pub data Tone {
  from: F64,
  to: F64,
  length: F64,
  volume: F64,
  delay: F64 = 0.0,
  is_harsh: Bool = false,
}

pub port Speaker {
  play(tones: List<Tone>)
}

// A browser allows sound only after a click or a key press, so this is made for the first one.
var audio: AudioContext? = none

pub data WebAudio {}

pub WebAudio is Speaker {
  fn play(self, tones: List<Tone>) {
    if speaker.audio is none and window.supports("AudioContext") { speaker.audio = AudioContext() }
    context = speaker.audio else return
    for tone in tones { schedule(context, tone) }
  }
}

fn schedule(context: AudioContext, tone: Tone) {
  start = context.current_time + tone.delay
  end = start + tone.length
  source = OscillatorNode(context, type: if tone.is_harsh { :square } else { :sine })
  source.frequency.set_value_at_time(tone.from, start)
  source.frequency.exponential_ramp_to_value_at_time(tone.to, end)
  fade = GainNode(context)
  fade.gain.set_value_at_time(tone.volume, start)
  fade.gain.exponential_ramp_to_value_at_time(0.001, end)
  source.connect(fade)
  fade.connect(context.destination)
  source.start(start)
  source.stop(end)
}
