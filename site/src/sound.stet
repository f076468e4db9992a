// Chirps and grunts, each of which is one sliding tone.
import browser
import storage
import ./rules/game { Event }

table Voice | from_hertz: F64 | to_hertz: F64 | seconds: F64 | loudness: F64 | is_gruff: Bool {
  peck      | 1300.0          | 2300.0        | 0.09         | 0.16          | false
  knock     | 340.0           | 170.0         | 0.05         | 0.07          | false
  hop       | 420.0           | 760.0         | 0.1          | 0.1           | false
  flap      | 620.0           | 900.0         | 0.07         | 0.08          | false
  whoop     | 380.0           | 1700.0        | 0.45         | 0.14          | false
  tumble    | 520.0           | 70.0          | 0.5          | 0.2           | false
  grumble   | 62.0            | 104.0         | 0.8          | 0.09          | true
  thump     | 150.0           | 40.0          | 0.22         | 0.4           | false
  crack     | 1900.0          | 240.0         | 0.13         | 0.2           | true
}

table voice_of(event: Event) -> Voice? {
  :collected(_)   => :peck
  :knocked        => :knock
  :bird(:hopped)  => :hop
  :bird(:flapped) => :flap
  :bird(:fell)    => :tumble
  :launched       => :whoop
  :wound_up(_)    => :grumble
  :struck(_)      => :thump
  :cracked(_, _)  => :crack
  else            => none
}

live muted = storage.slot("muted", false)
pub live is_muted = @muted.value

var audio: AudioContext? = none

pub fn toggle() {
  @muted.set(not @is_muted)
  wake()
}

// A browser only allows sound that began with a click or a key press, so call this from one.
pub fn wake() {
  if @is_muted { return }
  if @audio is none and window.supports("AudioContext") { @audio = AudioContext() }
}

pub fn announce(event: Event) {
  if @is_muted { return }
  context = @audio else return
  voice = voice_of(event) else return
  (start, end) = (context.current_time, context.current_time + voice.seconds)

  tone = OscillatorNode(context, type: if voice.is_gruff { :sawtooth } else { :triangle })
  tone.frequency.set_value_at_time(voice.from_hertz, start)
  tone.frequency.exponential_ramp_to_value_at_time(voice.to_hertz, end)

  volume = GainNode(context)
  volume.gain.set_value_at_time(0.001, start)
  volume.gain.linear_ramp_to_value_at_time(voice.loudness, start + voice.seconds / 4.0)
  volume.gain.exponential_ramp_to_value_at_time(0.001, end)

  tone.connect(volume)
  volume.connect(context.destination)
  tone.start(start)
  tone.stop(end)
}

expect voice_of(:cracked(:back, 0)) == :crack and voice_of(:cracked(:rump, 50)) == :crack
expect voice_of(:knocked) == :knock and Voice.all.min_by(voice => voice.loudness) == :knock
