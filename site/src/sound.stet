// Plays each step's song, if the players have asked for sound.
import browser
import ./game
import ./song { Note }

const seconds_ahead = 0.1

// A note's `start` is counted from now. Tests listen by taking the speaker's place.
pub port Speaker {
  play(note: Note)
}

pub data WebAudio {}

pub WebAudio is Speaker {
  fn play(self, note: Note) { sound_note(note) }
}

pub var is_on = false

// A browser allows sound only after a click or a key press, so this is made when it's turned on.
var audio: AudioContext? = none

pub fn toggle() {
  @is_on = not @is_on
  if @audio is none and window.supports("AudioContext") { @audio = AudioContext() }
}

live step = game.meal.next_step()
live elapsed = game.progress * game.step_seconds()

// A note is held back until it's nearly due, since once it's queued nothing stops it.
task sing {
  run while @is_on
  restart on @step

  notes = song.of_next_step(game.meal, game.step_seconds()).filter(note => note.start >= @elapsed)
  for note in notes {
    while note.start - @elapsed > seconds_ahead { _ = await Window.next_frame() }
    Speaker.play(Note { ..note, start: max(note.start - @elapsed, 0.0) })
  }
}

fn sound_note(note: Note) {
  context = @audio else return
  start = context.current_time + note.start
  end = start + note.length
  tone = OscillatorNode(context)
  tone.frequency.set_value_at_time(note.from_hertz, start)
  tone.frequency.exponential_ramp_to_value_at_time(note.to_hertz, end)
  volume = GainNode(context, gain: 0)
  volume.gain.set_value_at_time(0, start)
  volume.gain.linear_ramp_to_value_at_time(0.08, start + 0.005)
  volume.gain.exponential_ramp_to_value_at_time(0.002, end)
  tone.connect(volume)
  volume.connect(context.destination)
  tone.start(start)
  tone.stop(end)
}
