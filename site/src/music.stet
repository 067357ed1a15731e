// The notes that each tick calls for. There's no air, so think of them as heard through the floor.
import ./crowd
import ./flight { Flight }
import ./floor
import ./stadium { Stadium }

// `pitch` is in semitones from middle C, and slides by `bend` as the note dies away.
pub data Note {
  pitch: Int,
  bend: Int = 0,
  volume: F64 = 0.12,
  seconds: F64 = 1.2,
  delay: F64 = 0.0,
}

const pentatonic = [0, 2, 4, 7, 9]

// One place in this many has a voice.
const voice_spacing = 15

pub fn notes_for(stadium: Stadium) -> List<Note> {
  jump = stadium.flight else return crowd_notes(stadium)
  crowd_notes(stadium) + athlete_notes(jump, stadium)
}

// Leaps climb the scale from the rim to the middle, and landings drum as loud as their ripple is.
fn crowd_notes(stadium: Stadium) -> List<Note> {
  var notes = List<Note>()
  for id, column in stadium.columns {
    place = stadium.round.place_of(id)
    if place % voice_spacing != 0 { continue }
    if column == :leaping(1) {
      step = (floor.reach - place.abs()) / voice_spacing
      notes.push(Note { pitch: step / 5 * 12 + pentatonic[step % 5] - 24, volume: 0.04 })
    } else if column == :leaping(crowd.first_landing + 20) {
      volume = 0.03 + F64(stadium.floor.ripple_at(place)) / 7000.0
      notes.push(Note { pitch: -17, bend: -14, volume, seconds: 0.5 })
    }
  }

  notes
}

fn athlete_notes(jump: Flight, stadium: Stadium) -> List<Note> {
  if jump.age == 0 {
    return [Note { pitch: -12, bend: jump.caught / 2000, volume: 0.25, seconds: 3.5 }]
  }

  if jump.age == jump.speed() { return [Note { pitch: -12, bend: -24, volume: 0.4 }] }
  if jump.is_time_to_arch(stadium.bar) and jump.ticks_until_arch() == 0 {
    return [Note { pitch: 24 }]
  }

  match stadium.outcome() {
    some((:cleared, 0)) => phrase([0, 4, 7, 12, 16, 19, 24], 0.09)
    some((_, 0)) => phrase([-2, -3, -4, -5], 0.35)
    else => []
  }
}

// For a gold medal.
pub fn fanfare() -> List<Note> { phrase([0, 0, 0, 7, 4, 7, 12, 12, 16, 19, 24], 0.16) }

fn phrase(pitches: [Int], gap: F64) -> List<Note> {
  List.filled_by(pitches.size, k => Note { pitch: pitches[k], delay: F64(k) * gap })
}
