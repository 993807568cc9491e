// What the operator has chosen. `main` reads it once, and gives it to every call.
import runtime
import ./roster { Roster }

pub data Settings { room_for_notes: Int, roster: Roster = :everyone }

// If the memory limit isn't known, as in a scene, it's taken to be the least that's supported.
const least_memory = 128 << 20

// The store refuses changes once three quarters of the memory is in use. A note can take twice its
// size there, so with an eighth for notes, most of that is left for everything else.
pub fn read() -> Settings {
  Settings {
    room_for_notes: (runtime.read(:memory_limit) else least_memory) / 8,
    roster: roster.read(),
  }
}
