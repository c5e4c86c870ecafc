// What became of requests.
import ../rules/cities { City }
import ../rules/network { BeamId }
import ../rules/optics { Color }
import ../rules/spectrum { Obstacle, Spectrum }

// `colors` has the beam's color on each fiber, and `retuned` counts the moves that made room.
pub type Outcome = connected(id: BeamId, colors: List<Color>, retuned: Size) | refused(Obstacle)

// The spectrum is as it was when the request was answered. A person opens a report by a request, or
// by picking a beam, whoever's that beam is. `missed` is the color that was chosen for a beam, if
// it had to be lit in others.
pub data Report {
  from: City,
  to: City,
  spectrum: Spectrum,
  outcome: Outcome,
  missed: Color? = none,
  is_opened_by_you: Bool,
  made_at: F64,
}

// This counts only the calls that the cities make by themselves.
pub data Tally { connected: Int = 0, retuned: Int = 0, refused: Int = 0 }

pub fn Tally.add(edit self, outcome: Outcome) {
  match outcome {
    :connected(_, _, moves) => {
      @connected += 1
      @retuned += moves
    }
    :refused(_) => @refused += 1
  }
}
