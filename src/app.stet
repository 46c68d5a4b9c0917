// The state of the trainer, and what the learner can do to it. Nothing here draws.
import ./layout { Direction }
import ./visit { Refusal, Visit }

// What came of her last action.
pub type Notice = arrived | walked | refused(Refusal)

pub data App { visit: Visit, notice: Notice = :arrived }

pub fn App.new() -> App { App { visit: Visit.new(15m) } }

pub fn App.walk(edit self, direction: Direction) {
  @notice = :walked
  @visit.walk(direction) catch refusal { @notice = :refused(refusal) }
}
