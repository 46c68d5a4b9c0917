// An exercise that's under way: the visit, and what the screen has to remember about it.
import ./exercise { Exercise }
import ./layout { Direction }
import ./visit { Refusal, Visit }

// What came of her last action.
pub type Notice = arrived | walked | refused(Refusal)

pub data Outing { exercise: Exercise, yard_number: Int, visit: Visit, notice: Notice = :arrived }

pub fn Outing.new(chosen: Exercise, yard_number: Int) -> Outing {
  Outing { exercise: chosen, yard_number, visit: Visit.new(chosen.allowance) }
}

pub fn Outing.walk(edit self, direction: Direction) {
  @notice = :walked
  @visit.walk(direction) catch refusal { @notice = :refused(refusal) }
}
