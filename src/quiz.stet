// The answers that a student has given.
import ./question { Question }
import ./trees { TreeKind }

// Where a question is: one tree, at one pause of the operation `at`.
pub data Spot { at: Size, scene: Size, tree: TreeKind }

pub data Answer { digit: Int, is_correct: Bool }

pub spec fn Answer.suits(self, question: Question?) -> Bool {
  question is some(asked)
    and 1 <= @digit <= asked.last_digit
    and @is_correct == (@digit == asked.right_digit)
}

pub data Quiz { answers: Map<Spot, Answer> = Map() }

pub fn Quiz.correct_count(self) -> Int { @answers.count((_, answer) => answer.is_correct) }

pub fn Quiz.mistakes(self) -> List<Spot> {
  @answers.filter_map((spot, answer) => if answer.is_correct { none } else { spot })
}
