// A call's answer or refusal as a value, so that two calls can be compared.
import convex { Problem }

pub type Outcome<T> = answer(T) | refusal(Problem)

pub fn outcome<T: Owned>(attempt: fn() -> T fails Problem) -> Outcome<T> {
  answer = attempt() catch problem { return :refusal(problem) }
  :answer(answer)
}

pub fn refusal(attempt: fn() fails Problem) -> Problem? {
  attempt() catch problem { return problem }
  none
}
