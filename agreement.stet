// Compares estimates of one derivative, from the sides of a point or from its quadrants.

// Errors that are within this factor of each other make a close contest.
const close_ratio = 4.0

pub trait Uncertain { value_and_error(self) -> (F64, F64) }

// Whether two estimates differ by more than their errors added together.
pub fn disagree<T: Uncertain>(a: T, b: T) -> Bool {
  (a_value, a_error) = a.value_and_error()
  (b_value, b_error) = b.value_and_error()
  (a_value - b_value).abs() > a_error + b_error
}

// A central stencil is usually the most accurate, so it wins a close contest. It loses near an
// edge, which cramps its steps, and where it steps over something that a one-sided stencil saw.
pub fn is_preferable<T: Uncertain>(central: T, others: [T]) -> Bool {
  others.all(
    other => not disagree(central, other) and error_of(central) <= close_ratio * error_of(other)
  )
}

fn error_of<T: Uncertain>(estimate: T) -> F64 { estimate.value_and_error().1 }
