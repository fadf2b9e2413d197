// A request for a derivative along a line, and one attempt at it, which is a search down some
// steps.

import ./derivatives { Estimate, Kink, Problem }
import ./line { Line }

pub data Request { path: read Line, order: Int, noise: F64 }

// What an attempt came to. A point that's not finite is named by its t.
pub type Finding = smooth(Estimate) | kink(Kink) | problem(Problem)

pub fn Request.with_more_noise(self, more: F64) -> Request {
  Request { ..self, noise: @noise + more }
}

// In each of these, `along` is the function of t.
pub fn Request.at_usual_steps<E>(self, along: fn(F64) -> F64 fails E) -> Finding fails E {
  @attempt(along, @path.coarse_grain, @path.usual_steps())
}

// These steps may go down as far as the finest variable can. They begin with the usual ones, so
// those calls aren't made again.
pub fn Request.at_fine_steps<E>(self, along: fn(F64) -> F64 fails E, steps: [F64]) -> Finding
    fails E {
  @attempt(along, @path.fine_grain, steps)
}

// A search expects rounding in proportion to its point. So it's given `grain + t` in place of t.
pub fn Request.attempt<E>(self, along: fn(F64) -> F64 fails E, grain: F64, steps: [F64]) -> Finding
    fails E {
  derivative = derivatives.estimate_down(
    position => along(offset_at(position, grain, steps, @order)),
    grain,
    @order,
    @path.bounds(grain),
    @noise,
    steps.map(step => if (grain + step).is_finite() { (grain + step) - grain } else { step }),
  ) catch Problem(problem) {
    :not_finite(position) = problem else return :problem(problem)
    return :problem(:not_finite(offset_at(position, grain, steps, @order)))
  }

  match derivative {
    :smooth(found) => :smooth(found)
    :kink(kink) => :kink(kink)
  }
}

// Returns the t that a search's point stands for. The grain has rounded an uneven step, but by no
// more than the search expects of any point.
fn offset_at(position: F64, grain: F64, steps: [F64], order: Int) -> F64 {
  t = position - grain
  for count in 1..=max(order, 2) {
    multiple = F64(count).copysign(t)
    if steps.first_where(step => grain + multiple * ((grain + step) - grain) == position)
        is some(step) {
      return multiple * step
    }
  }

  t
}
