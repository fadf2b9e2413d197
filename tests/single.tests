// Tries functions that work in single precision, whose values come in stairs.

import derivatives { estimate }
import ./helpers { covers }

fn single(x: F64) -> F64 { F64(F32(x)) }

fn single_sin(x: F64) -> F64 { single(single(x).sin()) }

test "a wave has its slope far from 0, where rounding the point makes tall stairs" {
  expect covers(estimate(single_sin, 527.8465), 527.8465.cos(), 0.1)
}

test "a wave on a high level has its slope, though the first step holds few stairs" {
  expect covers(estimate(t => single(265404.9 + t.sin()), -1.1819), 1.1819.cos())
}
