// The price of a call option, which levels off to 0 on one side and to a straight line on the
// other.

import derivatives { Bounds, Derivative }
import math { pi }
import derivatives/partials { Second }
import ./helpers { covers, mixed_of }

const strike = 100.0
const interest = 0.03

data Call { spot: F64, volatility: F64, days: F64 }

fn Call.new(spot: F64, volatility: F64, days: F64) -> Call { Call { spot, volatility, days } }

fn Call.years(self) -> F64 { @days / 365.0 }

fn Call.spread(self) -> F64 { @volatility * @years().sqrt() }

fn Call.discounted_strike(self) -> F64 { strike * (-interest * @years()).exp() }

// Returns how many standard deviations a spot price is above the strike.
fn Call.deviations(self, spot: F64) -> F64 {
  ((spot / strike).ln() + (interest + @volatility.powi(2) / 2.0) * @years()) / @spread()
}

fn Call.price(self, spot: F64) -> F64 {
  d = @deviations(spot)
  spot * normal(d) - @discounted_strike() * normal(d - @spread())
}

fn normal(z: F64) -> F64 { (-z / 2.0.sqrt()).erfc() / 2.0 }

fn Call.estimate(self, order: Int) -> Derivative {
  derivatives.estimate(spot => @price(spot), @spot, order, Bounds { low: 0.0 })
}

// Returns the slope for order 1, and the second derivative for order 2.
fn Call.truth(self, order: Int) -> F64 {
  d = @deviations(@spot)
  if order == 1 { return normal(d) }
  (-d * d / 2.0).exp() / ((2.0 * pi).sqrt() * @spot * @spread())
}

// This is the limit that README.md gives. In the money, the price is above its line by the price of
// a put.
fn Call.is_lost_in_rounding(self) -> Bool {
  d = @deviations(@spot)
  put = @discounted_strike() * normal(@spread() - d) - @spot * normal(-d)
  price = @price(@spot)
  min(price, put) < 100.0 * F64.epsilon() * max(price, F64.smallest_normal())
}

test "every row of a table of prices is smooth, with the truth within its error" {
  set_time_limit(120s)
  volatility = each(0.1, 0.2, 0.4)
  days = each(1.0, 2.0, 7.0, 14.0, 30.0, 90.0)
  order = each(1, 2)
  for spot in 50..=200 {
    call = Call(F64(spot), volatility, days)
    result = call.estimate(order)
    expect result is :smooth(_)
    expect covers(result, call.truth(order)) or call.is_lost_in_rounding()
  }
}

test "a price that has all but reached its line has a slope" {
  expect covers(Call(110.0, 0.2, 2.0).estimate(1), 0.9999999999463722, 1e-8)
}

test "a price that has all but reached its line has no kink" {
  expect covers(Call(130.0, 0.2, 14.0).estimate(1), 0.9999999999924609, 1e-8)
}

test "a price that has all but reached its line still curves" {
  expect covers(Call(107.0, 0.2, 1.0).estimate(2), 2.7817722373e-10, 1e-6)
}

test "at the money, the estimates are as accurate as any" {
  expect covers(Call(100.0, 0.2, 30.0).estimate(1), 0.5285688375454997, 1e-11)
  expect covers(Call(100.0, 0.2, 30.0).estimate(2), 0.06939854938306252, 1e-10)
}

test "a tiny price has derivatives" {
  expect covers(Call(80.0, 0.1, 14.0).estimate(2), 3.5854020143e-29, 1e-6)
  expect covers(Call(51.0, 0.4, 1.0).estimate(1), 4.99370023475839e-227, 1e-230)
}

// Returns the Hessian in the spot price and the volatility, of a price that's rounded to this unit.
fn Call.hessian(self, unit: F64) -> List<List<Second>> {
  partials.hessian(
    p => {
      price = Call(p[0], p[1], @days).price(p[0])
      if unit == 0.0 { price } else { (price / unit).round() * unit }
    },
    [@spot, @volatility],
    [Bounds { low: 0.0 }, Bounds { low: 0.01 }],
    unit / 2.0,
  )
}

fn Call.mixed_truth(self) -> F64 {
  d = @deviations(@spot)
  -(-d * d / 2.0).exp() / (2.0 * pi).sqrt() * (d - @spread()) / @volatility
}

test "spot against volatility is smooth all over the table, with the truth within its error" {
  set_time_limit(120s)
  volatility = each(0.1, 0.2, 0.4)
  days = each(1.0, 7.0, 30.0, 90.0)
  for spot in 50..=200 by 3 {
    call = Call(F64(spot), volatility, days)
    rows = call.hessian(0.0)
    expect rows[0][1] is :mixed(:smooth(_))
    expect covers(mixed_of(rows), call.mixed_truth()) or call.is_lost_in_rounding()
  }
}

test "spot against volatility covers the truth for a price in cents, near the money" {
  set_time_limit(120s)
  volatility = each(0.2, 0.4)
  days = each(90.0, 365.0)
  for spot in 85..=115 {
    call = Call(F64(spot), volatility, days)
    expect covers(mixed_of(call.hessian(0.01)), call.mixed_truth())
  }
}
