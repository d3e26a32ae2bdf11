// Fits the cubic spline that bends least through a running total, of either use or weight.
//
// A rate is the spline's slope: so much use, or so much weight, a day.
import ./equations { Equation, fixed_at, solve }
import ./short_intervals { is_short, joins_pool, trust }

// The days of one or more intervals in a row, and what they add to the total.
pub data Span { days: Int, amount: F64 }

// `rates` has the rate at the start of each span, and at the end of the last.
pub data Spline { spans: List<Span>, rates: List<F64> }

// Fits the long spans first, with the short ones pooled, and then the short ones in between.
pub fn through_spans(take spans: List<Span>, start_rate: F64?) -> Spline {
  pools = through_pools(spans, start_rate)
  var equations = least_bending(spans, start_rate), pool = 0, days = 0
  for at, span in spans {
    if not is_short(span.days) {
      equations[at] = fixed_at(pools.rates[pool])
      equations[at + 1] = fixed_at(pools.rates[pool + 1])
    }

    days += span.days
    if days == pools.spans[pool].days { (pool, days) = (pool + 1, 0) }
  }

  Spline { spans, rates: solve(equations) }
}

// Joins short spans in a row into ones that are just long enough, and perhaps a short rest.
pub fn through_pools(spans: [Span], start_rate: F64?) -> Spline {
  var pools = List<Span>()
  for span in spans {
    if edit pools.last() is some(pool) and joins_pool(span.days, pool.days) {
      pool.days += span.days
      pool.amount += span.amount
    } else {
      pools.push(span)
    }
  }

  rates = solve(least_bending(pools, start_rate))
  Spline { spans: pools, rates }
}

// A span with the average m, and the rates a and b at its ends, bends by
// ((a - b)^2 + 3 * trust * (a + b - 2m)^2) / days. With full trust, that's the natural spline.
fn least_bending(spans: [Span], start_rate: F64?) -> List<Equation> {
  var equations = List.filled(spans.size + 1, Equation {})
  for at, span in spans {
    (days, pull) = (F64(span.days), 3.0 * trust(span.days, longest_around(spans, at)))
    for end in at..=at + 1 {
      equations[end].own += (pull + 1.0) / days
      equations[end].total += 2.0 * pull * (span.amount / days) / days
    }

    equations[at].next = (pull - 1.0) / days
    equations[at + 1].previous = (pull - 1.0) / days
  }

  if start_rate is some(rate) { equations[0] = fixed_at(rate) }
  equations
}

fn longest_around(spans: [Span], at: Int) -> Int {
  max(spans[at].days, max(spans[max(at - 1, 0)].days, spans[min(at + 1, spans.size - 1)].days))
}
