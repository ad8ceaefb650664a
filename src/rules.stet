// What it means for a truck to be legal. Claims are stated in these terms, which share no code with
// the checks.

import ./checks { Excess, Limit }
import ./limits { LimitKind, Limits, Row }
import ./permits { Allowance }
import ./truck { Inches, Run, Truck }

pub spec fn fits(row: Row, axle_count: Int, span: Int) -> Bool {
  row.axle_count == axle_count and row.min_span <= span
}

// Of the rows that fit a run, this is the one with the longest span.
pub spec fn table_row(rows: [Row], axle_count: Int, span: Int) -> Row? {
  claim if result is some(chosen) { rows.has(chosen) and fits(chosen, axle_count, span) }
  claim every row in rows {
    if fits(row, axle_count, span) { result is some(chosen) and row.min_span <= chosen.min_span }
  }

  last = rows.last() else return none
  earlier = table_row(rows[..rows.size - 1], axle_count, span)
  if not fits(last, axle_count, span) { return earlier }
  if earlier is some(row) and row.min_span >= last.min_span { earlier } else { last }
}

// Whether an axle is in the same group as the one behind it.
pub spec fn is_joined(spacings: [Inches], axle: Int, group_spacing: Int) -> Bool {
  0 <= axle < spacings.size and spacings[axle] <= group_spacing
}

pub spec fn are_two_tandems(spacings: [Inches], run: Run, group_spacing: Int) -> Bool {
  run.last == run.first + 3
    and not is_joined(spacings, run.first - 1, group_spacing)
    and is_joined(spacings, run.first, group_spacing)
    and not is_joined(spacings, run.first + 1, group_spacing)
    and is_joined(spacings, run.first + 2, group_spacing)
    and not is_joined(spacings, run.last, group_spacing)
}

pub spec fn local_limit(spacings: [Inches], run: Run, kind: LimitKind, limits: Limits) -> Int? {
  if run.last > spacings.size { return none }
  axle_count = run.last - run.first + 1
  gaps = spacings[run.first..run.last]
  match kind {
    :steer_axle => if axle_count == 1 and run.first == 0 { limits.steer_axle } else { none }
    :axle => if axle_count == 1 and run.first != 0 { limits.axle } else { none }
    :gross => if run.first == 0 and run.last == spacings.size { limits.gross } else { none }
    :group => {
      if any gap in gaps { gap > limits.group_spacing } { return none }
      row = table_row(limits.group_table, axle_count, gaps.sum()) else return none
      row.pounds
    }
    :bridge => {
      row = table_row(limits.bridge_table, axle_count, gaps.sum()) else return none
      if limits.two_tandems is some(exception)
          and gaps.sum() >= exception.min_span
          and are_two_tandems(spacings, run, limits.group_spacing) {
        return max(row.pounds, exception.pounds)
      }

      row.pounds
    }
  }
}

pub spec fn is_named(kind: LimitKind, run: Run, line: Allowance) -> Bool {
  line.kind == kind
    and (line.scope is :every_run
      or (line.scope is :axle_count(count) and run.last + 1 == run.first + count)
      or (line.scope is :only(named) and named.first == run.first and named.last == run.last))
}

// The highest of a local limit and the permit's figures for it.
pub spec fn permitted(local: Int, kind: LimitKind, run: Run, permit: [Allowance]) -> Int {
  claim result >= local
  claim every line in permit {
    if is_named(kind, run, line) { result >= line.pounds }
  }

  claim result == local
    or any line in permit { is_named(kind, run, line) and line.pounds == result }

  last = permit.last() else return local
  earlier = permitted(local, kind, run, permit[..permit.size - 1])
  if is_named(kind, run, last) { max(earlier, last.pounds) } else { earlier }
}

pub spec fn is_consistent(rows: [Row]) -> Bool {
  every a in rows {
    every b in rows {
      if a.axle_count == b.axle_count and a.min_span == b.min_span { a.pounds == b.pounds }
    }
  }
}

// Whether a row gives another limit for an earlier row's axle count and span.
pub spec fn conflicts(rows: [Row], at: Int) -> Bool {
  0 <= at < rows.size and any row in rows[..at] {
    row.axle_count == rows[at].axle_count
      and row.min_span == rows[at].min_span
      and row.pounds != rows[at].pounds
  }
}

pub spec fn is_covered(spacings: [Inches], run: Run, limits: Limits) -> Bool {
  any kind: LimitKind {
    kind != :gross and local_limit(spacings, run, kind, limits) is not none
  }
}

pub spec fn covers_every_run(spacings: [Inches], limits: Limits) -> Bool {
  every run: Run {
    if run.last <= spacings.size { is_covered(spacings, run, limits) }
  }
}

// Whether this weight would break any of the limits on a run.
pub spec fn is_too_much(
  weight: Int,
  spacings: [Inches],
  run: Run,
  limits: Limits,
  permit: [Allowance],
) -> Bool {
  any kind: LimitKind {
    local_limit(spacings, run, kind, limits) is some(local)
      and weight > permitted(local, kind, run, permit)
  }
}

// Of two limits that are equally low, the one with the lower number governs.
pub spec fn precedence(kind: LimitKind) -> Int {
  match kind {
    :steer_axle | :axle => 0
    :group => 1
    :bridge => 2
    :gross => 3
  }
}

// Whether this is one of the limits on a run, none is lower, and it wins any tie.
pub spec fn governs(
  limit: Limit,
  spacings: [Inches],
  run: Run,
  limits: Limits,
  permit: [Allowance],
) -> Bool {
  local_limit(spacings, run, limit.kind, limits) is some(local)
    and limit.pounds == permitted(local, limit.kind, run, permit)
    and limit.is_from_permit == (limit.pounds > local)
    and not is_too_much(limit.pounds, spacings, run, limits, permit)
    and every kind: LimitKind {
      if precedence(kind) < precedence(limit.kind)
          and local_limit(spacings, run, kind, limits) is some(other) {
        permitted(other, kind, run, permit) > limit.pounds
      }
    }
}

pub spec fn is_overweight(truck: Truck, run: Run, limits: Limits, permit: [Allowance]) -> Bool {
  run.last < truck.weights.size
    and is_too_much(
      truck.weights[run.first..run.last + 1].sum(),
      truck.spacings,
      run,
      limits,
      permit,
    )
}

pub spec fn is_legal(truck: Truck, limits: Limits, permit: [Allowance]) -> Bool {
  covers_every_run(truck.spacings, limits)
    and every run: Run { not is_overweight(truck, run, limits, permit) }
}

pub spec fn comes_before(a: Run, b: Run) -> Bool {
  a.first < b.first or (a.first == b.first and a.last < b.last)
}

// Whether they're in order of first axle and then of last, with no run listed twice.
pub spec fn are_in_order(excesses: [Excess]) -> Bool {
  every later in 0..excesses.size {
    every earlier in 0..later { comes_before(excesses[earlier].axles, excesses[later].axles) }
  }
}

// Whether every overweight run is listed, and all that's listed is true.
pub spec fn are_the_excesses(
  excesses: [Excess],
  truck: Truck,
  limits: Limits,
  permit: [Allowance],
) -> Bool {
  (every run: Run {
    if is_overweight(truck, run, limits, permit) {
      any excess in excesses { excess.axles == run }
    }
  })
    and every excess in excesses {
      is_overweight(truck, excess.axles, limits, permit)
        and governs(excess.limit, truck.spacings, excess.axles, limits, permit)
        and excess.weight == truck.weights[excess.axles.first..excess.axles.last + 1].sum()
        and excess.pounds_over == excess.weight - excess.limit.pounds
        and excess.pounds_over > 0
    }
}
