// The local limit tables, and what they allow on a run of axles.

import ./rules { conflicts, is_consistent, local_limit, table_row }
import ./truck { Inches, Pounds, Run, Truck }

// A run can be under several kinds of limit at once. If two are equally low, the earlier kind here
// governs.
pub type LimitKind = steer_axle | axle | group | bridge | gross

// A run of this many axles may carry `pounds` if it spans at least `min_span` inches, unless a row
// with a longer `min_span` also fits it. Rows may be in any order.
pub data Row { axle_count: Int, min_span: Int, pounds: Pounds }
  where axle_count >= 2 and min_span >= 0

// Raises the bridge limit to `pounds` for two tandems in a row that span at least `min_span`.
pub data TandemException { min_span: Inches, pounds: Pounds }

pub data Limits {
  // For the front axle.
  steer_axle: Pounds,
  // For each of the other axles.
  axle: Pounds,
  // Neighbors that are at most this far apart are in the same group.
  group_spacing: Inches,
  // For each run that lies within one group, so a tandem's row also covers each pair in a tridem.
  group_table: List<Row>,
  // For every run.
  bridge_table: List<Row>,
  two_tandems: TandemException?,
  // For the whole truck.
  gross: Pounds,
}

// Returns the limit of one kind on a run, or none if that kind doesn't apply to it.
pub fn Limits.on(self, truck: Truck, run: Run, kind: LimitKind) -> Pounds? {
  require truck.has(run)
  claim result == local_limit(truck.spacings, run, kind, self)

  match kind {
    :steer_axle => if run.last == 0 { @steer_axle } else { none }
    :axle => if run.size() == 1 and run.first > 0 { @axle } else { none }
    :group => @group_limit(truck, run)
    :bridge => @bridge_limit(truck, run)
    :gross => if run.size() == truck.weights.size { @gross } else { none }
  }
}

fn Limits.group_limit(self, truck: Truck, run: Run) -> Pounds? {
  require truck.has(run)

  if not truck.is_in_one_group(run, @group_spacing) { return none }
  look_up(@group_table, run.size(), truck.span(run))
}

fn Limits.bridge_limit(self, truck: Truck, run: Run) -> Pounds? {
  require truck.has(run)

  span = truck.span(run)
  pounds = try look_up(@bridge_table, run.size(), span)
  exception = @two_tandems else return pounds
  is_excepted = span >= exception.min_span and truck.is_two_tandems(run, @group_spacing)
  if is_excepted { max(pounds, exception.pounds) } else { pounds }
}

fn look_up(rows: [Row], axle_count: Int, span: Int) -> Pounds? {
  claim result == table_row(rows, axle_count, span)?.pounds

  var best: Row? = none
  for at, row in rows {
    invariant best == table_row(rows[..at], axle_count, span)

    if row.axle_count != axle_count or row.min_span > span { continue }
    if best is some(other) and other.min_span >= row.min_span { continue }
    best = row
  }

  best?.pounds
}

// Returns the position of the first row that gives another limit for an earlier row's axle count
// and span.
pub fn find_conflict(rows: [Row]) -> Size? {
  claim (result is none) == is_consistent(rows)
  claim if result is some(at) { conflicts(rows, at) }

  var seen = Map<(Int, Int), Pounds>()
  for at, row in rows {
    invariant every done in rows[..at] { seen.get((done.axle_count, done.min_span)) == done.pounds }
    invariant every key, pounds in seen {
      any done in rows[..at] {
        key == (done.axle_count, done.min_span) and pounds == done.pounds
      }
    }

    if seen.get_or_insert((row.axle_count, row.min_span), row.pounds) != row.pounds { return at }
  }

  none
}
