// A permit is a list of allowances, each of which raises one kind of limit on the runs it names.

import ./limits { LimitKind }
import ./rules { permitted }
import ./truck { Pounds, Run }

// The runs that an allowance is for.
pub type Scope =
  // This run, and not the shorter ones inside it.
  | only(Run)
  // Each run of this many axles.
  | axle_count(Size)
  | every_run

// One line of a permit.
pub data Allowance { kind: LimitKind, scope: Scope, pounds: Pounds }

pub fn Allowance.names(self, kind: LimitKind, run: Run) -> Bool {
  @kind == kind and match @scope {
    :only(named) => run == named
    :axle_count(count) => run.size() == count
    :every_run => true
  }
}

// Returns what a local limit becomes under a permit.
pub fn relax(local: Pounds, kind: LimitKind, run: Run, permit: [Allowance]) -> Pounds {
  claim result == permitted(local, kind, run, permit)

  var pounds = local
  for allowance in permit {
    if allowance.names(kind, run) { pounds = max(pounds, allowance.pounds) }
  }

  pounds
}
