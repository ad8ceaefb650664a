// A truck as the scales see it, and the runs and groups that its axles form.

// Weights and distances go up to what a C int holds.
pub type Pounds = Int where 1 <= it <= 2_147_483_647
pub type Inches = Int where 1 <= it <= 2_147_483_647

// The axles that are on the ground, from front to back. Leave out one that's raised.
pub data Truck {
  weights: List<Pounds>,
  // From the center of each axle to the center of the next.
  spacings: List<Inches>,
} where spacings.size + 1 == weights.size

// Consecutive axles, including both ends. The front axle is 0.
pub data Run { first: Size, last: Size } where first <= last

// Axles that are close enough to count as one unit, such as a tandem, or an axle that stands alone.
pub data Group { axles: Run, weight: Int }

pub fn Run.size(self) -> Int { @last - @first + 1 }

pub fn Truck.has(self, run: Run) -> Bool { run.last < @weights.size }

pub fn Truck.total_weight(self) -> Int { @weights.sum() }

pub fn Truck.weight_on(self, run: Run) -> Int {
  require @has(run)

  @weights[run.first..run.last + 1].sum()
}

// Returns the distance from a run's first axle to its last.
pub fn Truck.span(self, run: Run) -> Int {
  require @has(run)

  @spacings[run.first..run.last].sum()
}

spec fn is_group(truck: Truck, group: Group, group_spacing: Int) -> Bool {
  Run { first, last } = group.axles
  last <= truck.spacings.size
    and group.weight == truck.weights[first..last + 1].sum()
    and (every axle in first..last { truck.spacings[axle] <= group_spacing })
    and (last == truck.spacings.size or truck.spacings[last] > group_spacing)
}

// Splits the axles wherever two neighbors are more than `group_spacing` apart.
pub fn Truck.groups(self, group_spacing: Inches) -> List<Group> {
  // The groups go from the front axle to the back one, each beginning where another ends.
  claim result.size > 0 and result[0].axles.first == 0
  claim result[result.size - 1].axles.last == @spacings.size
  claim every i in 1..result.size { result[i].axles.first == result[i - 1].axles.last + 1 }
  claim every group in result { is_group(self, group, group_spacing) }

  var groups = List<Group>(), first = 0
  for last in 0..@weights.size {
    if last < @spacings.size and @spacings[last] <= group_spacing { continue }
    axles = Run { first, last }
    groups.push(Group { axles, weight: @weight_on(axles) })
    first = last + 1
  }

  groups
}

pub fn Truck.is_in_one_group(self, run: Run, group_spacing: Inches) -> Bool {
  require @has(run)

  @spacings[run.first..run.last].all(spacing => spacing <= group_spacing)
}

// Returns whether a run is exactly two whole groups of two axles each.
pub fn Truck.is_two_tandems(self, run: Run, group_spacing: Inches) -> Bool {
  require @has(run)

  run.size() == 4
    and @is_whole_group(Run { first: run.first, last: run.first + 1 }, group_spacing)
    and @is_whole_group(Run { first: run.first + 2, last: run.last }, group_spacing)
}

fn Truck.is_whole_group(self, run: Run, group_spacing: Inches) -> Bool {
  require @has(run)

  @is_in_one_group(run, group_spacing)
    and (run.first == 0 or @spacings[run.first - 1] > group_spacing)
    and (run.last == @spacings.size or @spacings[run.last] > group_spacing)
}
