// Improves a guess at a joint by Gauss-Newton steps, on errors that are measured in tolerances.
//
// The unknowns are the joint's parameters and each sample's coordinates within it. A step solves
// for the parameters alone, and each sample then settles by itself, so its time is linear.
import ../motion/geometry { Pose, Vector, vector }
import ../motion/input { Tolerance, allowance }
import ./linear { LeastSquares, Row, max_unknowns }
import ./twist { Twist }

// A search that's going anywhere needs far fewer steps than these.
const max_steps = 100
const max_settling_steps = 12
const max_halvings = 30

// The last stage's threshold is nearer to the tolerance than the allowance for rounding is.
const last_stage = 14

// A lower bound is only as exact as the minimum that it came from, so it has to be well over 1.
const hopeless_bound = 1.001

// How many poses `first_to_fit` takes on at a time.
const batch_size = 16

// The stage at which `first_to_fit` starts. A softer one would draw different guesses to the same
// miss.
const stiff_stage = 5

// The derivatives of a sample's error, by its coordinates and then by the joint's parameters.
pub type Slopes = [Twist; max_unknowns]

// A joint in a form that can be adjusted smoothly. Coordinates beyond its freedoms stay at zero.
pub trait Model: Owned + Copy {
  freedom_count(self) -> Int
  parameter_count(self) -> Int

  // The difference from a measured pose to the joint's pose at these coordinates.
  error(self, pose: Pose, coordinates: Vector) -> Twist

  // Fills in just the slopes by the coordinates.
  coordinate_slopes(self, pose: Pose, coordinates: Vector, edit slopes: Slopes)

  // Fills in the slopes that follow those.
  parameter_slopes(self, pose: Pose, coordinates: Vector, edit slopes: Slopes)

  // Returns the joint with one step added to each of its parameters.
  stepped(self, steps: [F64]) -> Self
}

// A joint, and each sample's coordinates within it.
pub data Estimate<M: Model> { model: M, coordinates: List<Vector> }

// What's being minimized. Each angle and distance costs its square, plus `penalty` times the square
// of its excess over `threshold`.
type Objective { tolerance: Tolerance, penalty: F64, threshold: F64 }

// A penalty starts far enough inside the tolerance that it adds 1 to the cost of an error that's on
// it.
fn Objective.new(tolerance: Tolerance, penalty: F64) -> Objective {
  Objective {
    tolerance,
    penalty,
    threshold: if penalty == 0.0 { F64.infinity() } else { 1.0 - 1.0 / penalty.sqrt() },
  }
}

// Returns an estimate that's downhill from `guess` and has every error within its tolerance. If it
// finds none, it returns the least-squares estimate.
//
// Least squares alone would miss joints that fit, since it lets one sample go out of tolerance to
// suit many others. So if it leaves any out, they're pulled in by a penalty that keeps growing.
pub fn refine<M: Model>(guess: Estimate<M>, poses: [Pose], tolerance: Tolerance) -> Estimate<M> {
  refine_by(guess, poses, tolerance, start => pull_in(start, poses, tolerance, 1))
}

// Like `refine`, but gives up sooner, for a search that tries many sets of poses that can't fit.
pub fn refine_briefly<M: Model>(
  guess: Estimate<M>,
  poses: [Pose],
  tolerance: Tolerance,
) -> Estimate<M> {
  refine_by(guess, poses, tolerance, start => fit_near(start, poses, tolerance))
}

// `pull` is given the least-squares estimate, if that leaves an error out and there's still hope.
fn refine_by<M: Model>(
  guess: Estimate<M>,
  poses: [Pose],
  tolerance: Tolerance,
  pull: fn(Estimate<M>) -> Estimate<M>?,
) -> Estimate<M> {
  objective = Objective(tolerance, 0.0)
  least_squares = objective.minimize(guess, poses)
  ErrorRange { worst, lower_bound } = objective.error_range(least_squares, poses)
  if worst <= 1.0 or lower_bound > hopeless_bound { return least_squares }
  pull(least_squares) else least_squares
}

// Like `refine`, but starts with a stiff penalty, and returns none if it finds nothing within the
// tolerances. Least squares would draw different guesses to the same place, and this doesn't.
pub fn refine_stiffly<M: Model>(
  guess: Estimate<M>,
  poses: [Pose],
  tolerance: Tolerance,
) -> Estimate<M>? {
  pull_in(guess, poses, tolerance, 3)
}

// Returns an estimate that has every error within its tolerance, from the first guess that leads to
// one. `place` takes a pose's index, and returns coordinates at which it fits, if there are any.
//
// A few poses are enough to rule out most guesses. So this works on a few, and adds the worst of
// the rest whenever those fit.
pub fn first_to_fit<M: Model>(
  guesses: [M],
  poses: [Pose],
  tolerance: Tolerance,
  place: fn(M, Int) -> Vector,
) -> Estimate<M>? {
  count = min(poses.size, batch_size)
  var chosen = List.filled_by(count, rank => rank * poses.size / count)
  for guess in guesses {
    loop {
      few = chosen.map(index => poses[index])
      start = Estimate { model: guess, coordinates: chosen.map(index => place(guess, index)) }
      partial = pull_in(start, few, tolerance, stiff_stage) else break
      coordinates = List.filled_by(poses.size, index => place(partial.model, index))
      var whole = Estimate { ..partial, coordinates }
      for rank, index in chosen { whole.coordinates[index] = partial.coordinates[rank] }

      // The chosen poses fit, so any outliers are new.
      outliers = worst_outliers(whole, poses, tolerance)
      if outliers.is_empty() { return whole }
      chosen.append(outliers)
    }
  }

  none
}

// Like `refine_stiffly`, but rules out a bad guess quickly, however many poses there are.
pub fn fit_near<M: Model>(guess: Estimate<M>, poses: [Pose], tolerance: Tolerance) -> Estimate<M>? {
  objective = Objective(tolerance, 10.0.powi(stiff_stage))
  first_to_fit([guess.model], poses, tolerance, (model, index) => {
    objective.settle(model, poses[index], guess.coordinates[index]).0
  })
}

// Refines an estimate that fits, which may only have been made to suit a few of the poses. Returns
// it as it was if the refined one doesn't fit.
pub fn improve<M: Model>(fitting: Estimate<M>, poses: [Pose], tolerance: Tolerance) -> Estimate<M> {
  refined = refine(fitting, poses, tolerance)
  if explains(refined, poses, tolerance) { refined } else { fitting }
}

pub fn explains<M: Model>(estimate: Estimate<M>, poses: [Pose], tolerance: Tolerance) -> Bool {
  worst_outliers(estimate, poses, tolerance).is_empty()
}

// Returns the indexes of up to a batch of the poses that are furthest out of tolerance.
fn worst_outliers<M: Model>(
  estimate: Estimate<M>,
  poses: [Pose],
  tolerance: Tolerance,
) -> List<Int> {
  var outliers = List<(F64, Int)>()
  for index, coordinates in estimate.coordinates {
    error = estimate.model.error(poses[index], coordinates).in_tolerances(tolerance)
    size = max(error.turn.length(), error.shift.length())
    if size > allowance { outliers.push((size, index)) }
  }

  outliers.sorted_by(outlier => outlier.0).last_items(batch_size).map(outlier => outlier.1)
}

fn pull_in<M: Model>(
  guess: Estimate<M>,
  poses: [Pose],
  tolerance: Tolerance,
  first_stage: Int,
) -> Estimate<M>? {
  var estimate = guess
  for stage in first_stage..=last_stage {
    objective = Objective(tolerance, 10.0.powi(stage))
    estimate = objective.minimize(estimate, poses)
    ErrorRange { worst, lower_bound } = objective.error_range(estimate, poses)
    if worst <= if stage == last_stage { allowance } else { 1.0 } { return estimate }
    if lower_bound > hopeless_bound { break }
  }

  none
}

// `worst` is the largest error. At an objective's minimum, no joint nearby has a largest error
// under `lower_bound`, since the estimate also minimizes the weighted mean square that it's the
// root of.
data ErrorRange { worst: F64, lower_bound: F64 }

fn Objective.error_range<M: Model>(self, estimate: Estimate<M>, poses: [Pose]) -> ErrorRange {
  var worst = 0.0, squares = 0.0, weights = 0.0
  for index, coordinates in estimate.coordinates {
    error = estimate.model.error(poses[index], coordinates).in_tolerances(@tolerance)
    for size in [error.turn.length(), error.shift.length()] {
      worst = max(worst, size)
      squares += @weight(size) * size * size
      weights += @weight(size)
    }
  }

  ErrorRange { worst, lower_bound: (squares / weights).sqrt() }
}

fn Objective.minimize<M: Model>(self, take guess: Estimate<M>, poses: [Pose]) -> Estimate<M> {
  // Within the tolerances, each angle and each distance costs at most 2.
  affordable = 4.0 * F64(poses.size)
  var (estimate, cost) = @settle_all(guess.model, guess.coordinates, poses)
  for _ in 0..max_steps {
    problem = @linearize(estimate, poses)
    is_hopeless = problem.gain() < 1e-4 * (cost - affordable)
    if is_hopeless or is_negligible(problem.gain(), cost) { break }
    (better, lower_cost) = @descend(estimate, cost, problem.solve(), poses) else break
    estimate = better
    cost = lower_cost
  }

  estimate
}

// Stopping well above the rounding of the cost keeps rounding from deciding which steps are taken.
fn is_negligible(gain: F64, cost: F64) -> Bool { gain <= 1e-9 * cost + 1e-18 }

// Takes the step, or else the largest of its halvings that lowers the cost.
fn Objective.descend<M: Model>(
  self,
  from: Estimate<M>,
  cost: F64,
  step: Row,
  poses: [Pose],
) -> (Estimate<M>, F64)? {
  var steps = copy step[from.model.freedom_count()..]
  for _ in 0..max_halvings {
    (trial, trial_cost) = @settle_all(from.model.stepped(steps), from.coordinates, poses)
    if trial_cost < cost { return (trial, trial_cost) }
    for edit part in steps { part /= 2.0 }
  }

  none
}

// Returns the equations for the next step of the joint's parameters.
fn Objective.linearize<M: Model>(self, estimate: Estimate<M>, poses: [Pose]) -> LeastSquares {
  model = estimate.model
  freedoms = model.freedom_count()
  unknowns = freedoms + model.parameter_count()
  var problem = LeastSquares(unknowns), slopes = [Twist {}; max_unknowns]
  for index, coordinates in estimate.coordinates {
    model.coordinate_slopes(poses[index], coordinates, edit slopes)
    model.parameter_slopes(poses[index], coordinates, edit slopes)
    @add_equations(edit problem, model.error(poses[index], coordinates), slopes[..unknowns])
    problem.eliminate_first(freedoms)
  }

  // A parameter that the samples leave open stays where it is.
  for unknown in freedoms..unknowns { problem.damp(unknown, 1e-9) }
  problem
}

// Settles each sample from its old coordinates, and returns the total cost too.
fn Objective.settle_all<M: Model>(
  self,
  take model: M,
  starts: [Vector],
  poses: [Pose],
) -> (Estimate<M>, F64) {
  var coordinates = List<Vector>(), total = 0.0
  for index, start in starts {
    (settled, cost) = @settle(model, poses[index], start)
    coordinates.push(settled)
    total += cost
  }

  (Estimate { model, coordinates }, total)
}

// Returns the coordinates near `start` at which one pose costs least, and that cost.
fn Objective.settle<M: Model>(self, model: M, pose: Pose, start: Vector) -> (Vector, F64) {
  freedoms = model.freedom_count()
  var coordinates = start, error = model.error(pose, start), slopes = [Twist {}; max_unknowns]
  for _ in 0..max_settling_steps {
    var problem = LeastSquares(freedoms)
    model.coordinate_slopes(pose, coordinates, edit slopes)
    @add_equations(edit problem, error, slopes[..freedoms])
    cost = @cost(error)
    solution = problem.solve()
    var step = vector(solution[0], solution[1], solution[2])

    // A step this small is safe, though the cost couldn't confirm it.
    if is_negligible(problem.gain(), cost) { return (coordinates + step, cost - problem.gain()) }

    for halvings in 0..=max_halvings {
      if halvings == max_halvings { return (coordinates, cost) }
      error = model.error(pose, coordinates + step)
      if @cost(error) < cost { break }
      step /= 2.0
    }

    coordinates += step
  }

  (coordinates, @cost(error))
}

fn Objective.cost(self, error: Twist) -> F64 {
  scaled = error.in_tolerances(@tolerance)
  @part_cost(scaled.turn.length()) + @part_cost(scaled.shift.length())
}

fn Objective.part_cost(self, size: F64) -> F64 {
  size * size + if size > @threshold { @penalty * (size - @threshold).powi(2) } else { 0.0 }
}

// Returns the weight at which a plain square has the same slope as the cost.
fn Objective.weight(self, size: F64) -> F64 {
  1.0 + if size > @threshold { @penalty * (size - @threshold) / size } else { 0.0 }
}

fn Objective.add_equations(self, edit problem: LeastSquares, error: Twist, slopes: [Twist]) {
  @add_part(edit problem, error, slopes, twist => twist.turn / @tolerance.angle)
  @add_part(edit problem, error, slopes, twist => twist.shift / @tolerance.distance)
}

// Adds the equations for the error's angle or for its distance, whichever `part` picks out.
fn Objective.add_part(
  self,
  edit problem: LeastSquares,
  error: Twist,
  slopes: [Twist],
  part: fn(Twist) -> Vector,
) {
  var rows = [[0.0; max_unknowns]; 3]
  for unknown, slope in slopes {
    scaled = part(slope)
    for axis in 0..3 { rows[axis][unknown] = scaled.component(axis) }
  }

  miss = part(error)
  size = miss.length()
  for axis in 0..3 {
    problem.add(rows[axis], -miss.component(axis), @weight(size))
  }

  // A penalty curves more steeply along the error than across it.
  if size > @threshold {
    var outward = [0.0; max_unknowns]
    for unknown, slope in slopes { outward[unknown] = part(slope).dot(miss) / size }
    problem.add(outward, 0.0, @penalty * @threshold / size)
  }
}
