// How well a trial joint suits each of the poses, and how to fit it again to some of them.
import ../joints/fit { measure }
import ../joints/joint { Joint, amount_in }
import ../motion/geometry { Pose }
import ../motion/heading { Heading }
import ../motion/input { Tolerance, allowance }
import ../search/ball { Ball }
import ../search/describe { Proposal, as_track, describe_ball, describe_track }
import ../search/solver { Estimate, refine_briefly }
import ../search/steps { longest_step, step_orders }
import ../search/swing { as_swing }
import ./draft { Draft }
import ./limits { StrayLimits, are_within }
import ./passing { Window }
import ./placing { Placing, nearest_placing }
import ./subsets { marked, only, thinned }

// A joint that's fitted to a few samples can be this many tolerances from other true ones.
pub const near_error = 3.0

// There's still some hope of explaining a sample that's this many tolerances away.
pub const hopeful_error = 15.0

// A sample that's this many tolerances away says no more about a joint by being further.
pub const far_error = 100.0

// Over this many samples, the searches skip slow steps that are very unlikely to help.
pub const long_recording = 600

// Among this few samples, those that are near can be too few to say where the others should be.
pub const few_samples = 32

// `refitted` starts with this many of its samples, and then adds a batch of the worst at a time.
pub const core_size = 96
const batch_size = 16
const max_batches = 8

// A joint, and the index of a pose that's about at its home. If there's a heading, the joint is
// along it, and every new fit is held to it.
pub data Trial { joint: Joint, first: Int, heading: Heading? = none }

pub data Survey { joint: Joint, placings: List<Placing>, heading: Heading? }

pub fn Survey.new(trial: Trial, poses: [Pose], tolerance: Tolerance) -> Survey {
  claim result.heading == trial.heading

  joint = trial.joint
  :screw(axis, _) = joint.geometry else {
    window = Window.around(0.0)
    placings = poses.map(pose => nearest_placing(joint, pose, window, tolerance))
    return Survey { joint, placings, heading: trial.heading }
  }

  [given, by_height] = step_orders(axis.direction, poses)
  one = followed(trial, given, poses, tolerance)
  other = followed(trial, by_height, poses, tolerance)
  if other.count_within(near_error) > one.count_within(near_error) { other } else { one }
}

// Counts a screw's whole turns outward from home, a step at a time in this order.
fn followed(trial: Trial, order: [Int], poses: [Pose], tolerance: Tolerance) -> Survey {
  start = order.find(trial.first) else panic("an order has every index")
  var placings = List.filled(poses.size, Placing { position: :angle(0.0), error: F64.infinity() })
  for way in [copy order[start..], order[..start].reversed()] {
    var last = 0.0
    for index in way {
      window = Window.around(last, longest_step(tolerance))
      placings[index] = nearest_placing(trial.joint, poses[index], window, tolerance)
      if placings[index].error <= hopeful_error { last = amount_in(placings[index].position) }
    }
  }

  Survey { joint: trial.joint, placings, heading: trial.heading }
}

// Marks the samples whose errors are at most this many tolerances.
pub fn Survey.within(self, limit: F64) -> List<Bool> {
  @placings.map(placing => placing.error <= limit * allowance)
}

pub fn Survey.count_within(self, limit: F64) -> Int {
  @placings.count(placing => placing.error <= limit * allowance)
}

// Marks the samples that the joint explains.
pub fn Survey.is_kept(self) -> List<Bool> { @within(1.0) }

pub fn Survey.kept_count(self) -> Int { @count_within(1.0) }

pub fn Survey.stray_count(self) -> Int { @placings.size - @kept_count() }

// Whether the strays are within both limits.
pub fn Survey.meets(self, limits: StrayLimits) -> Bool { are_within(@is_kept(), limits) }

// Orders samples from the nearest to the furthest. Errors are rounded, so that ties stay ties.
pub fn Survey.nearest_first(self, indexes: [Int]) -> List<Int> {
  indexes.sorted_by(index => (@placings[index].error.ln() * 1000.0).round())
}

pub fn Survey.draft(self) -> Draft {
  positions = @placings.map(placing => {
    if placing.error <= allowance { some(placing.position) } else { none }
  })

  Draft { joint: @joint, positions, heading: @heading }
}

// Looks for a joint that explains all of the members, and otherwise surveys the one that it ended
// with. Takes at least one member.
//
// A few samples are enough to rule out most sets. So this works on a few, and adds the worst of the
// rest whenever those fit.
pub fn Survey.refitted(self, is_member: [Bool], poses: [Pose], tolerance: Tolerance) -> Survey {
  claim result.heading == @heading

  members = marked(is_member)
  var is_core = List.filled(poses.size, false), survey = copy self
  for index in thinned(members, core_size) { is_core[index] = true }
  for _ in 0..max_batches {
    (joint, fits) = @joint_for(is_core, poses, tolerance) else break
    first = is_core.find(true) else panic("there is a member")
    survey = Survey(Trial { joint, first, heading: @heading }, poses, tolerance)
    missed =
      members.filter(index => not is_core[index] and survey.placings[index].error > allowance)
    if not fits or missed.is_empty() { break }
    for index in survey.nearest_first(missed).last_items(batch_size) { is_core[index] = true }
  }

  survey
}

// Returns a joint for the marked samples, with the first at home, and whether it explains them.
fn Survey.joint_for(self, is_core: [Bool], poses: [Pose], tolerance: Tolerance) -> (Joint, Bool)? {
  few = only(poses, is_core)
  proposal = if @joint.geometry is :ball(center) {
    ball = Ball(center, @joint.home.turn.inverse().rotate(center - @joint.home.at), tolerance)
    coordinates = few.map(pose => ball.nearest_correction(pose, tolerance))

    // Steps of the center and the pivot would only crawl on a long arm, as on one that imitates a
    // slide.
    if as_swing(ball, few, tolerance) is some(swing) {
      refined = refine_briefly(Estimate { model: swing, coordinates }, few, tolerance)
      describe_ball(Estimate { model: refined.model.ball(), coordinates: refined.coordinates }, few)
    } else {
      describe_ball(refine_briefly(Estimate { model: ball, coordinates }, few, tolerance), few)
    }
  } else {
    // Starting from here also keeps a screw's whole turns, which a few samples don't show.
    positions = only(@placings, is_core).map(placing => placing.position)
    track = try as_track(Proposal { joint: @joint, positions }, tolerance, @heading)
    try describe_track(refine_briefly(track, few, tolerance))
  }

  (proposal.joint, measure(proposal.joint, proposal.positions, few).is_within(tolerance))
}
