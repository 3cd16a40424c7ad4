// Compares the package with the slow, simple sparse grid in reference.tests.
import random
import sparsegrid { Axis }
import ./reference { Dial, Point, Trial, notched_dial, position_at }

// These have 9, 5 and 3 positions, so a campaign can measure them all.
const small_rig: List<Dial> = [
  Dial { axis: Axis { low: 20.0, high: 60.0, min_step: 5.0 }, finest: 3 },
  Dial { axis: Axis { low: -0.3, high: 0.5, min_step: 0.2 }, finest: 2 },
  Dial { axis: Axis { low: 0.1, high: 0.5, min_step: 0.15 }, finest: 1 },
]

fn small_point(i: Int) -> Point {
  [position_at(i % 9, 3), position_at(i / 9 % 5, 2), position_at(i / 45, 1)]
}

type Small = Int where 0 <= it < 8

type Step =
  | suggest(Small, Small)
  | suggest_with_noise(Small, Small, Small)
  | record_pending(Small, i8)
  | record_any(u8, i8)
  | drop_pending(Small)
  | drop_any(u8)
  | predict(u8, u8, u8)
  | resume
  | resume_shuffled(u8)

fn take_step(edit trial: Trial, step: Step) {
  match step {
    :suggest(count, min_surprise) => trial.suggest(count, F64(min_surprise))
    :suggest_with_noise(count, min_surprise, noise) =>
      trial.suggest(count, F64(min_surprise), F64(noise) / 2.0)
    :record_pending(pick, drag) => {
      pending = trial.pending
      if not pending.is_empty() { trial.record(pending[pick % pending.size], F64(drag)) }
    }
    :record_any(pick, drag) => { trial.record(small_point(Int(pick) % 135), F64(drag)) }
    :drop_pending(pick) => {
      pending = trial.pending
      if not pending.is_empty() { trial.drop(pending[pick % pending.size]) }
    }
    :drop_any(pick) => trial.drop(small_point(Int(pick) % 135))
    :predict(a, b, c) => trial.predict([a, b, c].map(n => F64(n) / 255.0))
    :resume => trial.resume()
    :resume_shuffled(seed) => {
      var rng = random.new(seed)
      trial.resume_shuffled(edit rng)
    }
  }

  trial.expect_same_lists()
}

test "any calls agree with the model" (steps: List<Step>) {
  var trial = Trial.new(small_rig)
  for step in steps { take_step(edit trial, step) }
  trial.expect_every_measurement_back()
}

// Generated lists are too short to fill the grid, so this keeps going until it's full.
test "a whole campaign agrees with the model" {
  var rng = random.new(each(0..12)), trial = Trial.new(small_rig)
  for _ in 0..5000 {
    drag = i8(rng.between(-6, 6))
    byte = u8(rng.below(256))
    take_step(edit trial, match rng.below(8) {
      0 => :suggest(rng.below(8), rng.below(8))
      1..=3 => :record_pending(rng.below(8), drag)
      4..=6 => :record_any(byte, drag)
      else => :predict(byte, u8(rng.below(256)), u8(rng.below(256)))
    })

    if trial.grid.size() == 135 { break }
  }

  var full = copy trial.grid
  expect full.size() == 135 and full.suggest(1).is_empty()
  trial.expect_every_measurement_back()
}

// The ranges of the deep axes are powers of two wide, so that converting a value rounds nothing.
const dials = small_rig + [
  Dial { axis: Axis { low: 0.0, high: 1.0 }, finest: 30 },
  Dial { axis: Axis { low: -8.0, high: 8.0, min_step: 0.01 }, finest: 10 },
  Dial { axis: Axis { low: 20.0, high: 84.0, min_step: 1.0 }, finest: 6 },
]

// Noise spreads the tests evenly, while a jump draws them down to the deepest level.
type Surface = noise | jump | mostly_flat

fn drag_at(surface: Surface, trial: Trial, point: Point, edit rng: random.Rng) -> F64 {
  match surface {
    :noise => F64(rng.between(-6, 6))
    :jump => if trial.model.shares_of(point)[point.size - 1] > 0.61 {
      100.0
    } else {
      F64(point[0].level)
    }
    :mostly_flat => if rng.chance(0.05) { 3.0 } else { 0.0 }
  }
}

// Returns a point that's a step or two from a measured one, which may or may not have its parents.
fn stray_point(trial: Trial, edit rng: random.Rng) -> Point {
  var point = rng.choice(trial.model.surpluses.keys()) else trial.model.center()
  for _ in 0..rng.below(3) { point = rng.choice(trial.model.children(point)) else break }
  point
}

// Drops some pending tests, tries to drop a few others, and runs a dropped one after all.
fn drop_some(edit trial: Trial, surface: Surface, edit rng: random.Rng) {
  var points = trial.pending.filter(_ => rng.chance(0.2))
  points.push(stray_point(trial, edit rng))
  if rng.choice(trial.dropped) is some(again) { points.push(again) }
  rng.shuffle(edit points)
  for point in points {
    trial.drop(point)
    trial.expect_same_lists()
  }

  if rng.chance(0.4) and rng.choice(trial.dropped) is some(point) {
    expect trial.record(point, drag_at(surface, trial, point, edit rng)) is none
  }
}

// Runs a campaign that skips some tests, adds some of its own and is resumed now and then.
fn run_campaign(
  rig: [Dial],
  surface: Surface,
  rounds: Int,
  edit rng: random.Rng,
  has_drops: Bool = false,
  has_noise: Bool = false,
) -> Trial {
  var trial = Trial.new(rig)
  for _ in 0..rounds {
    // A surprise often counts in one batch and not in the next, while its tests are still waiting.
    noise = if has_noise { [0.0, 0.0, 0.5, 1.0, 1.5, 2.0, 3.0][rng.below(7)] } else { 0.0 }
    trial.suggest(rng.below(12), if rng.chance(0.2) { F64(rng.below(4)) } else { 0.0 }, noise)
    if has_drops { drop_some(edit trial, surface, edit rng) }
    var points = trial.pending.filter(_ => rng.chance(0.8))
    points.push(stray_point(trial, edit rng))
    rng.shuffle(edit points)
    for point in points {
      if trial.record(point, drag_at(surface, trial, point, edit rng)) is some(parent) {
        trial.record(parent, drag_at(surface, trial, parent, edit rng))
      }
    }

    if rng.chance(0.1) { trial.resume() }
    trial.expect_same_lists()

    // The second setting is close to a measured one, where the finest hats are.
    scattered = rig.map(_ => F64(rng.below(1 << 40)) / F64(1 << 40))
    trial.predict(scattered)
    near = stray_point(trial, edit rng)
    shares = trial.model.shares_of(near)
    trial.predict(List.filled_by(rig.size, axis => {
      nudge = F64(rng.between(-15, 15)) / F64(16 << near[axis].level)
      (shares[axis] + nudge).clamp(0.0, 1.0)
    }))
  }

  trial.expect_every_measurement_back()
  trial
}

// Axes are converted four at a time, an atlas has up to 12, and those that are 32 apart share bits.
test "campaigns on any number of axes agree with the model" {
  set_time_limit(120s)
  axis_count = each(1, 2, 4, 5, 8, 9, 12, 13, 34)
  var rng = random.new(axis_count)
  rig = List.filled_by(axis_count, axis => dials[(axis + 3) % dials.size])
  expect run_campaign(rig, each(Surface.all), 60, edit rng).grid.size() > 150
}

test "a campaign that chases a jump to the deepest level agrees with the model" {
  set_time_limit(120s)
  var rng = random.new(1)
  trial = run_campaign(dials[each(0..=3)..4], :jump, 120, edit rng)
  expect trial.model.surpluses.any((point, _) => point[point.size - 1].level == 30)
}

test "generated campaigns agree with the model" (surface: Surface, seed: u16) {
  var rng = random.new(seed)
  rig = List.filled_by(rng.between(1, 7), _ => dials[rng.below(dials.size)])
  _ = run_campaign(rig, surface, 20, edit rng)
}

// The gaps differ by up to a hundredfold, and few of the values are short in binary.
fn uneven_dial(count: Size, edit rng: random.Rng) -> Dial {
  var values = [F64(rng.between(-50, 50)) / 10.0].map(it => it)
  while values.size < count {
    values.push(values[values.size - 1] + F64(rng.between(1, 100)) / 10.0)
  }

  notched_dial(values)
}

// At least one axis is notched, and it may be any of them.
fn mixed_rig(axis_count: Size, edit rng: random.Rng) -> List<Dial> {
  var rig = List.filled_by(axis_count, axis => {
    if axis > 0 and rng.chance(0.4) { return copy dials[rng.below(dials.size)] }
    uneven_dial(rng.between(2, if rng.chance(0.5) { 6 } else { 70 }), edit rng)
  })

  rng.shuffle(edit rig)
  rig
}

test "a whole campaign on any number of notches agrees with the model" {
  count = each(2..=35)
  var rng = random.new(count)
  rig = [uneven_dial(count, edit rng), uneven_dial(2 + count % 3, edit rng)]
  expect run_campaign(rig, :noise, 60, edit rng).grid.size() == count * (2 + count % 3)
}

test "campaigns on any mix of notched and plain axes agree with the model" {
  set_time_limit(120s)
  axis_count = each(2, 4, 5, 9, 12, 13, 34)
  var rng = random.new(axis_count)
  rig = mixed_rig(axis_count, edit rng)
  _ = run_campaign(rig, each(Surface.all), 40, edit rng)
}

test "generated campaigns on notches agree with the model" (surface: Surface, seed: u16) {
  var rng = random.new(seed)
  rig = mixed_rig(rng.between(1, 7), edit rng)
  _ = run_campaign(rig, surface, 20, edit rng)
}

test "campaigns that drop tests agree with the model" {
  set_time_limit(120s)
  axis_count = each(2, 4, 5, 13)
  var rng = random.new(axis_count)
  trial =
    run_campaign(mixed_rig(axis_count, edit rng), each(Surface.all), 60, edit rng, has_drops: true)
  expect trial.grid.size() > 20 and not trial.dropped.is_empty()
}

test "generated campaigns that drop tests agree with the model" (surface: Surface, seed: u16) {
  var rng = random.new(seed)
  rig = mixed_rig(rng.between(1, 7), edit rng)
  _ = run_campaign(rig, surface, 20, edit rng, has_drops: true)
}

test "campaigns whose stated noise changes from batch to batch agree with the model" {
  set_time_limit(120s)
  axis_count = each(2, 3, 4, 5, 13)
  var rng = random.new(axis_count + 100 * each(0..3))
  rig = mixed_rig(axis_count, edit rng)
  _ = run_campaign(rig, each(Surface.all), 60, edit rng, each(false, true), has_noise: true)
}

test "generated campaigns with stated noise agree with the model" (surface: Surface, seed: u16) {
  var rng = random.new(seed)
  rig = mixed_rig(rng.between(1, 7), edit rng)
  _ = run_campaign(rig, surface, 20, edit rng, rng.chance(0.5), has_noise: true)
}

test "measurements in any order resume to the same predictions" (surface: Surface, seed: u16) {
  var rng = random.new(seed)
  rig = mixed_rig(rng.between(1, 7), edit rng)
  var trial = run_campaign(rig, surface, rng.below(20), edit rng, has_drops: true)
  before = copy trial.grid
  trial.resume_shuffled(edit rng)
  trial.expect_same_lists()
  trial.expect_every_measurement_back()
  trial.suggest(30, 0.0)
  if before.size() == 0 { return }
  for _ in 0..10 {
    setting = rig.map(dial => dial.axis.low + rng.float() * (dial.axis.high - dial.axis.low))
    expect trial.grid.predict(setting) == before.predict(setting)
  }
}

test "a list with gaps is refused just for a parent that it lacks" (surface: Surface, seed: u16) {
  var rng = random.new(seed)
  trial = run_campaign(mixed_rig(rng.between(1, 7), edit rng), surface, rng.below(12), edit rng)
  for _ in 0..5 { trial.resume_with_gaps(edit rng) }
}
