import /src/reach/sliding { Target }
import /src/samples
import /src/bounds { Bounds }

fn plan_for(scene: Scene, effort: Effort, order: Order) -> Plan {
  Plan {
    reaches: [Reach(scene, scene.cars[0], effort), Reach(scene, scene.cars[1], effort)],
    order,
  }
}

fn expect_plain_tally(scene: Scene, plan: Plan, seed: u64, first: Size, count: Size) {
  expect tally(scene, plan, seed, first, count) == plain.tally(scene, seed, first, count)
}

test "the lanes give the plain version's verdicts, so they lose no fit" (
  seed: u64,
  first: u32,
  count: u8,
  order: Order,
  is_extreme: Bool,
  has_bounds: Bool,
  round: Round,
) {
  scene = if is_extreme { samples.any_extreme_scene(seed) } else { samples.any_scene(seed) }
  plan = plan_for(scene, if has_bounds { :fair } else { :none_at_all }, order)
  expect_plain_tally(scene, Plan { ..plan, round }, seed, first, count)
}

test "the lanes and the plain version agree on every kind of verdict" {
  set_time_limit(120s)
  var seen = List<plain.Verdict>()
  for seed in 0..20 {
    scene = samples.any_scene(u64(seed))
    expect_plain_tally(scene, plan_for(scene, :fair, Order.all[seed % 4]), 1, 1 << 40, 150)
    for verdict in plain.verdicts(scene, 1, 1 << 40, 150) { _ = seen.push_unique(verdict) }
  }

  expect seen.size == 9
}

test "the lanes and the plain version agree on a real scene, in any order" {
  scene = samples.crossroads()
  expect_plain_tally(scene, plan_for(scene, :fair, each(Order.all)), 1, 0, 2000)
}

test "a version fits bounds that are exactly its rests, and misses one that's a hair away" (
  seed: u64,
  order: Order,
  is_extreme: Bool,
) {
  var scene = if is_extreme { samples.any_extreme_scene(seed) } else { samples.any_scene(seed) }
  number = List.filled_by(20, n => n).first_where(n => samples.pinned(scene, seed, n) is not none)
    else return
  scene = samples.pinned(scene, seed, number) else panic("it was pinned")
  var plan = plan_for(scene, :fair, order)
  expect tally(scene, plan, seed, number, 1).fits == [number]

  beside = scene.cars[1].rest.y_m.high.nextafter(2000.0)
  scene.cars[1].rest.y_m = Bounds { low: beside, high: beside }
  plan.reaches[1].target = Target(scene.cars[1].rest)
  expect tally(scene, plan, seed, number, 1).misses_one[4] == 1
}

test "the bounds save more than half of the steps" {
  scene = samples.crossroads()
  steps = [Effort.none_at_all, Effort.fair].map(effort => {
    run(scene, plan_for(scene, effort, :first_then_second), 1, 0, 1000).cost().steps
  })

  expect steps[1] * 2 < steps[0]
}

test "the lanes and the plain version agree on cars that barely close, or don't" {
  scene = samples.rear_end(parked_kmh: each("71.9999 to 72.0001", "72"))
  expect_plain_tally(scene, plan_for(scene, :fair, :first_then_second), 1, 0, 100)
}
