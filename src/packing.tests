import ./request { Laps, Wear }

fn new_sets(count: Size) -> List<TireSet> {
  List.filled_by(count, at => TireSet {
    name: "S{at}",
    compound: 0,
    lap_limit: 20,
    laps_done: 0,
    wear: 0,
  })
}

fn need(laps: Laps, max_start_wear: Wear = 100) -> Need {
  Need { compound: 0, max_start_wear, laps, wear: request.Percent.units(laps * 4000) }
}

fn runs(laps: [Laps]) -> List<Job> { List.filled_by(laps.size, at => Job.run(at, need(laps[at]))) }

fn packs(set_count: Size, jobs: [Job], dead_ends: Size = 1000) -> Bool {
  var budget = Budget { dead_ends }
  pack(new_sets(set_count), jobs, edit budget) is not none
}

test "runs are packed even where the first fit leads nowhere" {
  expect packs(2, runs([9, 9, 6, 6, 5, 5]))
  expect not packs(2, runs([9, 9, 6, 6, 6, 4]))
}

test "a set's runs are driven in time order, so only its first can find it new" {
  expect packs(1, [:run(1, need(3)), :run(0, need(3, 0))])
  expect not packs(1, [:run(0, need(3)), :run(1, need(3, 0))])
}

test "two plans may count on one set, but two stints of one plan may not" {
  expect packs(1, [:stint(0, 0, need(20)), :stint(1, 0, need(20))])
  expect not packs(1, [:stint(0, 0, need(2)), :stint(0, 1, need(2))])
}

test "a set may run until it's handed back, and goes back only once" {
  expect packs(1, [:run(0, need(3)), :hand_back(1)])
  expect not packs(1, [:hand_back(1), :run(1, need(3))])
  expect not packs(1, [:hand_back(1), :stint(0, 0, need(3))])
  expect not packs(1, [:hand_back(1), :hand_back(2)])
}

test "identical sets aren't tried in every order" {
  expect not packs(12, runs(List.filled(13, 11)), dead_ends: 12)
}

test "a search that runs out of budget doesn't answer no" {
  expect packs(2, runs([9, 9, 6, 6, 5, 5]), dead_ends: 0) fails GaveUp {}
}
