// Short ways to write and to draw one compound's sets and jobs in tests.
import random
import ./jobs { Job }
import ./request { Laps, Percent, Wear }
import ./weekend { Need, TireSet }

pub fn new_sets(count: Size) -> List<TireSet> {
  List.filled_by(count, at => TireSet {
    id: at,
    name: "S{at}",
    compound: 0,
    lap_limit: 20,
    laps_done: 0,
    wear: 0,
  })
}

// It wears a set by 4% a lap.
pub fn need(laps: Laps, max_start_wear: Wear = 100) -> Need {
  Need { compound: 0, max_start_wear, laps, wear: Percent.units(laps * 4000) }
}

pub fn runs(laps: [Laps]) -> List<Job> {
  List.filled_by(laps.size, at => Job.run(at, need(laps[at])))
}

// Long needs make tight packings, and varied ones differ in every way. A picky need allows a few
// steps of wear at its start. Steps and rates are in whole percents.
pub table NeedShape | laps: (Int, Int) | picky_share: F64 | step: Int | most_steps: Int
    | own_rate_share: F64 | rates: (Int, Int) {
  long   | (4, 8) | 0.25 | 20 | 2 | 0.2 | (7, 7)
  varied | (3, 6) | 0.4  | 12 | 4 | 0.3 | (1, 9)
}

pub fn random_need(shape: NeedShape, edit rng: random.Rng) -> Need {
  var made = need(draw(shape.laps, edit rng))
  if rng.chance(shape.picky_share) {
    made.max_start_wear = Percent.units(1000 * shape.step * rng.between(0, shape.most_steps))
  }

  if rng.chance(shape.own_rate_share) {
    made.wear = Percent.units(1000 * made.laps * draw(shape.rates, edit rng))
  }

  made
}

// A range of one number takes no draw. Taking one would change the fixed samples.
fn draw(range: (Int, Int), edit rng: random.Rng) -> Int {
  if range.0 == range.1 { range.0 } else { rng.between(range.0, range.1) }
}
