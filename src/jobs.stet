// What packing.stet and filling.stet are both asked to place, and what they answer with.
import ./weekend { Need }

// Something that takes a set. A time is a count of the weekend's runs that come before it.
pub type Job = run(time: Size, need: Need) | stint(plan: Size, stint: Size, need: Need)

pub fn Job.need(self) -> Need {
  match self {
    :run(_, need) | :stint(_, _, need) => need
  }
}

// The jobs on one set, with its runs first and in the order that they're driven.
pub type Load = List<Job>
