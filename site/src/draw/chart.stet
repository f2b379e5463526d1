// What the map shows of a life, and how the picture catches up with it.
import ../bends { Bend, last_age }
import ../life { Life }
import ../past { Year }

// `neck` is the bend that could be pinched off now, and `is_squeezed` says that it's held down.
// `due_ages` are those of the open promises on your list.
pub data Chart {
  boat_age: F64,
  lakes: List<Bend>,
  diary: List<Year>,
  visited_lake: Bend?,
  due_ages: List<Int>,
  neck: Bend?,
  is_squeezed: Bool,
}

pub fn of(life: Life, is_squeezed: Bool) -> Chart {
  boat_age = match life.stage {
    :at_neck(_) | :in_kitchen(_, _) => F64(life.age())
    :living | :called(_) | :answered(_) if life.age() < last_age => F64(life.age()) + 0.5
    else => F64(last_age) + 0.25
  }

  neck = if life.stage is :at_neck(bend) { some(bend) } else { none }
  Chart {
    boat_age,
    lakes: life.lakes,
    diary: life.diary(),
    visited_lake: life.visited_lake,
    due_ages: life.promise_list().filter(it => it.status == :open).map(it => it.promise.due_at),
    neck,
    is_squeezed,
  }
}

// A bend's pinch goes from 0 to 1. The sides of its neck meet at this point, and after that the
// lake settles.
pub const breakthrough = 0.35

// Where the moving parts are now. There's a pinch for each bend.
pub data Motion { boat_age: F64, pinches: List<F64>, seconds: F64 = 0.0 }

pub fn Chart.at_rest(self) -> Motion {
  Motion { boat_age: @boat_age, pinches: Bend.all.map(bend => @pinch_wanted(bend)) }
}

fn Chart.pinch_wanted(self, bend: Bend) -> F64 {
  if @lakes.has(bend) { 1.0 } else if @is_squeezed and @neck == bend { breakthrough } else { 0.0 }
}

// How long a neck has to be held down.
pub const hold_time = 700ms

// At this rate, the sides of a neck meet just as the hold ends.
const pinch_per_second = breakthrough * 1000.0 / F64(hold_time.ms())

pub fn Motion.follow(edit self, chart: Chart, seconds: F64) {
  @seconds += seconds
  step = pinch_per_second * seconds
  for bend in Bend.all {
    @pinches[Int(bend)] += (chart.pinch_wanted(bend) - @pinch(bend)).clamp(-step, step)
  }

  // The boat waits for the water to break through.
  if chart.lakes.any(bend => @pinch(bend) < breakthrough) { return }
  @boat_age += (chart.boat_age - @boat_age) * (1.0 - (-3.0 * seconds).exp())
}

pub fn Motion.pinch(self, bend: Bend) -> F64 { @pinches[Int(bend)] }
