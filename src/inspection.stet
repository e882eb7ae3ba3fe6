// Checks a run's locks, drops and swing, as a repairer would.
import ./design { Side }
import ./run { Run }
import ./tally { Tick }

// Any less lock or spare swing is too little.
const least_degrees = 0.2

// There are no measures if a face had no landing to inspect.
pub data Inspection { measures: Measures?, faults: List<Fault> }

pub data Measures {
  landings: Int,
  least_lock: BothFaces,    // In degrees.
  least_drop: BothFaces,    // In millimeters.
  spare_swing: BothFaces?,  // In degrees. A clock that stopped or ran away has none.
}

pub data BothFaces { entry: F64, exit: F64 }

pub type Fault =
  | stops
  | skips
  | little_lock(side: Side, teeth: List<Int>)
  | little_swing(Side)
  | touches_rim

pub fn Inspection.passes(self) -> Bool { @measures is not none and @faults.is_empty() }

pub fn inspect(run: Run) -> Inspection {
  spec inspected = run.ticks[max(run.ticks.size - 2 * run.design.wheel.teeth, 0)..]
  spec has_both = (any tick in inspected { tick.side == :entry })
    and (any tick in inspected { tick.side == :exit })
  claim (result.measures is not none) == has_both

  // A clock that passes went on to the end of its run, and never skipped.
  claim if result.passes() {
    run.ending is :settled | :unsettled
      and every release in run.ledger.releases { not release.is_skip }
  }

  claim result.passes()
    == (has_both
      and run.verdict() is :even | :limps
      and (every tick in inspected { tick.lock_degrees >= 0.2 })
      and run.reach.high - run.design.anchor.entry.depth_degrees >= 0.2
      and -run.reach.low - run.design.anchor.exit.depth_degrees >= 0.2
      and not (run.last_rim_press is some(time) and time >= inspected[0].time))

  // Every tooth that lands with too little lock is named, and no other is.
  claim if has_both {
    every tick in inspected {
      tick.lock_degrees >= 0.2 or any fault in result.faults { names(fault, tick.side, tick.tooth) }
    }
  }

  claim every fault in result.faults {
    if fault is :little_lock(side, teeth) {
      every tooth in teeth { lands_short(inspected, side, tooth) }
    }
  }

  var faults: List<Fault> = match run.verdict() {
    :stops => [:stops]
    :skips => [:skips]
    :even | :limps => []
  }

  landings = run.last_landings()
  measures = measure(run) else return Inspection { measures: none, faults }
  faults += lock_fault(landings, :entry) + lock_fault(landings, :exit)
  if measures.spare_swing is some(spare) {
    if is_too_little(spare.entry) { faults.push(:little_swing(:entry)) }
    if is_too_little(spare.exit) { faults.push(:little_swing(:exit)) }
  }

  if run.last_rim_press is some(time) and time >= landings[0].time { faults.push(:touches_rim) }
  Inspection { measures, faults }
}

// Whether both faces have this many degrees of lock and of spare swing, as an inspection measures
// them.
pub fn has_at_least(run: Run, lock: F64, swing: F64) -> Bool {
  measure(run) is some(measures)
    and measures.least_lock.are_at_least(lock)
    and measures.spare_swing is some(spare)
    and spare.are_at_least(swing)
}

fn BothFaces.are_at_least(self, least: F64) -> Bool { @entry >= least and @exit >= least }

spec fn names(fault: Fault, side: Side, tooth: Int) -> Bool {
  fault is :little_lock(face, teeth) and face == side and teeth.has(tooth)
}

spec fn lands_short(ticks: [Tick], side: Side, tooth: Int) -> Bool {
  any tick in ticks {
    tick.side == side and tick.tooth == tooth and not (tick.lock_degrees >= 0.2)
  }
}

// It's put this way round so that what isn't a number can't pass.
fn is_too_little(degrees: F64) -> Bool { not (degrees >= least_degrees) }

fn measure(run: Run) -> Measures? {
  landings = run.last_landings()
  Measures {
    landings: landings.size,
    least_lock: try least(landings, tick => tick.lock_degrees),
    least_drop: try least(landings, tick => tick.drop_mm),
    spare_swing: spare_swing(run),
  }
}

// Returns none if a face has no landing.
fn least(landings: [Tick], amount: fn(Tick) -> F64) -> BothFaces? {
  BothFaces {
    entry: try landings.filter(tick => tick.side == :entry).map(amount).min(),
    exit: try landings.filter(tick => tick.side == :exit).map(amount).min(),
  }
}

fn spare_swing(run: Run) -> BothFaces? {
  if run.ending is :stopped | :ran_away { return none }
  BothFaces {
    entry: run.reach.spare_swing(run.design, :entry),
    exit: run.reach.spare_swing(run.design, :exit),
  }
}

// The list is empty if the face has enough lock on every tooth.
fn lock_fault(landings: [Tick], side: Side) -> List<Fault> {
  claim every tick in landings {
    tick.side != side
      or tick.lock_degrees >= 0.2
      or result.size == 1 and names(result[0], side, tick.tooth)
  }

  claim every fault in result {
    fault is :little_lock(face, listed)
      and face == side
      and every tooth in listed { lands_short(landings, side, tooth) }
  }

  var teeth = landings
    .filter(tick => tick.side == side and is_too_little(tick.lock_degrees))
    .map(tick => tick.tooth)
  teeth.sort()
  teeth.dedup()
  if teeth.is_empty() { [] } else { [:little_lock(side, teeth)] }
}
