// The simulation moves in seconds, but what it records is timed in whole microseconds, which add up
// and compare exactly.

// Microseconds since the pendulum was let go.
pub type Micros = Int

pub fn micros(seconds: F64) -> Micros {
  (seconds * 1e6).round().to_int() else panic("a run's times are finite")
}

pub fn seconds(time: Micros) -> F64 { F64(time) / 1e6 }
