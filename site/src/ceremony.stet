// The mold is turned over, knocked three times and lifted off the cake. Times are in seconds.
import math { pi }

const turn_start = 0.25
const turn_end = 1.0
pub const knock_times = [1.15, 1.5, 1.85]
const knock_length = 0.2
const lift_start = 2.15
pub const duration = 2.95

// Each of these goes from 0 to 1. `jolt` goes back to 0 after each knock.
pub data Pose { turned: F64, jolt: F64, lifted: F64 }

pub fn pose_at(time: F64) -> Pose {
  latest_knock = knock_times.last_where(it => it <= time) else -knock_length
  Pose {
    turned: eased(time, turn_start, turn_end),
    jolt: 1.0 - eased(time, latest_knock, latest_knock + knock_length),
    lifted: eased(time, lift_start, duration),
  }
}

fn eased(time: F64, start: F64, end: F64) -> F64 {
  (1.0 - (((time - start) / (end - start)).clamp(0.0, 1.0) * pi).cos()) / 2.0
}

expect pose_at(0.0) == Pose { turned: 0.0, jolt: 0.0, lifted: 0.0 }
expect pose_at(knock_times[1]) == Pose { turned: 1.0, jolt: 1.0, lifted: 0.0 }
expect pose_at(duration) == Pose { turned: 1.0, jolt: 0.0, lifted: 1.0 }
