// The facts that engineers and agents report, and their limits.
import json { Json }

pub const max_edges = 50_000
pub const max_delay_ms = 30 * 24 * 60 * 60 * 1000

pub type Service = Text where 1 <= it.size <= 200
pub type Delay = Int where 0 <= it <= max_delay_ms

// A failure of `from` takes from `least_ms` to `greatest_ms` to spread to `to`.
pub data Edge { from: Service, to: Service, least_ms: Delay, greatest_ms: Delay }
  where least_ms <= greatest_ms, "least_ms can't be more than greatest_ms"

pub Edge is Json

// Milliseconds since 1970 began in UTC, up to the end of the year 9999.
pub type UnixMs = Int where 0 <= it <= 253_402_300_799_999

// When a service first misbehaved in an incident.
pub data Anomaly { service: Service, at_ms: UnixMs }

// An anomaly that a person has set aside as unrelated, and their name.
pub data SetAside { service: Service, at_ms: UnixMs, by: Text }

// How far a delay may lie outside a path's summed delays, to allow for imprecise times.
pub type Tolerance = Int where 0 <= it <= 3_600_000
