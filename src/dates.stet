// Stretches of time. Each includes its start and not its end, so one can begin as another ends.
import json { Json }

// Dates as people enter them. With no `ends_at`, they never end.
pub data Dates is Json { starts_at: Moment, ends_at: Moment? = none }
  where ends_at is not some(end) or starts_at < end, "has to end after it starts"

pub fn Dates.has(self, at: Moment) -> Bool { @starts_at <= at and @ends_after(at) }

pub fn Dates.ends_after(self, at: Moment) -> Bool { @ends_at is not some(end) or at < end }

pub fn Dates.overlaps(self, other: Dates) -> Bool {
  @ends_after(other.starts_at) and other.ends_after(@starts_at)
}
