// What the node has seen of one member's availability.
import server/store
import ./units { Hour, Percent }

const window_hours = 30 * 24

// Until a member has been watched for this long, the missing hours count as half present, so that
// one lucky or unlucky hour doesn't decide its first swap.
const settling_hours = 7 * 24

// `seen` has the recent hours in which the member polled, in order. `first_seen` is when its
// first week began, and is none while that waits to begin again.
pub type Attendance { first_seen: Hour?, seen: List<Hour> }
  // **Rule 10.** There's only one way to start the first week again.
  claim every method except [start_afresh] {
    (old @first_seen) is none or @first_seen == old @first_seen
  }

pub Attendance is store.Row

pub fn Attendance.new(now: Hour) -> Attendance { Attendance { first_seen: now, seen: [] } }

pub fn Attendance.was_seen(self, from: Int, until: Int) -> Bool {
  // The rule on silent hours in `State.rules` rests on this.
  claim result == any hour: Hour { @seen.has(hour) and from <= hour < until }

  @seen.any(hour => from <= hour < until)
}

pub fn Attendance.is_watched(self) -> Bool { @first_seen is not none }

// Begins the member's first week, unless that has begun already.
pub fn Attendance.watch(edit self, now: Hour) { @first_seen = @first_seen else now }

// Makes the member a newcomer. Its polls stay on record, since the count of hours goes by them.
pub fn Attendance.start_afresh(edit self) { @first_seen = none }

pub fn Attendance.mark_seen(edit self, now: Hour) {
  @watch(now)
  @seen.retain(hour => hour >= now - window_hours)
  @seen.push_unique(now)
}

// The share of the recent hours in which the member polled. The current hour isn't over, so it's
// left out.
pub fn Attendance.availability(self, now: Hour) -> Percent {
  from = max(@first_seen else now, now - window_hours)
  present = @seen.count(hour => from <= hour < now)
  watched = now - from
  unwatched = max(settling_hours - watched, 0)
  (100 * present + 50 * unwatched) / (watched + unwatched)
}
