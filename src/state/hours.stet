// The count of hours, and the polls that keep it going and give each member its availability.
part of state

// After this many hours in a row with no poll, it may be the node that can't be reached.
const max_silent_hours = 24

// ## Hours

pub fn State.is_counting_hours(self) -> Bool {
  from = @hour - max_silent_hours
  from < 0 or @attendance.all().values().any(member => member.was_seen(from, @hour + 1))
}

pub fn State.time_at(self, date: Moment) -> Time { Time { hour: @hour, date } }

fn State.hours_run(self) -> Hour { @hour + @uncounted_hours }

// Call this after each hour of running. Returns true if the count has just stopped.
pub fn State.begin_next_hour(edit self) -> Bool {
  was_counting = @is_counting_hours()
  if was_counting { @hour += 1 } else { @uncounted_hours += 1 }

  // A write that's this old was cut off, as by a crash.
  for (file, loose) in @loose_files.all().to_list() {
    if loose is :being_written(since) and @hours_run() - since >= 2 { @abandon_file(file) }
  }

  was_counting and not @is_counting_hours()
}

// ## Availability

pub fn State.attendance_of(self, name: Name) -> Attendance {
  @attendance.get(name) else Attendance(@hour)
}

pub fn State.availability(self, name: Name) -> Percent { @attendance_of(name).availability(@hour) }

// Records a poll. Returns true if it started the count of hours again.
pub fn State.mark_seen(edit self, name: Name) -> Bool {
  var attendance = @attendance_of(name)
  if attendance.is_watched() and attendance.was_seen(@hour, @hour + 1) { return false }

  was_stopped = not @is_counting_hours()
  attendance.mark_seen(@hour)
  @attendance.put(name, attendance)
  was_stopped
}

// A partner's first week begins with its swap, even if it hasn't polled.
fn State.watch(edit self, name: Name) {
  var attendance = @attendance_of(name)
  attendance.watch(@hour)
  @attendance.put(name, attendance)
}

// Makes the member a newcomer, whose first week has yet to begin.
fn State.start_afresh(edit self, name: Name) {
  var attendance = @attendance_of(name)
  attendance.start_afresh()
  @attendance.put(name, attendance)
}
