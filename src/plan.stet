// What the user has asked of a run.
import ./candidates { Side }
import ./checklist { Attempts }
import ./pacer { Interval }

pub data Plan {
  controlling: Side,
  interval: Interval,
  attempts: Attempts,
  learns: Bool = false,
  summarizes: Bool = false,  // Whether a summary is printed in place of the timeline.
  deadline: Interval? = none,
}

pub fn Plan.is_late(self, elapsed: Duration) -> Bool {
  @deadline is some(deadline) and elapsed >= deadline
}

// Shortens a wait so that it ends by the deadline.
pub fn Plan.limit_wait(self, wait: Duration, elapsed: Duration) -> Duration {
  if @deadline is some(deadline) { min(wait, deadline - elapsed) } else { wait }
}

// Prints a line of the timeline, unless there's to be a summary instead.
pub fn Plan.show(self, line: Str) {
  if not @summarizes { Console.print(line) }
}
