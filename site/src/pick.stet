// The suggestion that someone picked. It's saved beside the job and not in it, since picking isn't
// a step of Undo.
import json { Json }
import ./job { Job, Run }
import ./reading { Entry }

// A suggestion is known by its number of changes. The runs are kept too, so that a pick is never
// applied to others, even if only one of the two saves got through.
pub type Pick { changes: Size, first: Entry, second: Entry, checks: List<Run> }
pub Pick is Json

pub fn Pick.new(changes: Size, job: Job) -> Pick {
  claim every other: Job {
    result.changes_for(other)
      == if other.first == job.first and other.second == job.second and other.checks == job.checks {
        some(changes)
      } else {
        none
      }
  }

  Pick { changes, first: job.first, second: job.second, checks: job.checks }
}

// It's none if the job no longer has the runs that the pick was made for.
pub fn Pick.changes_for(self, job: Job) -> Size? {
  if @first == job.first and @second == job.second and @checks == job.checks {
    @changes
  } else {
    none
  }
}
