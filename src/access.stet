// Who may see and do what. Queries and mutations get their rows from these functions, and don't
// test the user themselves.
import ../share/job { Job }
import ./state { State }

pub fn jobs_of(db: State, user_id: Str) -> List<Job> {
  Job.all.filter(job => db.has_job(user_id, job))
}
