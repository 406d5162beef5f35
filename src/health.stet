// The health check.
import tasks
import server/db

// A health check has five seconds, and may first have to wait for one that's already under way.
pub fn can_reach_database() -> Bool {
  _ = tasks.limit_waits(2s, () => db.one<Int>("select 1")) catch _ { return false }
  true
}
