// The job that forgets each charge once it's too old to settle.
import server/http
import server/jobs
import server/saved_state { Tx }
import ../state { State, database }

pub fn add_job(edit router: http.Router<Text>) {
  router.background(
    () => jobs.when_due(database, state => state.charges.times(it => it.expiry), forget)
  )
}

fn forget(edit state: State, edit _tx: Tx, key: (Text, Text)) { state.charges.remove(key) }
