// Goes around the server, to the database of the scene that's running.
import sql
import server/db
import server/test_db

pub fn execute(statement: sql.Statement) {
  with db.Pool = db.new_pool(), db.Db = test_db.of_scene() {
    db.transaction(tx => tx.execute(statement))
  }
}

// If it isn't refused, the statement takes effect.
pub fn database_refuses(statement: sql.Statement) -> Bool {
  execute(statement) catch _ { return true }
  false
}
