// Whose rows each table holds. A statement can name a table only through one of these functions,
// so it only ever reaches one tester's rows.

import sql
import server/auth { Owner }
import server/db { Tx }
import server/http { SignedIn }
import server/row_ids
import server/tables
import server/verbs

// The caller of every route that writes rows. One tester's writes take turns, so what a handler has
// checked, such as a quota, is still true when it commits.
pub check Writer { pub readonly owner: Owner }

pub Writer is verbs.Caller<Text> {
  checks = []
  fn admit(take by: SignedIn<Text>, _given: (), edit tx: Tx) -> Writer {
    tx.lock(by.owner())
    Writer { owner: by.owner() }
  }
}

pub type Lines {}

Lines is tables.OfMember {
  name = "line"
  member_column = "tester_id"
}

pub Lines is row_ids.Table {
  Key = Int
  fn column() -> row_ids.Column { Lines.whole().ids_in("id") }
}

pub type Recordings {}

Recordings is tables.OfMember {
  name = "recording"
  member_column = "tester_id"
}

pub Recordings is row_ids.Table {
  Key = Int
  fn column() -> row_ids.Column { Recordings.whole().ids_in("id") }
}

pub type AudioFiles {}

AudioFiles is tables.OfMember {
  name = "audio_file"
  member_column = "tester_id"
}

pub fn lines(tester: Owner) -> sql.Writable<Lines> { Lines.writable(tester) }
pub fn recordings(tester: Owner) -> sql.Writable<Recordings> { Recordings.writable(tester) }
pub fn audio_files(tester: Owner) -> sql.Writable<AudioFiles> { AudioFiles.writable(tester) }
