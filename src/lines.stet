// A line is a source of recordings, with the thresholds that suit its quality.
import error
import json { Json }
import sql { Row }
import server/auth { Owner }
import server/db { Page, Tx }
import server/http { Created, SignedIn }
import server/owned
import server/row
import server/row_ids { Id }
import server/verbs { Verbs }
import ./access { Lines, Writer }
import ./thresholds { Thresholds }
import ./writes

pub fn add_routes(edit router: http.Router<Text>) {
  router.query("GET /lines", list_lines)
  writes.add(edit router, "POST /lines", add_line)
  router.query("GET /lines/:id", show_line)
  writes.add(edit router, "PATCH /lines/:id", tune_line)
  writes.add(edit router, "DELETE /lines/:id", delete_line)
}

const max_lines_per_tester = 1_000

type Name = Text where 1 <= it.char_count() <= 100

// What a tester may set.
data Settings is Json { name: Name, thresholds: Thresholds = Thresholds {} }

pub data Line is Row { id: Id<Lines>, name: Name, thresholds: json.AsText<Thresholds> }
data LineView is Json { id: Id<Lines>, name: Text, thresholds: Thresholds }

fn Line.view(self) -> LineView {
  LineView { id: @id, name: @name, thresholds: @thresholds.value }
}

// Someone else's line gets 404, as if it didn't exist.
pub fn find(edit tx: Tx, tester: Owner, id: Int) -> Line {
  error.found(tx.find<Line>(access.lines(tester), id))
}

fn list_lines(tester: SignedIn<Text>, edit tx: Tx, wanted: owned.Wanted<100>) -> Page<LineView> {
  page = tx.page<Line>(access.lines(tester.owner()), "id", wanted.page())
  Page { items: page.items.map(line => line.view()), next: page.next }
}

fn add_line(tester: Writer, edit tx: Tx, new: Settings) -> Created<LineView> {
  lines = access.lines(tester.owner)
  if row.required(tx.one<Int>("select count(*) from {lines}")) >= max_lines_per_tester {
    fail error.conflict("you have too many lines, so delete one first", code: "over_quota")
  }

  added = tx.execute_one<Line>("""
    insert into {lines} (name, thresholds) values ({new.name}, {json.AsText(new.thresholds)})
    returning *
    """)
  Created(row.required(added).view())
}

fn show_line(tester: SignedIn<Text>, edit tx: Tx, id: Int) -> LineView {
  find(edit tx, tester.owner(), id).view()
}

// Whatever the body leaves out stays as it is.
fn tune_line(tester: Writer, edit tx: Tx, id: Int, patch: http.Patch<Settings>) -> LineView {
  line = find(edit tx, tester.owner, id)
  wanted = patch.applied_to(Settings { name: line.name, thresholds: line.thresholds.value })
  tuned = Line { id: line.id, name: wanted.name, thresholds: json.AsText(wanted.thresholds) }
  tx.save(access.lines(tester.owner), line, tuned)
  tuned.view()
}

fn delete_line(tester: Writer, edit tx: Tx, id: Int) {
  recordings = access.recordings(tester.owner)
  if tx.one<Int>("select id from {recordings} where line_id = {id} limit 1") is not none {
    fail error.conflict("this line still has recordings", code: "has_recordings")
  }

  tx.must_change("delete from {access.lines(tester.owner)} where id = {id}")
}
