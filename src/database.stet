// The tables.
import server/db
import server/db_rules
import server/idempotency_sql
import server/jobs_sql
import server/members_sql
import server/session_sql

pub type Migrations {}

// At startup the server runs any of these that it hasn't run before. To change a table, add a step
// at the end, and never edit one that has run.
pub Migrations is db.Schema {
  steps = [
    db.app_id("765533d12de1e127"),
    idempotency_sql.create_table,
    jobs_sql.create_calls_table,
    members_sql.create_table,
    session_sql.create_table,
    db.step(
      "create_line",
      """
        create table line (
          id bigserial primary key,
          tester_id text not null references st_member on delete cascade,
          name text not null,
          thresholds jsonb not null,
          unique (tester_id, id),
          unique (tester_id, name))
        """,
    ),
    // The columns from `run` on describe the latest run. The database works out the flag, so no
    // statement can leave it wrong. A run that ends with no digits to compare is flagged too.
    db.step(
      "create_recording",
      """
        create table recording (
          id bigserial primary key,
          tester_id text not null references st_member on delete cascade,
          line_id bigint not null,
          name text not null,
          uploaded_at timestamptz not null default now(),
          duration_ms bigint not null,
          channel bigint,
          expected text not null,
          run bigint not null default 1,
          thresholds jsonb not null,
          status text not null default 'waiting',
          heard text,
          digits jsonb,
          is_flagged boolean generated always as (
            case when status <> 'waiting' then heard is distinct from expected end) stored,
          constraint has_digits_if_done check (
            (heard is not null) = (status = 'done') and (digits is not null) = (status = 'done')),
          unique (tester_id, id),
          foreign key (tester_id, line_id) references line (tester_id, id));
        create index recording_by_line on recording (tester_id, line_id, id)
        """,
    ),
    // Audio hardly compresses, so Postgres is told not to try.
    db.step(
      "create_audio_file",
      """
        create table audio_file (
          tester_id text not null,
          recording_id bigint not null,
          size_bytes bigint not null,
          content bytea not null,
          primary key (tester_id, recording_id),
          foreign key (tester_id, recording_id) references recording (tester_id, id) on delete cascade);
        alter table audio_file alter column content set storage external
        """,
    ),
    // The flag goes by `heard`, so that has to spell the digits that the tester is shown.
    db.step(
      "check_results",
      """
        alter table recording
          add constraint heard_spells_digits check (
            heard = translate(jsonb_path_query_array(digits, '$[*].digit')::text, '[]", ', '')) not valid,
          add constraint digits_lie_inside check (not jsonb_path_exists(
            digits,
            '$[*] ? (!(0 <= @.start_ms && @.start_ms < @.end_ms && @.end_ms <= $duration))',
            jsonb_build_object('duration', duration_ms))) not valid
        """,
    ),
    db.step(
      "validate_results",
      "alter table recording validate constraint heard_spells_digits, validate constraint digits_lie_inside",
    ),
    // A change either ends the run that's waiting, or begins the next. So a run keeps its
    // thresholds, and a result is never overwritten.
    db_rules.on_update(
      "runs_only_advance",
      "recording",
      """
        case when new.run = old.run then old.status = 'waiting' and new.thresholds = old.thresholds
        else new.run = old.run + 1 and new.status = 'waiting' end
        """,
    ),
    db_rules.on_update(
      "upload_is_final",
      "recording",
      """
        (new.tester_id, new.expected, new.channel, new.duration_ms)
          is not distinct from (old.tester_id, old.expected, old.channel, old.duration_ms)
        """,
    ),
    // A result from before this step has no explanation, until it's rerun.
    db.step(
      "add_explanations",
      """
        alter table recording
          add column differences jsonb,
          add column near_misses jsonb,
          add constraint explained_only_if_done check (
            (differences is null) = (near_misses is null)
              and (differences is null or status = 'done')) not valid,
          add constraint differs_if_flagged check ((differences = '[]') = (heard = expected)) not valid
        """,
    ),
    db.step(
      "validate_explanations",
      "alter table recording validate constraint explained_only_if_done, validate constraint differs_if_flagged",
    ),
    // A recording whose label was corrected keeps its digits while it waits to be explained again.
    db.step(
      "keep_digits_while_waiting",
      """
        alter table recording
          drop constraint has_digits_if_done,
          add constraint has_digits_if_done check (
            (heard is null) = (digits is null)
              and (status = 'waiting' or (digits is not null) = (status = 'done'))) not valid
        """,
    ),
    db.step("validate_kept_digits", "alter table recording validate constraint has_digits_if_done"),
    // A change begins the next run, corrects the label or ends a wait. So a run keeps its
    // thresholds, its digits are written once, and an explanation never outlasts its label.
    db_rules.on_update(
      "runs_advance_and_keep_digits",
      "recording",
      """
        case when new.run <> old.run then
          new.run = old.run + 1 and new.status = 'waiting' and new.digits is null
            and new.expected = old.expected
        when new.expected <> old.expected then
          new.thresholds = old.thresholds and new.digits is not distinct from old.digits
            and new.status = case old.status when 'done' then 'waiting' else old.status end
        else
          new.thresholds = old.thresholds and old.status = 'waiting'
            and (new.digits is not distinct from old.digits or old.digits is null and new.status = 'done')
        end
        """,
    ),
    db_rules.drop("runs_only_advance"),
    db_rules.on_update(
      "upload_is_final_but_for_label",
      "recording",
      """
        (new.tester_id, new.channel, new.duration_ms)
          is not distinct from (old.tester_id, old.channel, old.duration_ms)
        """,
    ),
    db_rules.drop("upload_is_final"),
  ]
}
