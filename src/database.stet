// The tables.
import server/db
import server/idempotency_sql
import server/jobs_sql
import server/members_sql
import server/session_sql

pub type Migrations {}

// At startup the server runs any of these that it hasn't run before. To change a table, add a step
// at the end, and never edit one that has run.
pub Migrations is db.Schema {
  steps = [
    db.app_id("765533d12de1e127"),
    idempotency_sql.create_table,
    jobs_sql.create_calls_table,
    members_sql.create_table,
    session_sql.create_table,
    db.step(
      "create_line",
      """
        create table line (
          id bigserial primary key,
          tester_id text not null references st_member on delete cascade,
          name text not null,
          thresholds jsonb not null,
          unique (tester_id, id),
          unique (tester_id, name))
        """,
    ),
    // The columns from `run` on describe the latest run. The database works out the flag, so no
    // statement can leave it wrong. A run that ends with no digits to compare is flagged too.
    db.step(
      "create_recording",
      """
        create table recording (
          id bigserial primary key,
          tester_id text not null references st_member on delete cascade,
          line_id bigint not null,
          name text not null,
          uploaded_at timestamptz not null default now(),
          duration_ms bigint not null,
          channel bigint,
          expected text not null,
          run bigint not null default 1,
          thresholds jsonb not null,
          status text not null default 'waiting',
          heard text,
          digits jsonb,
          is_flagged boolean generated always as (
            case when status <> 'waiting' then heard is distinct from expected end) stored,
          constraint has_digits_if_done check (
            (heard is not null) = (status = 'done') and (digits is not null) = (status = 'done')),
          unique (tester_id, id),
          foreign key (tester_id, line_id) references line (tester_id, id));
        create index recording_by_line on recording (tester_id, line_id, id)
        """,
    ),
    // Audio hardly compresses, so Postgres is told not to try.
    db.step(
      "create_audio_file",
      """
        create table audio_file (
          tester_id text not null,
          recording_id bigint not null,
          size_bytes bigint not null,
          content bytea not null,
          primary key (tester_id, recording_id),
          foreign key (tester_id, recording_id) references recording (tester_id, id) on delete cascade);
        alter table audio_file alter column content set storage external
        """,
    ),
  ]
}
