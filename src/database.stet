// The tables.
import server/db
import server/db_rules
import server/idempotency_sql

pub type Migrations {}

// At startup the server runs any of these that it hasn't run before. To change a table, add a step
// at the end, and never edit one that has run.
pub Migrations is db.Schema {
  steps = [
    // Another app has another id, so neither starts on the other's database.
    db.app_id("c3d7c072836ba480"),
    idempotency_sql.create_table,
    db.step(
      "create_freelancer",
      """
        create table freelancer (
          id bigserial primary key,
          name text not null,
          target_rate numeric(11, 2) not null,
          switch_minutes int not null,
          months_to_flag int not null,
          time_zone text not null,
          token_hash bytea not null unique)
        """,
    ),
    db.step(
      "create_client",
      """
        create table client (
          id bigserial primary key,
          freelancer_id bigint not null references freelancer,
          name text not null,
          unique (freelancer_id, id))
        """,
    ),
    db.step(
      "create_contract",
      """
        create table contract (
          id bigserial primary key,
          freelancer_id bigint not null,
          client_id bigint not null,
          title text not null,
          terms jsonb not null,
          increment_minutes int not null,
          direction text not null,
          first_month text not null,
          last_month text check (last_month >= first_month),
          unique (freelancer_id, id),
          foreign key (freelancer_id, client_id) references client (freelancer_id, id));
        create index contract_by_client on contract (freelancer_id, client_id, id)
        """,
    ),
    db.step(
      "create_entry",
      """
        create table entry (
          id bigserial primary key,
          freelancer_id bigint not null,
          contract_id bigint not null,
          day date not null,
          start time not null,
          minutes int not null check (minutes > 0),
          billable boolean not null,
          note text not null,
          foreign key (freelancer_id, contract_id) references contract (freelancer_id, id),
          constraint entries_never_overlap exclude using gist (
            int8range(freelancer_id, freelancer_id, '[]') with &&,
            tsrange(day + start, day + start + minutes * interval '1 minute') with &&));
        create index entry_by_time on entry (freelancer_id, day, start, id);
        create index entry_by_contract on entry (contract_id, day)
        """,
    ),

    // Otherwise that time would never be charged. Unbilled time, such as a pitch, may be any time.
    db_rules.always(
      "billable_time_is_in_term",
      "contract",
      """
        not exists (select 1 from entry where contract_id = contract.id and billable
          and day < to_date(contract.first_month, 'YYYY-MM'))
        and not exists (select 1 from entry where contract_id = contract.id and billable
          and day >= to_date(contract.last_month, 'YYYY-MM') + interval '1 month')
        """,
      message: "Billable time has to be within its contract's months.",
    ),
    db.step(
      "index_contracts_for_viewers",
      "create index contract_by_viewer on contract (client_id)",
    ),
    db.step("add_client_token", "alter table client add column token_hash bytea unique"),
    db.step(
      "add_contract_changes",
      "alter table contract add column changes jsonb not null default '[]'",
    ),
    db_rules.always(
      "changes_are_in_term",
      "contract",
      """
        not exists (select 1 from jsonb_array_elements(contract.changes) as change
          where change.value ->> 'month' <= contract.first_month
            or change.value ->> 'month' > contract.last_month)
        """,
      message: "A change has to be after its contract's first month, and no later than its last.",
    ),
  ]
}
