// The tables.
import server/db
import server/idempotency_sql

pub type Migrations {}

// At startup the server runs any of these that it hasn't run before. To change a table, add a step
// at the end, and never edit one that has run.
pub Migrations is db.Schema {
  steps = [
    // Another app has another id, so neither starts on the other's database.
    db.app_id("c3d7c072836ba480"),
    idempotency_sql.create_table,
    db.step(
      "create_freelancer",
      """
        create table freelancer (
          id bigserial primary key,
          name text not null,
          target_rate numeric(11, 2) not null,
          switch_minutes int not null,
          months_to_flag int not null,
          time_zone text not null,
          token_hash bytea not null unique)
        """,
    ),
    db.step(
      "create_client",
      """
        create table client (
          id bigserial primary key,
          freelancer_id bigint not null references freelancer,
          name text not null,
          unique (freelancer_id, id))
        """,
    ),
    db.step(
      "create_contract",
      """
        create table contract (
          id bigserial primary key,
          freelancer_id bigint not null,
          client_id bigint not null,
          title text not null,
          terms jsonb not null,
          increment_minutes int not null,
          direction text not null,
          first_month text not null,
          last_month text check (last_month >= first_month),
          unique (freelancer_id, id),
          foreign key (freelancer_id, client_id) references client (freelancer_id, id));
        create index contract_by_client on contract (freelancer_id, client_id, id)
        """,
    ),
  ]
}
