// The tables.
import server/db
import server/db_rules
import server/idempotency_sql

pub type Migrations {}

// At startup the server runs any of these that it hasn't run before. To change a table, add a step
// at the end, and never edit one that has run.
pub Migrations is db.Schema {
  steps = [
    // Another app has another id, so neither starts on the other's database. Only change it if you
    // copy this project to begin a new app.
    db.app_id("e03b5d059baa134f"),
    idempotency_sql.create_table,
    db.step(
      "create_account",
      """
        create table account (
          id bigserial primary key,
          name text not null,
          role text not null,
          token_hash bytea unique);
        insert into account (name, role) values ('admin', 'operator')
        """,
    ),
    db.step(
      "create_batch",
      """
        create table batch (
          id bigserial primary key,
          name text not null unique,
          sulfur_ppm bigint not null check (sulfur_ppm between 0 and 1000000))
        """,
    ),
    db.step(
      "create_mark",
      """
        create table mark (
          batch_id bigint not null references batch,
          other_id bigint not null references batch,
          primary key (batch_id, other_id),
          check (batch_id < other_id));
        create index mark_by_other on mark (other_id)
        """,
    ),
    db.step(
      "create_barge",
      """
        create table barge (
          id bigserial primary key,
          name text not null unique,
          balance_limit_kg bigint not null check (balance_limit_kg > 0));
        create table compartment (
          barge_id bigint not null references barge,
          number bigint not null,
          side text not null,
          capacity_kg bigint not null,
          unpumpable_kg bigint not null check (unpumpable_kg >= 0 and unpumpable_kg < capacity_kg),
          kg bigint not null default 0 check (kg between 0 and capacity_kg),
          sulfur_mg bigint not null default 0 check (sulfur_mg between 0 and kg * 1000000),
          batch_id bigint references batch,
          traces bigint[] not null default array[]::bigint[],
          primary key (barge_id, number),
          check (kg = 0 or batch_id is not null),
          check (batch_id is null or batch_id = any(traces)))
        """,
    ),
    db.step(
      "create_logbook",
      """
        create table logbook (
          id bigserial primary key,
          barge_id bigint not null,
          compartment bigint not null,
          event text not null,
          kg bigint not null,
          sulfur_ppm bigint not null,
          account_id bigint not null references account,
          recorded_at timestamptz not null default now(),
          foreign key (barge_id, compartment) references compartment);
        create index logbook_by_barge on logbook (barge_id, id)
        """,
    ),
    db.step(
      "create_order",
      """
        create table ship_order (
          id bigserial primary key,
          ship text not null,
          batch_id bigint not null references batch,
          kg bigint not null check (kg > 0),
          max_sulfur_ppm bigint not null check (max_sulfur_ppm between 0 and 1000000),
          delivered_kg bigint not null default 0 check (delivered_kg between 0 and kg),
          status text not null default 'open',
          check ((status = 'delivered') = (delivered_kg = kg)));
        create index order_by_status on ship_order (status, id)
        """,
    ),
    db.step(
      "create_plan",
      """
        create table plan (
          id bigserial primary key,
          barge_id bigint not null references barge,
          status text not null default 'open');
        create index plan_by_barge on plan (barge_id, id);
        create unique index one_open_plan on plan (barge_id) where status = 'open';
        create table plan_step (
          plan_id bigint not null references plan,
          number bigint not null,
          compartment bigint not null,
          batch_id bigint not null references batch,
          order_id bigint references ship_order,
          kg bigint not null check (kg > 0),
          is_done boolean not null default false,
          primary key (plan_id, number))
        """,
    ),
    db.step(
      "record_done_steps",
      """
        alter table plan_step
          add column sulfur_ppm bigint,
          add column compartment_kg bigint,
          add column imbalance_kg bigint,
          add check (num_nonnulls(sulfur_ppm, compartment_kg, imbalance_kg) = 3 * is_done::int)
        """,
    ),
    // An older build wouldn't keep this up to date. Fuel that's already aboard counts as the batch
    // that it goes by.
    db.step(
      "record_foreign_fuel",
      """
        alter table compartment
          add column foreign_kg bigint not null default 0 check (foreign_kg between 0 and kg)
        """,
    ).block_rollback(),

    // Every change to a barge's fuel first says what it does to the total. The database checks
    // before each commit that the compartments bear that out.
    db.step(
      "record_barge_total",
      """
        alter table barge add column total_kg bigint not null default 0;
        update barge set total_kg = (select coalesce(sum(kg), 0) from compartment where barge_id = barge.id)
        """,
    ).block_rollback(),
    db_rules.always(
      "barge_adds_up",
      "barge",
      "total_kg = (select coalesce(sum(kg), 0) from compartment where barge_id = barge.id)",
    ),

    // A step is done once, as it was planned, and its order is credited with just that.
    db.step(
      "index_step_by_order",
      "create index concurrently if not exists step_by_order on plan_step (order_id)",
    ),
    db_rules.on_update(
      "step_is_done_once",
      "plan_step",
      """
        new.is_done and not old.is_done
          and (new.plan_id, new.number, new.compartment, new.batch_id, new.order_id, new.kg)
            is not distinct from (old.plan_id, old.number, old.compartment, old.batch_id, old.order_id, old.kg)
        """,
    ),
    db_rules.always(
      "order_gets_what_was_pumped",
      "ship_order",
      """
        delivered_kg = (
          select coalesce(sum(step.kg), 0) from plan_step step
          where step.order_id = ship_order.id and step.is_done)
        """,
    ),

    // An order's plan is the latest that has a step for it. A join to `plan` would make the crews
    // of all barges take turns.
    db_rules.always(
      "order_is_planned_what_it_is_owed",
      "ship_order",
      """
        status <> 'planned' or kg - delivered_kg = (
          select coalesce(sum(step.kg), 0) from plan_step step
          where step.order_id = ship_order.id and not step.is_done and step.plan_id = (
            select max(other.plan_id) from plan_step other where other.order_id = ship_order.id))
        """,
    ),

    // An older build wouldn't keep this up to date. Loads that are already aboard count as exact.
    db.step(
      "record_loaded_fuel",
      """
        alter table compartment
          add column loaded_kg bigint not null default 0 check (loaded_kg between 0 and kg - foreign_kg)
        """,
    ).block_rollback(),
    db.step(
      "record_emptied_sulfur",
      """
        alter table compartment
          add column emptied_ppm bigint not null default 0 check (emptied_ppm between 0 and 1000000)
        """,
    ),

    // An older build wouldn't keep this up to date. The check that's replaced is loaded_kg's, since
    // a surplus after a load now counts toward both that and foreign_kg.
    db.step(
      "record_foreign_share",
      """
        alter table compartment
          add column unrounded_ppb bigint not null default 0 check (unrounded_ppb between 0 and 1000000000),
          drop constraint compartment_check6,
          add constraint loads_are_aboard check (loaded_kg between 0 and kg)
        """,
    ).block_rollback(),

    // If a compartment's latest line is a measurement or a correction, this is its fuel without
    // that. An older build wouldn't keep it up to date, and can't read a correction's line.
    db.step("record_unmeasured_fuel", "alter table compartment add column unmeasured jsonb")
      .block_rollback(),

    // The checks that are replaced said that an order gets no more than its kg, and is delivered at
    // just that. An older build would reopen an order that's within its tolerance.
    db.step(
      "record_tolerance",
      """
        alter table ship_order
          add column tolerance_kg bigint not null default 0,
          add constraint tolerance_is_below_kg check (tolerance_kg >= 0 and tolerance_kg < kg),
          drop constraint ship_order_check,
          add constraint delivered_is_not_negative check (delivered_kg >= 0),
          drop constraint ship_order_check1,
          add constraint delivered_within_tolerance check (
            (status = 'delivered') = (kg - delivered_kg <= case when status = 'planned' then 0 else tolerance_kg end))
        """,
    ).block_rollback(),

    // Once a step is done, its kg is what was pumped. One that an older build did has no
    // planned_kg, since that was always its kg.
    db.step(
      "record_meter_readings",
      """
        alter table plan_step
          add column planned_kg bigint,
          add column breaches text[] not null default array[]::text[]
        """,
    ).block_rollback(),

    // Until it's done, a delivery's kg may change too. A step that's done never changes.
    db_rules.on_update(
      "step_is_booked_once",
      "plan_step",
      """
        not old.is_done
          and (new.plan_id, new.number, new.compartment, new.batch_id, new.order_id)
            is not distinct from (old.plan_id, old.number, old.compartment, old.batch_id, old.order_id)
          and case when new.is_done then coalesce(new.planned_kg, new.kg) = old.kg
            else new.order_id is not null end
        """,
    ),
    db_rules.drop("step_is_done_once"),
    db_rules.on_delete("done_step_is_kept", "plan_step", "not old.is_done"),

    // If a compartment's latest line is a step or an amendment, this is what it takes to book that
    // step again. An older build wouldn't keep it up to date, and can't read an amendment's line.
    db.step("record_reported_step", "alter table compartment add column reported jsonb")
      .block_rollback(),

    // As before, but a plan's last done step may be amended. What it left in its compartment has to
    // change along with its kg.
    db_rules.on_update(
      "step_is_booked_or_amended",
      "plan_step",
      """
        (new.plan_id, new.number, new.compartment, new.batch_id, new.order_id)
            is not distinct from (old.plan_id, old.number, old.compartment, old.batch_id, old.order_id)
          and case
            when old.is_done then new.is_done and new.planned_kg = old.planned_kg
              and new.compartment_kg - old.compartment_kg
                = case when new.order_id is null then new.kg - old.kg else old.kg - new.kg end
              and not exists (
                select 1 from plan_step later
                where later.plan_id = new.plan_id and later.number > new.number and later.is_done)
            when new.is_done then coalesce(new.planned_kg, new.kg) = old.kg
            else new.order_id is not null end
        """,
    ),
    db_rules.drop("step_is_booked_once"),

    // An amendment can make a canceled order delivered, and the next one mustn't reopen it. One
    // that an older build canceled has no step that can be amended.
    db.step(
      "record_cancellation",
      "alter table ship_order add column was_canceled boolean not null default false",
    ).block_rollback(),

    // An older build wouldn't keep this up to date. It only knew the loads of the batch that the
    // fuel goes by, so those become one intake, here and in what's set aside for a correction or an
    // amendment.
    db.step(
      "record_intakes",
      """
        alter table compartment add column intakes jsonb not null default '[]';
        update compartment
          set intakes = jsonb_build_array(jsonb_build_object('kg', loaded_kg, 'sulfur_mg', loaded_kg * sulfur_ppm))
          from batch where batch.id = batch_id and loaded_kg > 0;
        update compartment
          set unmeasured = jsonb_set(unmeasured, array['intakes'], jsonb_build_array(jsonb_build_object(
            'kg', unmeasured -> 'loaded_kg',
            'sulfur_mg', (unmeasured ->> 'loaded_kg')::bigint * sulfur_ppm)))
          from batch
          where batch.id = (unmeasured ->> 'batch_id')::bigint and (unmeasured ->> 'loaded_kg')::bigint > 0;
        update compartment
          set reported = jsonb_set(reported, array['snapshot', 'fuel', 'intakes'], jsonb_build_array(jsonb_build_object(
            'kg', reported #> array['snapshot', 'fuel', 'loaded_kg'],
            'sulfur_mg', (reported #>> array['snapshot', 'fuel', 'loaded_kg'])::bigint
              * (reported #>> array['snapshot', 'job', 'load', 'sulfur_ppm'])::bigint)))
          where reported #> array['snapshot', 'job', 'load', 'id'] = reported #> array['snapshot', 'fuel', 'batch_id']
            and (reported #>> array['snapshot', 'fuel', 'loaded_kg'])::bigint > 0
        """,
    ).block_rollback(),

    // Whether an amendment on another plan has changed this one's steps. An older build would
    // offer them.
    db.step(
      "record_changed_order",
      "alter table plan add column is_order_changed boolean not null default false",
    ).block_rollback(),
  ]
}
