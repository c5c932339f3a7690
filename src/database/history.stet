// Every migration, in the order that they run, and grouped by the change that needed them. Later
// steps undo parts of earlier ones, so to learn what holds today, read tables.sql and rules.stet.
import server/db
import server/db_rules
import server/idempotency_sql
import ./rules

// Petitions, positions, exhibits, the commission, consolidations and severances.
pub const first_docket: List<db.Step> = [
  // Another app has another id, so neither starts on the other's database.
  db.app_id("7c53e08ba0a324b2"),
  idempotency_sql.create_table,
  db.step(
    "create_party",
    """
      create table party (
        id bigserial primary key,
        name text not null,
        name_key text not null unique)
      """,
  ),
  db.step(
    "create_clerk",
    "create table clerk (id bigserial primary key, name text not null, token_hash bytea unique)",
  ),
  db.step(
    "create_docket",
    """
      create table docket_case (
        number bigserial primary key,
        title text not null,
        origin text not null,
        opened_at timestamptz not null default now());
      create table parcel (
        number text collate "C" primary key,
        petition bigint not null references docket_case);
      create table placement (
        case_number bigint not null references docket_case,
        parcel text collate "C" not null references parcel,
        went_to bigint check (went_to > case_number),
        primary key (case_number, parcel),
        foreign key (went_to, parcel) references placement deferrable initially deferred);
      create unique index parcel_in_one_case on placement (parcel) where went_to is null;
      create index placement_by_parcel on placement (parcel, case_number);
      create index placement_by_destination on placement (went_to, parcel);
      alter table parcel add foreign key (petition, number) references placement
        deferrable initially deferred
      """,
  ),
  rules.placement_only_ends,
  rules.placement_is_kept,
  db.step(
    "create_party_position",
    """
      create table party_position (
        parcel text collate "C" not null references parcel,
        party_id bigint not null references party,
        stance text not null check (stance in ('support', 'oppose', 'neutral')),
        is_petitioner boolean not null default false check (stance = 'support' or not is_petitioner),
        primary key (parcel, party_id))
      """,
  ),
  rules.position_stays_with_parcel,
  db.step(
    "create_exhibit",
    """
      create table exhibit (
        id bigserial primary key,
        title text not null,
        filed_in bigint not null references docket_case,
        filed_as text not null,
        filed_at timestamptz not null default now());
      create table exhibit_parcel (
        exhibit_id bigint not null references exhibit,
        parcel text collate "C" not null references parcel,
        primary key (exhibit_id, parcel));
      create index exhibit_by_parcel on exhibit_parcel (parcel, exhibit_id);
      create table exhibit_label (
        case_number bigint not null references docket_case,
        exhibit_id bigint not null references exhibit,
        label text not null,
        primary key (case_number, exhibit_id),
        constraint label_is_unique_in_case unique (label, case_number));
      create index label_by_exhibit on exhibit_label (exhibit_id, case_number)
      """,
  ),
  rules.label_is_final,
  rules.label_is_kept,

  // Retired. Its successor today is `rules.exhibits_come_with_round`.
  db_rules.on_insert(
    "exhibits_follow_parcel",
    "placement",
    """
      not exists (
        select 1 from exhibit_parcel concern
        where concern.parcel = new.parcel and not exists (
          select 1 from exhibit_label given
          where given.case_number = new.case_number and given.exhibit_id = concern.exhibit_id))
      """,
  ),
  db.step(
    "create_commission",
    """
      create table commission (
        is_the_only_row boolean primary key default true check (is_the_only_row),
        quorum bigint not null check (quorum >= 1));
      insert into commission (quorum) values (5);
      create table commissioner (
        id bigserial primary key,
        name text not null,
        name_key text not null unique,
        is_sitting boolean not null default true);
      create table interest (
        id bigserial primary key,
        commissioner bigint not null references commissioner,
        parcel text collate "C",
        party bigint references party,
        nature text not null,
        declared_at timestamptz not null default now(),
        withdrawn_at timestamptz,
        check ((parcel is null) <> (party is null)));
      create index interest_by_commissioner on interest (commissioner, id)
      """,
  ),

  // Retired. Its successor today is `rules.consolidation_needs_quorum`.
  db_rules.on_insert(
    "consolidation_has_quorum",
    "docket_case",
    """
      new.origin <> 'consolidation' or (select quorum from commission) <= (
        select count(*) from commissioner member
        where member.is_sitting and not exists (
          select 1 from interest
          where interest.commissioner = member.id and interest.withdrawn_at is null and (
            interest.parcel in (select parcel from placement where case_number = new.number)
            or interest.party in (
              select stand.party_id from party_position stand
              join placement on placement.parcel = stand.parcel
              where placement.case_number = new.number))))
      """,
  ),
  rules.petitioner_is_final,
  rules.petitioner_is_kept,
  db.step(
    "index_petitioner",
    """
      create unique index concurrently if not exists parcel_has_one_petitioner
        on party_position (parcel) where is_petitioner
      """,
  ),
  rules.interest_only_ends,
  rules.interest_is_kept,
  rules.filing_is_final,
  rules.concern_is_filed_with_exhibit,
  rules.concern_is_final,
  rules.concern_is_kept,

  // Retired. Its successor today is `rules.exhibit_starts_in_open_case`.
  db_rules.on_insert(
    "exhibit_starts_with_its_parcels",
    "exhibit",
    """
      exists (
        select 1 from exhibit_label given
        where given.exhibit_id = new.id and given.case_number = new.filed_in
          and given.label = new.filed_as)
      and exists (select 1 from exhibit_parcel concern where concern.exhibit_id = new.id)
      and not exists (
        select 1 from exhibit_parcel concern
        where concern.exhibit_id = new.id and not exists (
          select 1 from placement
          where placement.parcel = concern.parcel and placement.case_number = new.filed_in
            and placement.went_to is null))
      """,
  ),
  db.step(
    "add_exhibit_is_filed_plain",
    """
      alter table exhibit add constraint exhibit_is_filed_plain
        check (filed_as collate "C" ~ '^[A-Z0-9][-A-Z0-9.:]*$' and length(filed_as) <= 40) not valid
      """,
  ),
  db.step(
    "validate_exhibit_is_filed_plain",
    "alter table exhibit validate constraint exhibit_is_filed_plain",
  ),
  rules.label_is_as_filed,
  rules.opening_is_final,
  rules.case_opens_with_its_parcels,
  rules.only_consolidation_joins,

  // Retired. Its successor today is `rules.exhibits_come_with_round`.
  db_rules.on_insert(
    "exhibits_come_with_parcel",
    "placement",
    """
      not exists (
        select exhibit_id from exhibit_parcel where parcel = new.parcel
        except select exhibit_id from exhibit_label where case_number = new.case_number)
      """,
  ),
  db_rules.drop("exhibits_follow_parcel"),
]

// Spellings of a parcel's number came to be compared, and so did a name's apostrophes.
pub const spellings: List<db.Step> = [
  // Retired. Its successor today is `rules.consolidation_needs_quorum`.
  db_rules.on_insert(
    "consolidation_keeps_quorum",
    "docket_case",
    """
      new.origin <> 'consolidation' or (select quorum from commission) <= (
        select count(*) from commissioner member
        where member.is_sitting and not exists (
          select 1 from interest
          where interest.commissioner = member.id and interest.withdrawn_at is null and (
            regexp_replace(translate(interest.parcel, '.:', '--'), '(?<![0-9])0+(?=[0-9])', '', 'g')
              in (
                select regexp_replace(translate(parcel, '.:', '--'), '(?<![0-9])0+(?=[0-9])', '', 'g')
                from placement where case_number = new.number)
            or interest.party in (
              select stand.party_id from party_position stand
              join placement on placement.parcel = stand.parcel
              where placement.case_number = new.number))))
      """,
  ),
  db_rules.drop("consolidation_has_quorum"),

  // Parcels that were already entered twice stay separate, as twins. Postgres needs statistics to
  // choose the index, but plans badly from an empty table's.
  db.step(
    "index_parcel_by_key",
    """
      create function parcel_key(number text) returns text language sql immutable parallel safe
        return regexp_replace(translate(number, '.:', '--'), '(?<![0-9])0+(?=[0-9])', '', 'g');
      alter table parcel add column twin bigint not null default 0;
      update parcel set twin = ranked.twin
        from (
          select number,
            row_number() over (partition by parcel_key(number) order by petition, number) - 1 as twin
          from parcel) ranked
        where ranked.number = parcel.number and ranked.twin > 0;
      create unique index parcel_has_one_spelling on parcel (parcel_key(number), twin);
      do $$ begin if exists (select 1 from parcel) then analyze parcel; end if; end $$
      """,
  ),

  // Names that were already entered twice stay separate in the same way.
  db.step(
    "create_plain_apostrophes",
    """
      create function plain_apostrophes(name text) returns text language sql immutable parallel safe
        return translate(name, U&'\\0060\\2018\\2019\\02BB\\02BC', repeat(U&'\\0027', 5))
      """,
  ),
  db.step(
    "index_party_by_plain_name",
    """
      alter table party add column twin bigint not null default 0;
      update party set twin = ranked.twin
        from (
          select id,
            row_number() over (partition by plain_apostrophes(name_key) order by id) - 1 as twin
          from party) ranked
        where ranked.id = party.id and ranked.twin > 0;
      create unique index party_has_one_spelling on party (plain_apostrophes(name_key), twin)
      """,
  ),
  db.step(
    "index_commissioner_by_plain_name",
    """
      alter table commissioner add column twin bigint not null default 0;
      update commissioner set twin = ranked.twin
        from (
          select id,
            row_number() over (partition by plain_apostrophes(name_key) order by id) - 1 as twin
          from commissioner) ranked
        where ranked.id = commissioner.id and ranked.twin > 0;
      create unique index commissioner_has_one_spelling on commissioner (plain_apostrophes(name_key), twin)
      """,
  ),
]

// Cases came to be decided or withdrawn, and their land to be petitioned for again.
pub const endings: List<db.Step> = [
  // An older build would take an ended case for an open one, so it must not start.
  db.step(
    "create_ending",
    """
      create table ending (
        case_number bigint primary key references docket_case,
        status text not null check (status in ('decided', 'withdrawn')),
        reason text check ((reason is not null) = (status = 'withdrawn')),
        panel jsonb not null,
        ended_at timestamptz not null default now())
      """,
  ).block_rollback(),
  db.step(
    "add_placement_outcome",
    """
      alter table placement
        add column outcome text check (outcome in ('approved', 'denied', 'withdrawn')),
        add constraint outcome_is_in_last_case check (outcome is null or went_to is null);
      drop index parcel_in_one_case;
      create unique index parcel_in_one_case on placement (parcel)
        where went_to is null and outcome is null
      """,
  ),
  db.step(
    "add_placement_round",
    """
      alter table placement add column round bigint not null default 0;
      create unique index round_has_one_last_stay on placement (parcel, round) where went_to is null
      """,
  ),
  rules.round_counts_outcomes,
  db.step(
    "add_position_round",
    """
      alter table party_position add column round bigint not null default 0,
        drop constraint party_position_pkey,
        add constraint party_position_pkey primary key (parcel, round, party_id);
      drop index parcel_has_one_petitioner;
      create unique index parcel_has_one_petitioner on party_position (parcel, round)
        where is_petitioner
      """,
  ),
  db.step(
    "add_concern_round",
    "alter table exhibit_parcel add column round bigint not null default 0",
  ),
  db.step(
    "index_exhibit_by_round",
    """
      create index concurrently if not exists exhibit_by_round
        on exhibit_parcel (parcel, round, exhibit_id)
      """,
  ),
  db.step("drop_exhibit_by_parcel", "drop index concurrently if exists exhibit_by_parcel"),
  rules.exhibits_come_with_round,
  db_rules.drop("exhibits_come_with_parcel"),
  rules.exhibit_starts_in_open_case,
  db_rules.drop("exhibit_starts_with_its_parcels"),
  rules.consolidation_needs_quorum,
  db_rules.drop("consolidation_keeps_quorum"),
  db.step(
    "create_motion",
    """
      create table motion (
        case_number bigint not null references ending,
        place bigint not null,
        parcels text[] not null,
        aye bigint[] not null,
        no bigint[] not null,
        abstain bigint[] not null,
        outcome text not null check (outcome = case
          when cardinality(aye) > cardinality(no || abstain) then 'approved' else 'denied' end),
        primary key (case_number, place))
      """,
  ),
  rules.motions_need_eligible_quorum,
  rules.ending_settles_every_parcel,
  rules.outcome_comes_with_ending,
  rules.motion_comes_with_decision,
  rules.ending_is_final,
  rules.ending_is_kept,
  rules.motion_is_final,
  rules.motion_is_kept,
  rules.position_is_taken_while_open,
  rules.position_is_changed_while_open,
  rules.position_is_deleted_while_open,
]

// Parties came to be renamed, so an ended case had to keep their names.
pub const renaming: List<db.Step> = [
  // An older build would show a party's later names in an ended case, so it must not start.
  db.step(
    "create_ending_party",
    """
      create table ending_party (
        case_number bigint not null references ending,
        party_id bigint not null references party,
        name text not null,
        primary key (case_number, party_id))
      """,
  ).block_rollback(),
  rules.ending_party_is_final,
  rules.ending_party_is_kept,
  rules.ending_keeps_every_party,

  // No party could be renamed before this, so each still has the name that its cases ended with. It
  // comes after the rule, so that a build that's still running can't add a case that it misses.
  db.step(
    "fill_ending_party",
    """
      insert into ending_party (case_number, party_id, name)
      select distinct placement.case_number, party.id, party.name from placement
      join party_position stand using (parcel, round)
      join party on party.id = stand.party_id
      where placement.outcome is not null
      """,
  ),
]

// Every I became one letter in a name.
pub const one_letter_i: List<db.Step> = [
  db.step(
    "create_plain_name",
    """
      create function plain_name(name_key text) returns text language sql immutable parallel safe
        return normalize(
          regexp_replace(
            replace(normalize(plain_apostrophes(name_key), nfd), U&'\\0131', 'i'),
            'i([\\u0316-\\u0319\\u031B-\\u033C\\u0347-\\u0349\\u034D\\u034E\\u0353-\\u0356\\u0359\\u035A]*)\\u0307+',
            'i\\1', 'g'),
          nfc)
      """,
  ),

  // More names are now the same, so the twins are counted again. An older build wouldn't keep a
  // name taken when one of the new twins gives it up, so it must not start.
  db.step(
    "index_party_by_plain_key",
    """
      drop index party_has_one_spelling;
      alter table party
        add column plain_key text not null generated always as (plain_name(name_key)) stored;
      update party set twin = ranked.twin
        from (
          select id, row_number() over (partition by plain_key order by id) - 1 as twin
          from party) ranked
        where ranked.id = party.id and ranked.twin <> party.twin;
      create unique index party_has_one_spelling on party (plain_key, twin)
      """,
  ).block_rollback(),
  db.step(
    "index_commissioner_by_plain_key",
    """
      drop index commissioner_has_one_spelling;
      update commissioner set twin = ranked.twin
        from (
          select id, row_number() over (partition by plain_name(name_key) order by id) - 1 as twin
          from commissioner) ranked
        where ranked.id = commissioner.id and ranked.twin <> commissioner.twin;
      create unique index commissioner_has_one_spelling on commissioner (plain_name(name_key), twin)
      """,
  ),
]

// The search for parties came to match without accents and apostrophes.
pub const bare_search: List<db.Step> = [
  db.step(
    "create_bare_name",
    """
      create function bare_name(name_key text) returns text language sql immutable parallel safe
        return normalize(
          btrim(regexp_replace(
            regexp_replace(normalize(plain_name(name_key), nfd), '[\\u0027\\u0300-\\u036F]', '', 'g'),
            ' +', ' ', 'g')),
          nfc)
      """,
  ),
  db.step(
    "add_party_bare_key",
    "alter table party add column bare_key text not null generated always as (bare_name(name_key)) stored",
  ),
]
