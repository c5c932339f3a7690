// The tables, and the rules that the database keeps, whichever route or program writes to it.
import server/db
import server/db_rules
import server/idempotency_sql

pub type Migrations {}

// At startup the server runs any of these that it hasn't run before. To change a table, add a step
// at the end, and never edit one that has run.
pub Migrations is db.Schema {
  steps = [
    // Another app has another id, so neither starts on the other's database.
    db.app_id("7c53e08ba0a324b2"),
    idempotency_sql.create_table,
    db.step(
      "create_party",
      """
        create table party (
          id bigserial primary key,
          name text not null,
          name_key text not null unique)
        """,
    ),
    db.step(
      "create_clerk",
      "create table clerk (id bigserial primary key, name text not null, token_hash bytea unique)",
    ),

    // A placement is a parcel's stay in a case, and `went_to` is null while it's still there. The
    // unique index allows a parcel only one such stay. It also has at least one, since the foreign
    // keys lead from its petition through ever higher case numbers, and that trail has to end.
    db.step(
      "create_docket",
      """
        create table docket_case (
          number bigserial primary key,
          title text not null,
          origin text not null,
          opened_at timestamptz not null default now());
        create table parcel (
          number text collate "C" primary key,
          petition bigint not null references docket_case);
        create table placement (
          case_number bigint not null references docket_case,
          parcel text collate "C" not null references parcel,
          went_to bigint check (went_to > case_number),
          primary key (case_number, parcel),
          foreign key (went_to, parcel) references placement deferrable initially deferred);
        create unique index parcel_in_one_case on placement (parcel) where went_to is null;
        create index placement_by_parcel on placement (parcel, case_number);
        create index placement_by_destination on placement (went_to, parcel);
        alter table parcel add foreign key (petition, number) references placement
          deferrable initially deferred
        """,
    ),
    db_rules.on_update(
      "placement_only_ends",
      "placement",
      "old.went_to is null and new.case_number = old.case_number and new.parcel = old.parcel",
    ),
    db_rules.on_delete("placement_is_kept", "placement", "false"),
    db.step(
      "create_party_position",
      """
        create table party_position (
          parcel text collate "C" not null references parcel,
          party_id bigint not null references party,
          stance text not null check (stance in ('support', 'oppose', 'neutral')),
          is_petitioner boolean not null default false check (stance = 'support' or not is_petitioner),
          primary key (parcel, party_id))
        """,
    ),
    db_rules.on_update(
      "position_stays_with_parcel",
      "party_position",
      "new.parcel = old.parcel and new.party_id = old.party_id",
    ),
    db.step(
      "create_exhibit",
      """
        create table exhibit (
          id bigserial primary key,
          title text not null,
          filed_in bigint not null references docket_case,
          filed_as text not null,
          filed_at timestamptz not null default now());
        create table exhibit_parcel (
          exhibit_id bigint not null references exhibit,
          parcel text collate "C" not null references parcel,
          primary key (exhibit_id, parcel));
        create index exhibit_by_parcel on exhibit_parcel (parcel, exhibit_id);
        create table exhibit_label (
          case_number bigint not null references docket_case,
          exhibit_id bigint not null references exhibit,
          label text not null,
          primary key (case_number, exhibit_id),
          constraint label_is_unique_in_case unique (label, case_number));
        create index label_by_exhibit on exhibit_label (exhibit_id, case_number)
        """,
    ),
    db_rules.on_update("label_is_final", "exhibit_label", "false"),
    db_rules.on_delete("label_is_kept", "exhibit_label", "false"),
    db_rules.on_insert(
      "exhibits_follow_parcel",
      "placement",
      """
        not exists (
          select 1 from exhibit_parcel concern
          where concern.parcel = new.parcel and not exists (
            select 1 from exhibit_label given
            where given.case_number = new.case_number and given.exhibit_id = concern.exhibit_id))
        """,
    ),
    db.step(
      "create_commission",
      """
        create table commission (
          is_the_only_row boolean primary key default true check (is_the_only_row),
          quorum bigint not null check (quorum >= 1));
        insert into commission (quorum) values (5);
        create table commissioner (
          id bigserial primary key,
          name text not null,
          name_key text not null unique,
          is_sitting boolean not null default true);
        create table interest (
          id bigserial primary key,
          commissioner bigint not null references commissioner,
          parcel text collate "C",
          party bigint references party,
          nature text not null,
          declared_at timestamptz not null default now(),
          withdrawn_at timestamptz,
          check ((parcel is null) <> (party is null)));
        create index interest_by_commissioner on interest (commissioner, id)
        """,
    ),

    // This repeats what recusal.stet works out, so that a slip in the queries which feed that can't
    // let a consolidation through. It also makes a consolidation run again if an interest, a seat
    // or the quorum has changed since it began. Being serializable doesn't do that.
    db_rules.on_insert(
      "consolidation_has_quorum",
      "docket_case",
      """
        new.origin <> 'consolidation' or (select quorum from commission) <= (
          select count(*) from commissioner member
          where member.is_sitting and not exists (
            select 1 from interest
            where interest.commissioner = member.id and interest.withdrawn_at is null and (
              interest.parcel in (select parcel from placement where case_number = new.number)
              or interest.party in (
                select stand.party_id from party_position stand
                join placement on placement.parcel = stand.parcel
                where placement.case_number = new.number))))
        """,
    ),

    // A petitioner is part of the petition, so their position is never given up or handed on.
    db_rules.on_update(
      "petitioner_is_final",
      "party_position",
      "new.is_petitioner = old.is_petitioner",
    ),
    db_rules.on_delete("petitioner_is_kept", "party_position", "not old.is_petitioner"),
    db.step(
      "index_petitioner",
      """
        create unique index concurrently if not exists parcel_has_one_petitioner
          on party_position (parcel) where is_petitioner
        """,
    ),

    // An interest can be withdrawn, once, and is otherwise left as it was declared.
    db_rules.on_update(
      "interest_only_ends",
      "interest",
      """
        (new.id, new.commissioner, new.parcel, new.party, new.nature, new.declared_at)
          is not distinct from
          (old.id, old.commissioner, old.parcel, old.party, old.nature, old.declared_at)
        and (old.withdrawn_at is null or new.withdrawn_at = old.withdrawn_at)
        """,
    ),
    db_rules.on_delete("interest_is_kept", "interest", "false"),

    // An exhibit's parcels are fixed when it's filed. `now()` is when the transaction began, so
    // only the one that files an exhibit can give it parcels.
    db_rules.on_update(
      "filing_is_final",
      "exhibit",
      "new.filed_in = old.filed_in and new.filed_as = old.filed_as and new.filed_at = old.filed_at",
    ),
    db_rules.on_insert(
      "concern_is_filed_with_exhibit",
      "exhibit_parcel",
      "exists (select 1 from exhibit where exhibit.id = new.exhibit_id and exhibit.filed_at = now())",
    ),
    db_rules.on_update("concern_is_final", "exhibit_parcel", "false"),
    db_rules.on_delete("concern_is_kept", "exhibit_parcel", "false"),

    // An exhibit starts out in the case that has its parcels. `exhibits_come_with_parcel` takes
    // over from there.
    db_rules.on_insert(
      "exhibit_starts_with_its_parcels",
      "exhibit",
      """
        exists (
          select 1 from exhibit_label given
          where given.exhibit_id = new.id and given.case_number = new.filed_in
            and given.label = new.filed_as)
        and exists (select 1 from exhibit_parcel concern where concern.exhibit_id = new.id)
        and not exists (
          select 1 from exhibit_parcel concern
          where concern.exhibit_id = new.id and not exists (
            select 1 from placement
            where placement.parcel = concern.parcel and placement.case_number = new.filed_in
              and placement.went_to is null))
        """,
    ),

    // With `label_is_unique_in_case`, these give what labels.stet relies on: an exhibit's label is
    // only ever the one it was filed as, plain or qualified, and no other was filed there as that.
    db.step(
      "add_exhibit_is_filed_plain",
      """
        alter table exhibit add constraint exhibit_is_filed_plain
          check (filed_as collate "C" ~ '^[A-Z0-9][-A-Z0-9.:]*$' and length(filed_as) <= 40) not valid
        """,
    ),
    db.step(
      "validate_exhibit_is_filed_plain",
      "alter table exhibit validate constraint exhibit_is_filed_plain",
    ),
    db_rules.on_insert(
      "label_is_as_filed",
      "exhibit_label",
      """
        exists (
          select 1 from exhibit
          where exhibit.id = new.exhibit_id
            and new.label in (exhibit.filed_as, exhibit.filed_as || '@' || exhibit.filed_in))
        """,
    ),

    // `consolidation_has_quorum` only looks at a new case that calls itself a consolidation. These
    // leave no other way to bring two cases' parcels together.
    db_rules.on_update(
      "opening_is_final",
      "docket_case",
      "new.origin = old.origin and new.opened_at = old.opened_at",
    ),
    db_rules.on_insert(
      "case_opens_with_its_parcels",
      "placement",
      """
        exists (
          select 1 from docket_case
          where docket_case.number = new.case_number and docket_case.opened_at = now())
        """,
    ),
    db_rules.on_insert(
      "only_consolidation_joins",
      "docket_case",
      """
        new.origin = 'consolidation'
          or (select count(distinct case_number) from placement where went_to = new.number) <= 1
        """,
    ),

    // This takes over from `exhibits_follow_parcel`, and says the same without a join. Postgres has
    // no statistics on a new case, so it would join by comparing each exhibit with each label.
    db_rules.on_insert(
      "exhibits_come_with_parcel",
      "placement",
      """
        not exists (
          select exhibit_id from exhibit_parcel where parcel = new.parcel
          except select exhibit_id from exhibit_label where case_number = new.case_number)
        """,
    ),
    db_rules.drop("exhibits_follow_parcel"),

    // This takes over from `consolidation_has_quorum`, and compares parcels as `ParcelNumber.key`
    // does. A rule can't call a function of ours, so that's written out.
    db_rules.on_insert(
      "consolidation_keeps_quorum",
      "docket_case",
      """
        new.origin <> 'consolidation' or (select quorum from commission) <= (
          select count(*) from commissioner member
          where member.is_sitting and not exists (
            select 1 from interest
            where interest.commissioner = member.id and interest.withdrawn_at is null and (
              regexp_replace(translate(interest.parcel, '.:', '--'), '(?<![0-9])0+(?=[0-9])', '', 'g')
                in (
                  select regexp_replace(translate(parcel, '.:', '--'), '(?<![0-9])0+(?=[0-9])', '', 'g')
                  from placement where case_number = new.number)
              or interest.party in (
                select stand.party_id from party_position stand
                join placement on placement.parcel = stand.parcel
                where placement.case_number = new.number))))
        """,
    ),
    db_rules.drop("consolidation_has_quorum"),

    // No two parcels have the same `ParcelNumber.key`, except those that did before it was
    // compared. They stay, and `twin` counts how many of them came earlier. For any new parcel
    // it's 0. Postgres needs statistics to choose the index, but plans badly from an empty table's.
    db.step(
      "index_parcel_by_key",
      """
        create function parcel_key(number text) returns text language sql immutable parallel safe
          return regexp_replace(translate(number, '.:', '--'), '(?<![0-9])0+(?=[0-9])', '', 'g');
        alter table parcel add column twin bigint not null default 0;
        update parcel set twin = ranked.twin
          from (
            select number,
              row_number() over (partition by parcel_key(number) order by petition, number) - 1 as twin
            from parcel) ranked
          where ranked.number = parcel.number and ranked.twin > 0;
        create unique index parcel_has_one_spelling on parcel (parcel_key(number), twin);
        do $$ begin if exists (select 1 from parcel) then analyze parcel; end if; end $$
        """,
    ),

    // In a name, these five characters are the same as U+0027. Names that were already entered
    // twice stay separate, with a `twin` as for parcels.
    db.step(
      "create_plain_apostrophes",
      """
        create function plain_apostrophes(name text) returns text language sql immutable parallel safe
          return translate(name, U&'\\0060\\2018\\2019\\02BB\\02BC', repeat(U&'\\0027', 5))
        """,
    ),
    db.step(
      "index_party_by_plain_name",
      """
        alter table party add column twin bigint not null default 0;
        update party set twin = ranked.twin
          from (
            select id,
              row_number() over (partition by plain_apostrophes(name_key) order by id) - 1 as twin
            from party) ranked
          where ranked.id = party.id and ranked.twin > 0;
        create unique index party_has_one_spelling on party (plain_apostrophes(name_key), twin)
        """,
    ),
    db.step(
      "index_commissioner_by_plain_name",
      """
        alter table commissioner add column twin bigint not null default 0;
        update commissioner set twin = ranked.twin
          from (
            select id,
              row_number() over (partition by plain_apostrophes(name_key) order by id) - 1 as twin
            from commissioner) ranked
          where ranked.id = commissioner.id and ranked.twin > 0;
        create unique index commissioner_has_one_spelling on commissioner (plain_apostrophes(name_key), twin)
        """,
    ),

    // A case ends when it's decided or withdrawn. Its panel is kept as it then stood, since seats,
    // interests and the quorum go on changing. An older build would take an ended case for an open
    // one, so it must not start.
    db.step(
      "create_ending",
      """
        create table ending (
          case_number bigint primary key references docket_case,
          status text not null check (status in ('decided', 'withdrawn')),
          reason text check ((reason is not null) = (status = 'withdrawn')),
          panel jsonb not null,
          ended_at timestamptz not null default now())
        """,
    ).block_rollback(),

    // A parcel stays in the case that it ended in, but with an outcome that stay is no longer open.
    db.step(
      "add_placement_outcome",
      """
        alter table placement
          add column outcome text check (outcome in ('approved', 'denied', 'withdrawn')),
          add constraint outcome_is_in_last_case check (outcome is null or went_to is null);
        drop index parcel_in_one_case;
        create unique index parcel_in_one_case on placement (parcel)
          where went_to is null and outcome is null
        """,
    ),

    // A parcel can be petitioned for again once its case has ended. `round` counts its earlier
    // petitions, so a parcel and a round name one petition for it, which is what a position or an
    // exhibit is tied to.
    db.step(
      "add_placement_round",
      """
        alter table placement add column round bigint not null default 0;
        create unique index round_has_one_last_stay on placement (parcel, round) where went_to is null
        """,
    ),
    db_rules.on_insert(
      "round_counts_outcomes",
      "placement",
      """
        new.round = (
          select count(*) from placement earlier
          where earlier.parcel = new.parcel and earlier.case_number < new.case_number
            and earlier.outcome is not null)
        """,
    ),
    db.step(
      "add_position_round",
      """
        alter table party_position add column round bigint not null default 0,
          drop constraint party_position_pkey,
          add constraint party_position_pkey primary key (parcel, round, party_id);
        drop index parcel_has_one_petitioner;
        create unique index parcel_has_one_petitioner on party_position (parcel, round)
          where is_petitioner
        """,
    ),
    db.step(
      "add_concern_round",
      "alter table exhibit_parcel add column round bigint not null default 0",
    ),
    db.step(
      "index_exhibit_by_round",
      """
        create index concurrently if not exists exhibit_by_round
          on exhibit_parcel (parcel, round, exhibit_id)
        """,
    ),
    db.step("drop_exhibit_by_parcel", "drop index concurrently if exists exhibit_by_parcel"),

    // These three each take over from the rule that's dropped after it, and also compare rounds.
    db_rules.on_insert(
      "exhibits_come_with_round",
      "placement",
      """
        not exists (
          select exhibit_id from exhibit_parcel where parcel = new.parcel and round = new.round
          except select exhibit_id from exhibit_label where case_number = new.case_number)
        """,
    ),
    db_rules.drop("exhibits_come_with_parcel"),
    db_rules.on_insert(
      "exhibit_starts_in_open_case",
      "exhibit",
      """
        exists (
          select 1 from exhibit_label given
          where given.exhibit_id = new.id and given.case_number = new.filed_in
            and given.label = new.filed_as)
        and exists (select 1 from exhibit_parcel concern where concern.exhibit_id = new.id)
        and not exists (
          select parcel, round from exhibit_parcel where exhibit_id = new.id
          except select parcel, round from placement
          where case_number = new.filed_in and went_to is null and outcome is null)
        """,
    ),
    db_rules.drop("exhibit_starts_with_its_parcels"),
    db_rules.on_insert(
      "consolidation_needs_quorum",
      "docket_case",
      """
        new.origin <> 'consolidation' or (select quorum from commission) <= (
          select count(*) from commissioner member
          where member.is_sitting and not exists (
            select 1 from interest
            where interest.commissioner = member.id and interest.withdrawn_at is null and (
              regexp_replace(translate(interest.parcel, '.:', '--'), '(?<![0-9])0+(?=[0-9])', '', 'g')
                in (
                  select regexp_replace(translate(parcel, '.:', '--'), '(?<![0-9])0+(?=[0-9])', '', 'g')
                  from placement where case_number = new.number)
              or interest.party in (
                select stand.party_id from party_position stand
                join placement on placement.parcel = stand.parcel and placement.round = stand.round
                where placement.case_number = new.number))))
        """,
    ),
    db_rules.drop("consolidation_keeps_quorum"),

    // A decision's motions, numbered from 0 in the order that they were sent.
    db.step(
      "create_motion",
      """
        create table motion (
          case_number bigint not null references ending,
          place bigint not null,
          parcels text[] not null,
          aye bigint[] not null,
          no bigint[] not null,
          abstain bigint[] not null,
          outcome text not null check (outcome = case
            when cardinality(aye) > cardinality(no || abstain) then 'approved' else 'denied' end),
          primary key (case_number, place))
        """,
    ),

    // Like `consolidation_needs_quorum`, this repeats what the server works out, and makes an
    // ending run again if an interest, a position, a seat or the quorum has changed since it began.
    // So a withdrawal, which has no motions, also keeps the panel that its case had at the commit.
    db_rules.on_insert(
      "motions_need_eligible_quorum",
      "ending",
      """
        not exists (
          select 1 from motion
          where motion.case_number = new.case_number
            and (select count(distinct voter) from unnest(aye || no || abstain) voter)
              < (select quorum from commission))
        and not exists (
          select unnest(aye || no || abstain) from motion where case_number = new.case_number
          except select member.id from commissioner member
          where member.is_sitting and not exists (
            select 1 from interest
            where interest.commissioner = member.id and interest.withdrawn_at is null and (
              regexp_replace(translate(interest.parcel, '.:', '--'), '(?<![0-9])0+(?=[0-9])', '', 'g')
                in (
                  select regexp_replace(translate(parcel, '.:', '--'), '(?<![0-9])0+(?=[0-9])', '', 'g')
                  from placement where case_number = new.case_number and went_to is null)
              or interest.party in (
                select stand.party_id from party_position stand
                join placement on placement.parcel = stand.parcel and placement.round = stand.round
                where placement.case_number = new.case_number and placement.went_to is null))))
        """,
    ),

    // A case ends whole, in one transaction, and each of its parcels gets its motion's outcome.
    db_rules.on_insert(
      "ending_settles_every_parcel",
      "ending",
      """
        exists (select 1 from placement where case_number = new.case_number and went_to is null)
        and not exists (
          select parcel, outcome from placement
          where case_number = new.case_number and went_to is null
            and (new.status = 'decided' or outcome is distinct from 'withdrawn')
          except select unnest(parcels), outcome from motion
          where case_number = new.case_number and new.status = 'decided')
        """,
    ),
    db_rules.on_update(
      "outcome_comes_with_ending",
      "placement",
      """
        old.outcome is null and new.round = old.round and (new.outcome is null or exists (
          select 1 from ending where ending.case_number = new.case_number and ending.ended_at = now()))
        """,
    ),
    db_rules.on_insert(
      "motion_comes_with_decision",
      "motion",
      """
        exists (
          select 1 from ending
          where ending.case_number = new.case_number and ending.status = 'decided'
            and ending.ended_at = now())
        """,
    ),

    // After that it's a record, and so are the positions that were taken in it.
    db_rules.on_update("ending_is_final", "ending", "false"),
    db_rules.on_delete("ending_is_kept", "ending", "false"),
    db_rules.on_update("motion_is_final", "motion", "false"),
    db_rules.on_delete("motion_is_kept", "motion", "false"),
    db_rules.on_insert(
      "position_is_taken_while_open",
      "party_position",
      """
        exists (
          select 1 from placement
          where parcel = new.parcel and round = new.round and went_to is null and outcome is null)
        """,
    ),
    db_rules.on_update(
      "position_is_changed_while_open",
      "party_position",
      """
        new.round = old.round and exists (
          select 1 from placement
          where parcel = old.parcel and round = old.round and went_to is null and outcome is null)
        """,
    ),
    db_rules.on_delete(
      "position_is_deleted_while_open",
      "party_position",
      """
        exists (
          select 1 from placement
          where parcel = old.parcel and round = old.round and went_to is null and outcome is null)
        """,
    ),

    // Each of a case's parties keeps, in that case, the name that it had as the case ended. An
    // older build would show its later names there, so it must not start.
    db.step(
      "create_ending_party",
      """
        create table ending_party (
          case_number bigint not null references ending,
          party_id bigint not null references party,
          name text not null,
          primary key (case_number, party_id))
        """,
    ).block_rollback(),
    db_rules.on_update("ending_party_is_final", "ending_party", "false"),
    db_rules.on_delete("ending_party_is_kept", "ending_party", "false"),

    // This doesn't compare the names. If it read `party`, entering a party would have to take turns
    // with every change to a case.
    db_rules.on_insert(
      "ending_keeps_every_party",
      "ending",
      """
        not exists (
          select stand.party_id from party_position stand
          join placement on placement.parcel = stand.parcel and placement.round = stand.round
          where placement.case_number = new.case_number and placement.went_to is null
          except select party_id from ending_party where case_number = new.case_number)
        """,
    ),

    // No party could be renamed before this, so each still has the name that its cases ended with.
    // It comes after the rule, so that a build that's still running can't add a case that it
    // misses.
    db.step(
      "fill_ending_party",
      """
        insert into ending_party (case_number, party_id, name)
        select distinct placement.case_number, party.id, party.name from placement
        join party_position stand using (parcel, round)
        join party on party.id = stand.party_id
        where placement.outcome is not null
        """,
    ),

    // Two names are the same if this makes their keys equal. A name doesn't say whether it's
    // Turkish, so U+0131 is an i, and the dot that U+0130 leaves in a key is dropped. NFD puts any
    // marks that are below, beside or through a letter before that dot.
    db.step(
      "create_plain_name",
      """
        create function plain_name(name_key text) returns text language sql immutable parallel safe
          return normalize(
            regexp_replace(
              replace(normalize(plain_apostrophes(name_key), nfd), U&'\\0131', 'i'),
              'i([\\u0316-\\u0319\\u031B-\\u033C\\u0347-\\u0349\\u034D\\u034E\\u0353-\\u0356\\u0359\\u035A]*)\\u0307+',
              'i\\1', 'g'),
            nfc)
        """,
    ),

    // Names that were already entered twice stay separate, so the twins are counted again. A
    // party's plain key is stored, since a search reads them all. An older build wouldn't keep a
    // name taken when one of the new twins gives it up, so it must not start.
    db.step(
      "index_party_by_plain_key",
      """
        drop index party_has_one_spelling;
        alter table party
          add column plain_key text not null generated always as (plain_name(name_key)) stored;
        update party set twin = ranked.twin
          from (
            select id, row_number() over (partition by plain_key order by id) - 1 as twin
            from party) ranked
          where ranked.id = party.id and ranked.twin <> party.twin;
        create unique index party_has_one_spelling on party (plain_key, twin)
        """,
    ).block_rollback(),
    db.step(
      "index_commissioner_by_plain_key",
      """
        drop index commissioner_has_one_spelling;
        update commissioner set twin = ranked.twin
          from (
            select id, row_number() over (partition by plain_name(name_key) order by id) - 1 as twin
            from commissioner) ranked
          where ranked.id = commissioner.id and ranked.twin <> commissioner.twin;
        create unique index commissioner_has_one_spelling on commissioner (plain_name(name_key), twin)
        """,
    ),

    // For the search alone, this also leaves out accents and apostrophes. It ends in NFC, or a
    // Korean syllable would match every longer one that starts with the same letters.
    db.step(
      "create_bare_name",
      """
        create function bare_name(name_key text) returns text language sql immutable parallel safe
          return normalize(
            btrim(regexp_replace(
              regexp_replace(normalize(plain_name(name_key), nfd), '[\\u0027\\u0300-\\u036F]', '', 'g'),
              ' +', ' ', 'g')),
            nfc)
        """,
    ),
    db.step(
      "add_party_bare_key",
      "alter table party add column bare_key text not null generated always as (bare_name(name_key)) stored",
    ),
  ]
}
