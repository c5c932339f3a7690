-- The tables and functions as they are today, apart from the server library's. The server never
-- runs this file. database.tests expects it to give just what the migrations give.

-- ## Names (names.stet says how they're compared, and what these keys and functions are for)

-- These five characters are the same as U+0027.
create function plain_apostrophes(name text) returns text language sql immutable parallel safe
  return translate(name, U&'\0060\2018\2019\02BB\02BC', repeat(U&'\0027', 5));

-- U+0131 is an i, and the dot that U+0130 leaves in a folded name is dropped. NFD puts any marks
-- that are below, beside or through a letter before that dot.
create function plain_name(name_key text) returns text language sql immutable parallel safe
  return normalize(
    regexp_replace(
      replace(normalize(plain_apostrophes(name_key), nfd), U&'\0131', 'i'),
      'i([\u0316-\u0319\u031B-\u033C\u0347-\u0349\u034D\u034E\u0353-\u0356\u0359\u035A]*)\u0307+',
      'i\1', 'g'),
    nfc);

-- This ends in NFC, or a Korean syllable would match every longer one that starts with the same
-- letters.
create function bare_name(name_key text) returns text language sql immutable parallel safe
  return normalize(
    btrim(regexp_replace(
      regexp_replace(normalize(plain_name(name_key), nfd), '[\u0027\u0300-\u036F]', '', 'g'),
      ' +', ' ', 'g')),
    nfc);

-- ## People

-- `plain_key` and `bare_key` are stored, since a search reads them all.
create table party (
  id bigserial primary key,
  name text not null,
  name_key text not null unique,
  twin bigint not null default 0,
  plain_key text not null generated always as (plain_name(name_key)) stored,
  bare_key text not null generated always as (bare_name(name_key)) stored);
create unique index party_has_one_spelling on party (plain_key, twin);

create table clerk (id bigserial primary key, name text not null, token_hash bytea unique);

-- ## Cases and parcels

create table docket_case (
  number bigserial primary key,
  title text not null,
  origin text not null,
  opened_at timestamptz not null default now());

-- The same as `ParcelNumber.key`.
create function parcel_key(number text) returns text language sql immutable parallel safe
  return regexp_replace(translate(number, '.:', '--'), '(?<![0-9])0+(?=[0-9])', '', 'g');

-- `petition` is the parcel's first case. No two parcels have the same key, except those that did
-- before keys were compared. `twin` counts how many of those came earlier, so a new parcel's is 0.
create table parcel (
  number text collate "C" primary key,
  petition bigint not null references docket_case,
  twin bigint not null default 0);
create unique index parcel_has_one_spelling on parcel (parcel_key(number), twin);

-- Each row is a parcel's stay in a case, which is what the code calls it. A stay is one of these:
-- - Open. The parcel is in the case now, and `went_to` and `outcome` are null.
-- - Ended. The case ended with the parcel in it, and gave it an `outcome`.
-- - Former. The parcel left, and `went_to` is its next case.
--
-- `round` counts the parcel's earlier petitions. So a parcel and a round name one petition for it,
-- which is what a position or an exhibit is tied to.
create table placement (
  case_number bigint not null references docket_case,
  parcel text collate "C" not null references parcel,
  went_to bigint check (went_to > case_number),
  outcome text check (outcome in ('approved', 'denied', 'withdrawn')),
  round bigint not null default 0,
  primary key (case_number, parcel),
  constraint outcome_is_in_last_case check (outcome is null or went_to is null),
  foreign key (went_to, parcel) references placement deferrable initially deferred);
create index placement_by_parcel on placement (parcel, case_number);
create index placement_by_destination on placement (went_to, parcel);

-- A parcel has at most one open stay, and each round has at most one that's open or ended. A round
-- also has at least one, since `went_to` leads through ever higher case numbers, and that trail has
-- to stop. The foreign key gives every parcel a first round.
create unique index parcel_in_one_case on placement (parcel)
  where went_to is null and outcome is null;
create unique index round_has_one_last_stay on placement (parcel, round) where went_to is null;
alter table parcel add foreign key (petition, number) references placement
  deferrable initially deferred;

create table party_position (
  parcel text collate "C" not null references parcel,
  party_id bigint not null references party,
  stance text not null check (stance in ('support', 'oppose', 'neutral')),
  is_petitioner boolean not null default false check (stance = 'support' or not is_petitioner),
  round bigint not null default 0,
  primary key (parcel, round, party_id));
create unique index parcel_has_one_petitioner on party_position (parcel, round) where is_petitioner;

-- ## Exhibits

create table exhibit (
  id bigserial primary key,
  title text not null,
  filed_in bigint not null references docket_case,
  filed_as text not null,
  filed_at timestamptz not null default now(),
  constraint exhibit_is_filed_plain
    check (filed_as collate "C" ~ '^[A-Z0-9][-A-Z0-9.:]*$' and length(filed_as) <= 40));

-- Each row is a concern: a parcel that an exhibit is about.
create table exhibit_parcel (
  exhibit_id bigint not null references exhibit,
  parcel text collate "C" not null references parcel,
  round bigint not null default 0,
  primary key (exhibit_id, parcel));
create index exhibit_by_round on exhibit_parcel (parcel, round, exhibit_id);

-- An exhibit has a row for each case that it is or was in.
create table exhibit_label (
  case_number bigint not null references docket_case,
  exhibit_id bigint not null references exhibit,
  label text not null,
  primary key (case_number, exhibit_id),
  constraint label_is_unique_in_case unique (label, case_number));
create index label_by_exhibit on exhibit_label (exhibit_id, case_number);

-- ## The commission

-- The migrations add its one row, with a quorum of 5.
create table commission (
  is_the_only_row boolean primary key default true check (is_the_only_row),
  quorum bigint not null check (quorum >= 1));

create table commissioner (
  id bigserial primary key,
  name text not null,
  name_key text not null unique,
  is_sitting boolean not null default true,
  twin bigint not null default 0);
create unique index commissioner_has_one_spelling on commissioner (plain_name(name_key), twin);

-- `parcel` is spelled as it was declared, and needn't be on the docket.
create table interest (
  id bigserial primary key,
  commissioner bigint not null references commissioner,
  parcel text collate "C",
  party bigint references party,
  nature text not null,
  declared_at timestamptz not null default now(),
  withdrawn_at timestamptz,
  check ((parcel is null) <> (party is null)));
create index interest_by_commissioner on interest (commissioner, id);

-- ## Ended cases

-- The panel is kept as it stood when the case ended, since seats, interests and the quorum go on
-- changing.
create table ending (
  case_number bigint primary key references docket_case,
  status text not null check (status in ('decided', 'withdrawn')),
  reason text check ((reason is not null) = (status = 'withdrawn')),
  panel jsonb not null,
  ended_at timestamptz not null default now());

-- The name that each of a case's parties had as the case ended.
create table ending_party (
  case_number bigint not null references ending,
  party_id bigint not null references party,
  name text not null,
  primary key (case_number, party_id));

-- A decision's motions, numbered from 0 in the order that they were sent.
create table motion (
  case_number bigint not null references ending,
  place bigint not null,
  parcels text[] not null,
  aye bigint[] not null,
  no bigint[] not null,
  abstain bigint[] not null,
  outcome text not null check (outcome = case
    when cardinality(aye) > cardinality(no || abstain) then 'approved' else 'denied' end),
  primary key (case_number, place));
