// Dockets that earlier versions left. Each scene starts the server on one, which upgrades it.
import sql
import server/test_db
import ../../database/history
import ../../main

// The migrations that each had run, which stop just before the group that's in its name.
const before_spellings = history.first_docket
const before_renaming = before_spellings + history.spellings + history.endings
const before_one_letter_i = before_renaming + history.renaming

// ## From before spellings were compared

// `more` are added to `older_rows`.
pub fn with_docket_before_spellings(more: List<Sql> = [], scene: fn()) {
  test_db.run(main.main, before_spellings, inserts: [older_rows] + more, scene)
}

// Case 1 has 4-1, and case 2 has 04-1 and 05-1. Ana has an interest in a third spelling of the
// first two. The block makes it one transaction.
const older_rows: Sql = """
  do $$ begin
  update commission set quorum = 1;
  insert into commissioner (name, name_key) values ('Ana', 'ana'), ('Ben', 'ben');
  insert into party (name, name_key) values ('O''Neil', 'o''neil'), ('O’Neil', 'o’neil');
  insert into docket_case (title, origin) values ('To urban', 'petition'), ('To rural', 'petition');
  insert into parcel values ('4-1', 1), ('04-1', 2), ('05-1', 2);
  insert into placement select petition, number from parcel;
  insert into party_position select number, petition, 'support', true from parcel;
  insert into exhibit (title, filed_in, filed_as) values ('Deed', 2, 'A');
  insert into exhibit_parcel values (1, '04-1');
  insert into exhibit_label values (2, 1, 'A');
  insert into interest (commissioner, parcel, nature) values (1, '004-1', 'Owns it');
  end $$
  """

pub const third_twin: Sql = "insert into party (name, name_key) values ('OʻNeil', 'oʻneil')"

pub const older_consolidation: Sql = """
  do $$ begin
  insert into docket_case (title, origin) values ('Both', 'consolidation');
  update placement set went_to = 3;
  insert into placement select 3, number from parcel;
  insert into exhibit_label values (3, 1, 'A');
  insert into interest (commissioner, parcel, nature) values (2, '5-1', 'Owns it');
  end $$
  """

// ## From before parties could be renamed

pub fn with_docket_before_renaming(scene: fn()) {
  test_db.run(main.main, before_renaming, inserts: older_endings, scene)
}

// Mauka petitioned for 4-1 and 4-2 in case 1. Kai opposes 4-1, and Lani opposes 4-2, which was
// severed into case 2. Case 1 was withdrawn, and so was Lani's petition for 4-1, in case 3.
const older_endings: List<Sql> = [
  """
    do $$ begin
    insert into party (name, name_key) values ('Mauka', 'mauka'), ('Kai', 'kai'), ('Lani', 'lani');
    insert into docket_case (title, origin) values ('To urban', 'petition'), ('Shore', 'severance');
    insert into parcel values ('4-1', 1), ('4-2', 1);
    insert into placement values (1, '4-1', null), (1, '4-2', 2), (2, '4-2', null);
    insert into party_position values ('4-1', 1, 'support', true), ('4-2', 1, 'support', true),
      ('4-1', 2, 'oppose', false), ('4-2', 3, 'oppose', false);
    end $$
    """,
  withdraw_older_case,
  """
    do $$ begin
    insert into docket_case (title, origin) values ('Again', 'petition');
    insert into placement (case_number, parcel, round) values (3, '4-1', 1);
    insert into party_position values ('4-1', 3, 'support', true, 1);
    end $$
    """,
  withdraw_older_case,
]

const withdraw_older_case: Sql = """
  with ended as (
    update placement set outcome = 'withdrawn' where parcel = '4-1' and outcome is null
    returning case_number)
  insert into ending
  select case_number, 'withdrawn', 'Sold',
    '\{"quorum": 5, "has_quorum": false, "eligible": [], "recused": []}'
  from ended
  """

// ## From before I was one letter

pub fn with_docket_before_one_letter_i(scene: fn()) {
  inserts = [turkish_twins, withdraw_first_twin]
  test_db.run(main.main, before_one_letter_i, inserts: inserts, scene)
}

// Işık's case 1 was withdrawn, and IŞIK's case 2 is open.
const turkish_twins: Sql = """
  do $$ begin
  insert into clerk (name, token_hash) values ('Lee', sha256('the token that Lee was issued'));
  insert into commissioner (name, name_key) values ('Yıldız', 'yıldız'), ('YILDIZ', 'yildiz');
  insert into party (name, name_key) values ('Işık', 'işık'), ('IŞIK', 'işik');
  insert into docket_case (title, origin) values ('To urban', 'petition'), ('To rural', 'petition');
  insert into parcel values ('4-1', 1), ('4-2', 2);
  insert into placement select petition, number from parcel;
  insert into party_position select number, petition, 'support', true from parcel;
  end $$
  """

const withdraw_first_twin: Sql = """
  do $$ begin
  update placement set outcome = 'withdrawn' where case_number = 1;
  insert into ending
    values (1, 'withdrawn', 'Sold', '\{"quorum": 5, "has_quorum": false, "eligible": [], "recused": []}');
  insert into ending_party values (1, 1, 'Işık');
  end $$
  """
