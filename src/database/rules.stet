// The rules that the database keeps today, beyond its tables' constraints. Each is checked at the
// commit, whichever route or program writes.
//
// Each is also a migration that has run, so it can't be edited. To change one, move it into
// history.stet in place of its name, and add steps there for its successor and to drop it.
import server/db_rules

// ## Cases and their parcels' stays

// A stay ends once, when its parcel leaves or gets an outcome, and is never erased.
pub const placement_only_ends = db_rules.on_update(
  "placement_only_ends",
  "placement",
  "old.went_to is null and new.case_number = old.case_number and new.parcel = old.parcel",
)

pub const placement_is_kept = db_rules.on_delete("placement_is_kept", "placement", "false")

// A parcel's round is the number of its earlier petitions, which have all ended.
pub const round_counts_outcomes = db_rules.on_insert(
  "round_counts_outcomes",
  "placement",
  """
    new.round = (
      select count(*) from placement earlier
      where earlier.parcel = new.parcel and earlier.case_number < new.case_number
        and earlier.outcome is not null)
    """,
)

// ## A consolidation's quorum

// This repeats what recusal.stet works out, so that a slip in the queries which feed that can't let
// a consolidation through. It also makes a consolidation run again if an interest, a seat or the
// quorum has changed since it began. Being serializable doesn't do that. A rule can't call a
// function of ours, so `parcel_key` is written out.
pub const consolidation_needs_quorum = db_rules.on_insert(
  "consolidation_needs_quorum",
  "docket_case",
  """
    new.origin <> 'consolidation' or (select quorum from commission) <= (
      select count(*) from commissioner member
      where member.is_sitting and not exists (
        select 1 from interest
        where interest.commissioner = member.id and interest.withdrawn_at is null and (
          regexp_replace(translate(interest.parcel, '.:', '--'), '(?<![0-9])0+(?=[0-9])', '', 'g')
            in (
              select regexp_replace(translate(parcel, '.:', '--'), '(?<![0-9])0+(?=[0-9])', '', 'g')
              from placement where case_number = new.number)
          or interest.party in (
            select stand.party_id from party_position stand
            join placement on placement.parcel = stand.parcel and placement.round = stand.round
            where placement.case_number = new.number))))
    """,
)

// `consolidation_needs_quorum` only looks at a new case that calls itself a consolidation. These
// three leave no other way to bring two cases' parcels together.
pub const opening_is_final = db_rules.on_update(
  "opening_is_final",
  "docket_case",
  "new.origin = old.origin and new.opened_at = old.opened_at",
)

pub const case_opens_with_its_parcels = db_rules.on_insert(
  "case_opens_with_its_parcels",
  "placement",
  """
    exists (
      select 1 from docket_case
      where docket_case.number = new.case_number and docket_case.opened_at = now())
    """,
)

pub const only_consolidation_joins = db_rules.on_insert(
  "only_consolidation_joins",
  "docket_case",
  """
    new.origin = 'consolidation'
      or (select count(distinct case_number) from placement where went_to = new.number) <= 1
    """,
)

// ## Positions

// A position is tied to one party, and to one petition for one parcel. Once that petition has
// ended, the position is part of the record.
pub const position_stays_with_parcel = db_rules.on_update(
  "position_stays_with_parcel",
  "party_position",
  "new.parcel = old.parcel and new.party_id = old.party_id",
)

pub const position_is_taken_while_open = db_rules.on_insert(
  "position_is_taken_while_open",
  "party_position",
  """
    exists (
      select 1 from placement
      where parcel = new.parcel and round = new.round and went_to is null and outcome is null)
    """,
)

pub const position_is_changed_while_open = db_rules.on_update(
  "position_is_changed_while_open",
  "party_position",
  """
    new.round = old.round and exists (
      select 1 from placement
      where parcel = old.parcel and round = old.round and went_to is null and outcome is null)
    """,
)

pub const position_is_deleted_while_open = db_rules.on_delete(
  "position_is_deleted_while_open",
  "party_position",
  """
    exists (
      select 1 from placement
      where parcel = old.parcel and round = old.round and went_to is null and outcome is null)
    """,
)

// A petitioner is part of the petition, so their position is never given up or handed on.
pub const petitioner_is_final = db_rules.on_update(
  "petitioner_is_final",
  "party_position",
  "new.is_petitioner = old.is_petitioner",
)

pub const petitioner_is_kept =
  db_rules.on_delete("petitioner_is_kept", "party_position", "not old.is_petitioner")

// ## Exhibits

// An exhibit's parcels are fixed when it's filed. `now()` is when the transaction began, so only
// the one that files an exhibit can give it parcels.
pub const filing_is_final = db_rules.on_update(
  "filing_is_final",
  "exhibit",
  "new.filed_in = old.filed_in and new.filed_as = old.filed_as and new.filed_at = old.filed_at",
)

pub const concern_is_filed_with_exhibit = db_rules.on_insert(
  "concern_is_filed_with_exhibit",
  "exhibit_parcel",
  "exists (select 1 from exhibit where exhibit.id = new.exhibit_id and exhibit.filed_at = now())",
)

pub const concern_is_final = db_rules.on_update("concern_is_final", "exhibit_parcel", "false")
pub const concern_is_kept = db_rules.on_delete("concern_is_kept", "exhibit_parcel", "false")

// An exhibit starts out in the open case that has all of its parcels, under the label that it was
// filed as.
pub const exhibit_starts_in_open_case = db_rules.on_insert(
  "exhibit_starts_in_open_case",
  "exhibit",
  """
    exists (
      select 1 from exhibit_label given
      where given.exhibit_id = new.id and given.case_number = new.filed_in
        and given.label = new.filed_as)
    and exists (select 1 from exhibit_parcel concern where concern.exhibit_id = new.id)
    and not exists (
      select parcel, round from exhibit_parcel where exhibit_id = new.id
      except select parcel, round from placement
      where case_number = new.filed_in and went_to is null and outcome is null)
    """,
)

// From then on it has a label in each case that gets one of those parcels in the same round. This
// has no join, since Postgres has no statistics on a new case, and would compare each exhibit with
// each label.
pub const exhibits_come_with_round = db_rules.on_insert(
  "exhibits_come_with_round",
  "placement",
  """
    not exists (
      select exhibit_id from exhibit_parcel where parcel = new.parcel and round = new.round
      except select exhibit_id from exhibit_label where case_number = new.case_number)
    """,
)

// With the constraints `label_is_unique_in_case` and `exhibit_is_filed_plain`, these three give
// what labels.stet relies on: an exhibit's label is only ever the one it was filed as, plain or
// qualified, and no other was filed there as that.
pub const label_is_as_filed = db_rules.on_insert(
  "label_is_as_filed",
  "exhibit_label",
  """
    exists (
      select 1 from exhibit
      where exhibit.id = new.exhibit_id
        and new.label in (exhibit.filed_as, exhibit.filed_as || '@' || exhibit.filed_in))
    """,
)

pub const label_is_final = db_rules.on_update("label_is_final", "exhibit_label", "false")
pub const label_is_kept = db_rules.on_delete("label_is_kept", "exhibit_label", "false")

// ## Interests

// An interest can be withdrawn, once, and is otherwise left as it was declared.
pub const interest_only_ends = db_rules.on_update(
  "interest_only_ends",
  "interest",
  """
    (new.id, new.commissioner, new.parcel, new.party, new.nature, new.declared_at)
      is not distinct from
      (old.id, old.commissioner, old.parcel, old.party, old.nature, old.declared_at)
    and (old.withdrawn_at is null or new.withdrawn_at = old.withdrawn_at)
    """,
)

pub const interest_is_kept = db_rules.on_delete("interest_is_kept", "interest", "false")

// ## The end of a case

// Like `consolidation_needs_quorum`, this repeats what the server works out, and makes an ending
// run again if an interest, a position, a seat or the quorum has changed since it began. So a
// withdrawal, which has no motions, also keeps the panel that its case had at the commit.
pub const motions_need_eligible_quorum = db_rules.on_insert(
  "motions_need_eligible_quorum",
  "ending",
  """
    not exists (
      select 1 from motion
      where motion.case_number = new.case_number
        and (select count(distinct voter) from unnest(aye || no || abstain) voter)
          < (select quorum from commission))
    and not exists (
      select unnest(aye || no || abstain) from motion where case_number = new.case_number
      except select member.id from commissioner member
      where member.is_sitting and not exists (
        select 1 from interest
        where interest.commissioner = member.id and interest.withdrawn_at is null and (
          regexp_replace(translate(interest.parcel, '.:', '--'), '(?<![0-9])0+(?=[0-9])', '', 'g')
            in (
              select regexp_replace(translate(parcel, '.:', '--'), '(?<![0-9])0+(?=[0-9])', '', 'g')
              from placement where case_number = new.case_number and went_to is null)
          or interest.party in (
            select stand.party_id from party_position stand
            join placement on placement.parcel = stand.parcel and placement.round = stand.round
            where placement.case_number = new.case_number and placement.went_to is null))))
    """,
)

// A case ends whole, in one transaction, and each of its parcels gets its motion's outcome.
pub const ending_settles_every_parcel = db_rules.on_insert(
  "ending_settles_every_parcel",
  "ending",
  """
    exists (select 1 from placement where case_number = new.case_number and went_to is null)
    and not exists (
      select parcel, outcome from placement
      where case_number = new.case_number and went_to is null
        and (new.status = 'decided' or outcome is distinct from 'withdrawn')
      except select unnest(parcels), outcome from motion
      where case_number = new.case_number and new.status = 'decided')
    """,
)

pub const outcome_comes_with_ending = db_rules.on_update(
  "outcome_comes_with_ending",
  "placement",
  """
    old.outcome is null and new.round = old.round and (new.outcome is null or exists (
      select 1 from ending where ending.case_number = new.case_number and ending.ended_at = now()))
    """,
)

pub const motion_comes_with_decision = db_rules.on_insert(
  "motion_comes_with_decision",
  "motion",
  """
    exists (
      select 1 from ending
      where ending.case_number = new.case_number and ending.status = 'decided'
        and ending.ended_at = now())
    """,
)

// A name is kept for each of the case's parties. This doesn't compare the names. If it read
// `party`, entering a party would have to take turns with every change to a case.
pub const ending_keeps_every_party = db_rules.on_insert(
  "ending_keeps_every_party",
  "ending",
  """
    not exists (
      select stand.party_id from party_position stand
      join placement on placement.parcel = stand.parcel and placement.round = stand.round
      where placement.case_number = new.case_number and placement.went_to is null
      except select party_id from ending_party where case_number = new.case_number)
    """,
)

// After that the ending is a record.
pub const ending_is_final = db_rules.on_update("ending_is_final", "ending", "false")
pub const ending_is_kept = db_rules.on_delete("ending_is_kept", "ending", "false")
pub const motion_is_final = db_rules.on_update("motion_is_final", "motion", "false")
pub const motion_is_kept = db_rules.on_delete("motion_is_kept", "motion", "false")

pub const ending_party_is_final =
  db_rules.on_update("ending_party_is_final", "ending_party", "false")

pub const ending_party_is_kept = db_rules.on_delete("ending_party_is_kept", "ending_party", "false")
