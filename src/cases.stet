// The public's view of a case, and of where each parcel went.
import error
import json { Json }
import sql { Row }
import server/db { Page, Tx }
import server/http { Anyone, Created }
import server/owned
import server/verbs { Verbs }
import ./access { CaseNumber, Clerk }
import ./docket { Origin }
import ./endings
import ./parcel_numbers { ParcelNumber }
import ./parties
import ./positions
import ./exhibits
import ./recusal
import ./commission
import ./voting

pub fn add_routes(edit router: http.Router<access.User>) {
  router.read("GET /cases", list)
  router.query("GET /cases/:number", show)
  router.query("GET /parcels/:parcel", show_parcel)
}

pub type Status = open | consolidated | decided | withdrawn
pub Status is Json
pub Status is Row

data Heading is Json, Row {
  number: CaseNumber,
  title: Text,
  origin: Origin,
  opened_at: Moment,
  status: Status,
}

fn headings() -> sql.Rows<Heading> {
  """
    select number, title, origin, opened_at,
      case when exists (
        select 1 from {access.open_stays()} held where held.case_number = docket_case.number)
      then 'open' else coalesce(
        (select ended.status from {access.endings()} ended where ended.case_number = docket_case.number),
        'consolidated')
      end as status
    from {access.cases()}
    """
}

data Filter is http.Query { status: Status? = none }

fn list(_: Anyone, filter: Filter, paging: owned.Wanted<100>) -> Page<Heading> {
  var rows = headings()
  if filter.status is some(status) { rows = rows.where("status = {status}") }
  db.page<Heading>(rows, "number", paging.page())
}

// A consolidated case has only former parcels and exhibits, and no parties or panel. One that was
// decided or withdrawn stays as it then stood.
pub data Case {
  number: CaseNumber,
  title: Text,
  origin: Origin,
  opened_at: Moment,
  status: Status,
  formed_from: List<CaseNumber>,
  consolidated_into: CaseNumber?,
  parcels: List<ParcelNumber>,
  former_parcels: List<docket.Departure>,
  parties: List<positions.PartyInCase>,
  exhibits: List<exhibits.ExhibitInCase>,
  former_exhibits: List<exhibits.ExhibitInCase>,
  panel: recusal.Panel?,
  ended_at: Moment?,
  motions: List<voting.Motion>?,
  reason: Text?,
}

pub Case is Json { writes_null = true }

fn show(_: Anyone, edit tx: Tx, number: CaseNumber) -> Case { error.found(find(edit tx, number)) }

// What a change that opens or ends a case returns. Only the number is kept for a repeated request,
// since a whole case can be too large to keep, and `show_changed` makes the reply from that.
pub type Changed = http.Noted<db.NoNote, CaseNumber>

pub fn changed(number: CaseNumber) -> Changed { http.Noted { note: (), reply: number } }

pub fn show_changed(_: Clerk, edit tx: Tx, number: CaseNumber) -> Created<Case>? {
  Created(try find(edit tx, number))
}

fn find(edit tx: Tx, number: CaseNumber) -> Case? {
  heading = try tx.one<Heading>("select * from {headings()} heading where number = {number}")
  parcels = docket.parcels_in(edit tx, number)
  standing = standing_of(edit tx, heading, parcels)
  every_exhibit = exhibits.ever_in(edit tx, number)
  current = Set.of(exhibits.now_in(edit tx, number, parcels))

  Case {
    number,
    title: heading.title,
    origin: heading.origin,
    opened_at: heading.opened_at,
    status: heading.status,
    formed_from: docket.sources_of(edit tx, number),
    consolidated_into: standing.consolidated_into,
    parcels,
    former_parcels: docket.departures_from(edit tx, number),
    parties: standing.parties,
    exhibits: every_exhibit.filter(exhibit => current.has(exhibit.id)),
    former_exhibits: every_exhibit.filter(exhibit => not current.has(exhibit.id)),
    panel: standing.panel,
    ended_at: standing.ended_at,
    motions: standing.motions,
    reason: standing.reason,
  }
}

// The parts of a case that depend on its status.
data Standing {
  consolidated_into: CaseNumber? = none,
  parties: List<positions.PartyInCase> = [],
  panel: recusal.Panel? = none,
  ended_at: Moment? = none,
  motions: List<voting.Motion>? = none,
  reason: Text? = none,
}

fn standing_of(edit tx: Tx, heading: Heading, parcels: [ParcelNumber]) -> Standing {
  number = heading.number
  stays = docket.open_or_ended_stays_in(number)
  match heading.status {
    :open => Standing {
      parties: positions.parties_to(edit tx, stays, parties.current()),
      panel: commission.panel_for(edit tx, parcels),
    }
    :consolidated => Standing { consolidated_into: docket.last_destination(edit tx, number) }
    :decided | :withdrawn => {
      ending = endings.of(edit tx, number)
      Standing {
        parties: positions.parties_to(edit tx, stays, endings.parties_in(number)),
        panel: ending.panel,
        ended_at: ending.ended_at,
        motions: ending.motions,
        reason: ending.reason,
      }
    }
  }
}

data Parcel {
  parcel: ParcelNumber,
  now_in: CaseNumber?,
  trail: List<CaseNumber>,
  outcomes: List<docket.Disposal>,
}

Parcel is Json { writes_null = true }

fn show_parcel(_: Anyone, edit tx: Tx, parcel: ParcelNumber) -> Parcel {
  number = docket.identify(edit tx, parcel)
  trail = docket.trail_of(edit tx, number)
  if trail.is_empty() { fail error.not_found() }
  Parcel {
    parcel: number,
    now_in: docket.read_open_stays(edit tx, [number]).first()?.case_number,
    trail,
    outcomes: docket.outcomes_of(edit tx, number),
  }
}
