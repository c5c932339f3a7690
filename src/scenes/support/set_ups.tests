// The dockets that scenes on several subjects start from.
import sql
import server/scenarios { Reply }
import ../../helpers {
  Motion, Request, add_case, add_party, consolidate, decide, declare_in_parcel, declare_in_party,
  file_exhibit, petition, seat_commission, set_quorum, set_sitting, sever, take_position,
  withdraw_interest,
}

// O'Neil, who is party 1, has cases 1 and 2. Kai is party 2, and both commissioners are needed.
pub fn set_up_neighbors() {
  seat_commission(["Ana", "Ben"], quorum: 2)
  _ = (add_party("O'Neil"), add_party("Kai"))
  _ = (petition(1, ["4-8-003:034"]), petition(1, ["4-8-003:035"]))
}

// Three cases of one parcel each, and two commissioners, who are both needed.
pub fn set_up_three_cases() {
  seat_commission(["Ana", "Ben"], quorum: 2)
  for parcel in ["P-1", "P-2", "P-3"] {
    _ = file_exhibit(add_case([parcel]), "A", "Deed to {parcel}")
  }
}

// Ben works for Kai, who is party 4 and has no position yet.
pub fn set_up_for_setback() {
  set_up_three_cases()
  _ = declare_in_party(2, add_party("Kai"))
}

// Case 4 has P-1 and P-2, and an exhibit on each. Ana and Ben are both needed, and both vote.
pub fn set_up_for_vote() {
  set_up_for_setback()
  expect consolidate([1, 2]).int_at("number") == 4
}

pub fn approve_both() -> Reply { decide(4, [Motion { parcels: ["P-1", "P-2"], aye: [1, 2] }]) }

// ## A hearing

// Cases X, Y, Z and S are numbered 1 to 4. X had 4-1 and 4-2, and Y had 4-3. They were consolidated
// into Z, and then 4-2 was severed into S.
pub fn set_up_hearing() {
  seat_commission(["Ana", "Ben", "Cy", "Di", "Ed"], quorum: 3)
  _ = (add_party("Mauka"), add_party("Makai"), add_party("Kai"))
  _ = (petition(1, ["4-1", "4-2"]), petition(2, ["4-3"]))
  _ = (file_exhibit(1, "A", "Survey"), file_exhibit(2, "A", "Deed"))
  _ = (take_position(3, "oppose", "4-1"), declare_in_party(1, 3))
  _ = (consolidate([1, 2]), sever(3, ["4-2"]))
}

// Ben, Cy and Di say aye.
pub fn carried(parcels: List<Text>?) -> Motion { Motion { parcels, aye: [2, 3, 4] } }

pub fn decide_z() -> Reply {
  decide(3, [
    Motion { parcels: ["04.1"], aye: [2, 3], no: [4], abstain: [5] },
    Motion { parcels: ["4-3"], aye: [2, 3], abstain: [4] },
  ])
}

pub fn change_commission() {
  _ = (withdraw_interest(1, 1), declare_in_parcel(2, "4-1"))
  _ = (set_sitting(5, false), set_quorum(2))
}

// ## Every kind of write

pub fn set_up_for_writes() {
  set_up_three_cases()
  _ = (add_case(["P-4", "P-5"]), take_position(2, "oppose", "P-1"), declare_in_parcel(1, "P-9"))
}

// `status` is what it gets after `set_up_for_writes`.
pub data ClerkWrite { request: Request, status: Int }

// Each kind of write that a clerk can make.
pub const clerk_writes: List<ClerkWrite> = [
  ClerkWrite { request: Request("POST", "/parties", `{"name":"Lani"}`), status: 201 },
  ClerkWrite { request: Request("PATCH", "/parties/1", `{"name":"Lani"}`), status: 200 },
  ClerkWrite {
    request: Request("POST", "/petitions", `{"title":"To urban","petitioner":1,"parcels":["P-9"]}`),
    status: 201,
  },
  ClerkWrite {
    request: Request("PUT", "/parcels/P-2/positions/1", `{"stance":"oppose"}`),
    status: 204,
  },
  ClerkWrite { request: Request("DELETE", "/parcels/P-1/positions/2"), status: 204 },
  ClerkWrite {
    request: Request("POST", "/cases/1/exhibits", `{"label":"B","title":"Map"}`),
    status: 201,
  },
  ClerkWrite {
    request: Request("POST", "/commissioners/1/interests", `{"parcel":"P-1","nature":"Owns it"}`),
    status: 201,
  },
  ClerkWrite { request: Request("DELETE", "/commissioners/1/interests/1"), status: 204 },
  ClerkWrite { request: Request("POST", "/consolidations", `{"cases":[1,2]}`), status: 201 },
  ClerkWrite {
    request: Request("POST", "/cases/4/severances", `{"parcels":["P-4"]}`),
    status: 201,
  },
  ClerkWrite {
    request: Request("POST", "/cases/4/decision", `{"motions":[{"aye":[1,2]}]}`),
    status: 201,
  },
  ClerkWrite { request: Request("POST", "/cases/4/withdrawal", `{"reason":"Sold"}`), status: 201 },
]

// Each of those writes changes one of these.
pub const docket_sizes: Sql = """
  select (select count(*) from party), (select count(*) from docket_case),
    (select count(*) from party_position), (select count(*) from exhibit),
    (select count(*) from interest where withdrawn_at is null), (select count(*) from ending),
    (select name from party where id = 1)
  """
