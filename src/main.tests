// The cases that the spec and the tickets give, each with its whole answer. transcript.tests
// describes their form. They're one story, so a test first plays the transcripts above its own.
//
// To add cases, put them at the end of the last transcript, or in a new one with a test.
import server/scenarios
import ./transcript { play }

with scenarios

test "the spec's example" { play([example]) }

// This leaves Bob 3,000 kg of receipt 1, all pledged to Cy, and Cy receipt 2.
const example = `
  op-ann POST /loads {"ticket": "T1", "holder": "bob", "grain": "corn", "grade": 2,
      "gross_kg": 30000, "tare_kg": 10000, "moisture": 200}
    => 201 {"kind": "load", "ticket": "T1", "holder": "bob", "grain": "corn", "grade": 2,
      "gross_kg": 30000, "tare_kg": 10000, "moisture": 200, "operator": "op-ann", "net_kg": 20000,
      "shrink_kg": 1066, "kg": 18934, "receipt": 1}

  op-ann POST /adjustments {"ticket": "A1", "grain": "corn", "from_grade": null, "to_grade": 1,
      "kg": 5000}
    => 201 {"kind": "adjustment", "ticket": "A1", "grain": "corn", "from_grade": null,
      "to_grade": 1, "kg": 5000, "operator": "op-ann"}

  op-ann POST /adjustments {"ticket": "A2", "grain": "corn", "from_grade": 2, "to_grade": 3,
      "kg": 4000}
    => 201 {"kind": "adjustment", "ticket": "A2", "grain": "corn", "from_grade": 2, "to_grade": 3,
      "kg": 4000, "operator": "op-ann"}

  op-ann POST /adjustments {"ticket": "A3", "grain": "corn", "from_grade": 1, "to_grade": null,
      "kg": 1001}
    => 409 {"error": "uncovered"}

  bob POST /receipts/1/pledge {"version": 1, "lender": "cy", "kg": 10000}
    => 200 {"id": 1, "grain": "corn", "grade": 2, "holder": "bob", "kg": 18934, "pledged_kg": 10000,
      "lender": "cy", "status": "open", "version": 2, "parent": null}

  bob POST /receipts/1/withdraw {"version": 2, "kg": 8935}
    => 409 {"error": "pledged"}

  op-ann POST /receipts/1/release {"version": 2, "kg": 7000}
    => 403 {"error": "forbidden"}

  cy POST /receipts/1/release {"version": 2, "kg": 7000}
    => 200 {"id": 1, "grain": "corn", "grade": 2, "holder": "bob", "kg": 18934, "pledged_kg": 3000,
      "lender": "cy", "status": "open", "version": 3, "parent": null}

  bob POST /receipts/1/withdraw {"version": 3, "kg": 15000}
    => 200 {"id": 1, "grain": "corn", "grade": 2, "holder": "bob", "kg": 3934, "pledged_kg": 3000,
      "lender": "cy", "status": "open", "version": 4, "parent": null, "drawn": [66, 14934, 0, 0, 0]}

  kill

  bob POST /receipts/1/transfer {"version": 4, "to": "cy", "kg": 934}
    => 200 {"id": 1, "grain": "corn", "grade": 2, "holder": "bob", "kg": 3000, "pledged_kg": 3000,
      "lender": "cy", "status": "open", "version": 5, "parent": null, "new_receipt": 2}

  cy GET /stock/corn
    => 200 {"grain": "corn", "stock": [4934, 0, 4000, 0, 0], "outstanding": [0, 3934, 0, 0, 0],
      "received_kg": 23934, "shipped_kg": 15000}
  `

test "receipts are split and passed on" { play([example, transfers]) }

// Cy splits receipt 2 and passes 1 kg of it on, and Bob brings a load of wheat (receipt 6).
const transfers = `
  cy POST /receipts/2/transfer {"version": 1, "to": "cy", "kg": 1}
    => 200 {"id": 2, "grain": "corn", "grade": 2, "holder": "cy", "kg": 933, "pledged_kg": 0,
      "lender": null, "status": "open", "version": 2, "parent": 1, "new_receipt": 3}

  cy POST /receipts/3/transfer {"version": 1, "to": "cy", "kg": 1}
    => 200 {"id": 3, "grain": "corn", "grade": 2, "holder": "cy", "kg": 0, "pledged_kg": 0,
      "lender": null, "status": "closed", "version": 2, "parent": 2, "new_receipt": 4}

  bob POST /receipts/1/transfer {"version": 5, "to": "cy", "kg": 1}
    => 409 {"error": "pledged"}

  restart

  cy POST /receipts/4/transfer {"version": 1, "to": "bob", "kg": 1}
    => 200 {"id": 4, "grain": "corn", "grade": 2, "holder": "cy", "kg": 0, "pledged_kg": 0,
      "lender": null, "status": "closed", "version": 2, "parent": 3, "new_receipt": 5}

  op-ann POST /loads {"ticket": "T2", "holder": "bob", "grain": "wheat", "grade": 1,
      "gross_kg": 25000, "tare_kg": 9000, "moisture": 150}
    => 201 {"kind": "load", "ticket": "T2", "holder": "bob", "grain": "wheat", "grade": 1,
      "gross_kg": 25000, "tare_kg": 9000, "moisture": 150, "operator": "op-ann", "net_kg": 16000,
      "shrink_kg": 278, "kg": 15722, "receipt": 6}

  bob GET /receipts/5
    => 200 {"id": 5, "grain": "corn", "grade": 2, "holder": "bob", "kg": 1, "pledged_kg": 0,
      "lender": null, "status": "open", "version": 1, "parent": 4}

  bob GET /stock/corn
    => 200 {"grain": "corn", "stock": [4934, 0, 4000, 0, 0], "outstanding": [0, 3934, 0, 0, 0],
      "received_kg": 23934, "shipped_kg": 15000}
  `

test "the register shows each caller what happened" { play([example, transfers, register]) }

// The register has nine entries so far.
const register = `
  op-ann GET /entries?kind=withdraw&limit=1
    => 200 {"next": null, "entries": [
      {"kind": "withdraw", "id": 4, "by": "bob", "receipt": 1, "version": 4, "holder": "bob",
        "grain": "corn", "grade": 2, "kg": 15000, "drawn": [66, 14934, 0, 0, 0]}]}

  cy POST /receipts/1/release {"version": 5, "kg": 3000}
    => 200 {"id": 1, "grain": "corn", "grade": 2, "holder": "bob", "kg": 3000, "pledged_kg": 0,
      "lender": null, "status": "open", "version": 6, "parent": null}

  restart

  cy GET /entries?receipt=1
    => 200 {"next": null, "entries": [
      {"kind": "pledge", "id": 2, "by": "bob", "receipt": 1, "version": 2, "holder": "bob",
        "grain": "corn", "grade": 2, "kg": 10000, "lender": "cy"},
      {"kind": "release", "id": 3, "by": "cy", "receipt": 1, "version": 3, "holder": "bob",
        "grain": "corn", "grade": 2, "kg": 7000, "lender": "cy"},
      {"kind": "transfer", "id": 5, "by": "bob", "receipt": 1, "version": 5, "holder": "bob",
        "grain": "corn", "grade": 2, "kg": 934, "to": "cy", "new_receipt": 2},
      {"kind": "release", "id": 10, "by": "cy", "receipt": 1, "version": 6, "holder": "bob",
        "grain": "corn", "grade": 2, "kg": 3000, "lender": "cy"}]}

  bob GET /entries?after=5&limit=2
    => 200 {"next": 9, "entries": [
      {"kind": "transfer", "id": 8, "by": "cy", "receipt": 4, "version": 2, "holder": "cy",
        "grain": "corn", "grade": 2, "kg": 1, "to": "bob", "new_receipt": 5},
      {"kind": "load", "id": 9, "by": "op-ann", "receipt": 6, "version": 1, "holder": "bob",
        "grain": "wheat", "grade": 1, "kg": 15722, "ticket": "T2"}]}

  op-ann GET /entries?receipt=4&kind=transfer
    => 200 {"next": null, "entries": [
      {"kind": "transfer", "id": 7, "by": "cy", "receipt": 3, "version": 2, "holder": "cy",
        "grain": "corn", "grade": 2, "kg": 1, "to": "cy", "new_receipt": 4},
      {"kind": "transfer", "id": 8, "by": "cy", "receipt": 4, "version": 2, "holder": "cy",
        "grain": "corn", "grade": 2, "kg": 1, "to": "bob", "new_receipt": 5}]}

  cy GET /entries?receipt=6
    => 200 {"entries": [], "next": null}

  bob GET /entries?kind=adjustment
    => 400 {"error": "bad_field"}
  `

test "a load that was keyed wrong is voided, once" { play([example, transfers, register, void]) }

// A load is keyed as 63,000 kg gross in place of 36,000.
const void = `
  op-ann POST /loads {"ticket": "T3", "holder": "cy", "grain": "corn", "grade": 2,
      "gross_kg": 63000, "tare_kg": 12000, "moisture": 180}
    => 201 {"kind": "load", "ticket": "T3", "holder": "cy", "grain": "corn", "grade": 2,
      "gross_kg": 63000, "tare_kg": 12000, "moisture": 180, "operator": "op-ann", "net_kg": 51000,
      "shrink_kg": 1509, "kg": 49491, "receipt": 7}

  cy POST /tickets/T3/void {"version": 1}
    => 403 {"error": "forbidden"}

  op-ann POST /tickets/T3/void {"version": 1}
    => 200 {"id": 7, "grain": "corn", "grade": 2, "holder": "cy", "kg": 0, "pledged_kg": 0,
      "lender": null, "status": "closed", "version": 2, "parent": null}

  restart

  op-ann POST /tickets/T3/void {"version": 1}
    => 409 {"error": "closed"}

  op-ann POST /tickets/T1/void {"version": 6}
    => 409 {"error": "spent"}

  cy GET /entries?kind=void
    => 200 {"next": null, "entries": [
      {"kind": "void", "id": 12, "by": "op-ann", "receipt": 7, "version": 2, "holder": "cy",
        "grain": "corn", "grade": 2, "kg": 49491, "ticket": "T3"}]}

  bob GET /stock/corn
    => 200 {"grain": "corn", "stock": [4934, 0, 4000, 0, 0], "outstanding": [0, 3934, 0, 0, 0],
      "received_kg": 23934, "shipped_kg": 15000}
  `

test "a load can't be voided until its lender releases it" {
  play([example, transfers, register, void, pledged_void])
}

// Cy lends against 1 kg of Bob's new load, which is receipt 8.
const pledged_void = `
  op-ann POST /loads {"ticket": "T4", "holder": "bob", "grain": "wheat", "grade": 1,
      "gross_kg": 36000, "tare_kg": 12000, "moisture": 150}
    => 201 {"kind": "load", "ticket": "T4", "holder": "bob", "grain": "wheat", "grade": 1,
      "gross_kg": 36000, "tare_kg": 12000, "moisture": 150, "operator": "op-ann", "net_kg": 24000,
      "shrink_kg": 417, "kg": 23583, "receipt": 8}

  bob POST /receipts/8/pledge {"version": 1, "lender": "cy", "kg": 1}
    => 200 {"id": 8, "grain": "wheat", "grade": 1, "holder": "bob", "kg": 23583, "pledged_kg": 1,
      "lender": "cy", "status": "open", "version": 2, "parent": null}

  restart

  op-ann POST /tickets/T4/void {"version": 2}
    => 409 {"error": "pledged"}

  cy POST /receipts/8/release {"version": 2, "kg": 1}
    => 200 {"id": 8, "grain": "wheat", "grade": 1, "holder": "bob", "kg": 23583, "pledged_kg": 0,
      "lender": null, "status": "open", "version": 3, "parent": null}

  op-ann POST /tickets/T4/void {"version": 3}
    => 200 {"id": 8, "grain": "wheat", "grade": 1, "holder": "bob", "kg": 0, "pledged_kg": 0,
      "lender": null, "status": "closed", "version": 4, "parent": null}

  op-ann GET /tickets/T4
    => 200 {"kind": "load", "ticket": "T4", "holder": "bob", "grain": "wheat", "grade": 1,
      "gross_kg": 36000, "tare_kg": 12000, "moisture": 150, "operator": "op-ann", "net_kg": 24000,
      "shrink_kg": 417, "kg": 23583, "receipt": 8}

  cy GET /entries?receipt=8
    => 200 {"next": null, "entries": [
      {"kind": "pledge", "id": 14, "by": "bob", "receipt": 8, "version": 2, "holder": "bob",
        "grain": "wheat", "grade": 1, "kg": 1, "lender": "cy"},
      {"kind": "release", "id": 15, "by": "cy", "receipt": 8, "version": 3, "holder": "bob",
        "grain": "wheat", "grade": 1, "kg": 1, "lender": "cy"}]}
  `

test "refusals come in the spec's order, and a lender's page has what's pledged to them" {
  play([example, transfers, register, void, pledged_void, refusals])
}

// Where a call is wrong in several ways, the first line of the spec's list of failures decides.
const refusals = `
  op-ann POST /loads {"ticket": "A1", "holder": "cy", "grain": "soybeans", "grade": 5,
      "gross_kg": 9001, "tare_kg": 9000, "moisture": 131}
    => 409 {"error": "duplicate_ticket"}

  op-ann POST /loads {"ticket": "T5", "holder": "cy", "grain": "soybeans", "grade": 5,
      "gross_kg": 9001, "tare_kg": 9000, "moisture": 131}
    => 422 {"error": "zero_weight"}

  op-ann POST /loads {"ticket": "T5", "holder": "cy", "grain": "soybeans", "grade": 5,
      "gross_kg": 2.4e4, "tare_kg": 9000, "moisture": 130}
    => 201 {"kind": "load", "ticket": "T5", "holder": "cy", "grain": "soybeans", "grade": 5,
      "gross_kg": 24000, "tare_kg": 9000, "moisture": 130, "operator": "op-ann", "net_kg": 15000,
      "shrink_kg": 0, "kg": 15000, "receipt": 9}

  bob POST /receipts/6/pledge {"version": 1, "lender": "cy", "kg": 15722}
    => 200 {"id": 6, "grain": "wheat", "grade": 1, "holder": "bob", "kg": 15722,
      "pledged_kg": 15722, "lender": "cy", "status": "open", "version": 2, "parent": null}

  bob POST /receipts/6/pledge {"version": 2, "lender": "op-ann", "kg": 15723}
    => 409 {"error": "other_lender"}

  cy GET /receipts?after=3&limit=2
    => 200 {"next": 6, "receipts": [
      {"id": 4, "grain": "corn", "grade": 2, "holder": "cy", "kg": 0, "pledged_kg": 0,
        "lender": null, "status": "closed", "version": 2, "parent": 3},
      {"id": 6, "grain": "wheat", "grade": 1, "holder": "bob", "kg": 15722, "pledged_kg": 15722,
        "lender": "cy", "status": "open", "version": 2, "parent": null}]}

  cy POST /receipts/1/release {"version": 6, "kg": 1}
    => 404 {"error": "not_found"}

  bob POST /receipts/x/transfer {"version": 0, "kg": 1}
    => 400 {"error": "missing_field"}
  `
