// The reasons for refusing a call. A case's name is the word that the caller is sent.

pub table Refusal    | status: u16 {
  unauthorized       | 401
  not_found          | 404
  method_not_allowed | 405
  too_large          | 413
  forbidden          | 403
  bad_json           | 400
  missing_field      | 400
  bad_field          | 400
  unknown_party      | 422
  duplicate_ticket   | 409
  zero_weight        | 422
  closed             | 409
  stale_version      | 409
  spent              | 409
  other_lender       | 409
  insufficient       | 409
  pledged            | 409
  uncovered          | 409
  limit_reached      | 409
}

pub type Verdict = allowed | refused(Refusal)
