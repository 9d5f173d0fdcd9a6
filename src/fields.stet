// Reads a request's values, with lines 5 to 8 of the spec's list of failures. A JSON body is read
// by hand because the spec takes 1.0 and 1e2 for integers, which a typed body doesn't.
import json
import ./refusal { Refusal }

pub type Fields { body: json.Doc }

// Whatever RFC 8259 calls an object is accepted, even if it repeats a name or is very deep.
const any_object = json.Options {
  from_request: true,
  allow_duplicates: true,
  keep_deeper_raw: true,
}

// All the names are looked for here, since a missing field comes before any bad one.
pub fn Fields.new(bytes: [u8], required: [Str]) -> Fields {
  body = json.parse_with(bytes, any_object) catch _ { fail Refusal.bad_json }
  if body.root().value() is not :object(_) { fail Refusal.bad_json }
  if required.any(name => body.at(name).value() is :missing) { fail Refusal.missing_field }
  Fields { body }
}

pub fn Fields.is_null(self, name: Str) -> Bool { @body.at(name).value() is :null }

pub fn Fields.text(self, name: Str) -> Text { valid(@body.at(name).as_text()) }

pub fn Fields.integer(self, name: Str) -> Int {
  field = @body.at(name)

  // `decimal` alone would also take a long number in quotes.
  if field.value() is not :number(_) { fail Refusal.bad_field }
  field.decimal(Int.min_value(), Int.max_value(), places: 0) catch _ { fail Refusal.bad_field }
}

// Refuses a value that didn't fit its type, as in `valid(Grade.of(number))`.
pub fn valid<T>(take value: T?) -> T { value else fail Refusal.bad_field }

type Version = Int where 1 <= it <= 1_000_000_000_000_000

pub fn read_version(fields: Fields) -> Int { valid(Version.of(fields.integer("version"))) }

// An id in a path has one spelling, so +1 and 01 are malformed.
pub fn read_id(text: Str) -> Int {
  if text.to_int() is some(id) and "{id}" == text { id } else { fail Refusal.not_found }
}

// Reads a query parameter that's a number.
pub fn read_digits(text: Str, least: Int, most: Int) -> Int {
  number = valid(text.to_int())
  if not (text.bytes.all(byte => byte.is_digit()) and least <= number <= most) {
    fail Refusal.bad_field
  }

  number
}
