import ../suggestions { complaints, guest_rating }

const written_complaints = `{"name":"Complaints per 100 stays","unit":"","better":"lower",`
  + `"ratio":{"top":"complaints","bottom":"stays","multiplier":"hundred"},`
  + `"formula":{"multiplier":"hundred","precision":"tenths"}}`

test "a meaning is written as open pages and their stored typing expect" {
  expect json.encode(complaints.meaning()) == written_complaints
  expect json.encode(guest_rating.meaning())
    == `{"name":"Guest rating","unit":"","better":"higher"}`
}

test "a meaning reads back as itself, and one with two multipliers isn't read" (drawn: Definition) {
  expect json.try_decode<Meaning>(json.encode(drawn.meaning())) == drawn.meaning()
  expect json.try_decode<Meaning>(written_complaints.replace(`"hundred",`, `"one",`)) is none
}
