expect name(in_main(1_799_474_400)) == "2027-01-09T06:00:00Z"

expect name(EditionId { region: "north", issued: 1_799_474_400 }) == "north/2027-01-09T06:00:00Z"

test "a name reads back" (issued: IssueTime) {
  id = EditionId { region: each<Region>("main", "n", "north-2", "n-", "x".repeat(32)), issued }
  expect parse_name(name(id)) == id
}

test "an edition has only one name" {
  other = each("2027-01-09T06:00:00.5Z", "2027-01-09T07:00:00+01:00", "1969-12-31T23:59:59Z", "")
  expect parse_name(each("", "north/") + other) is none
}

test "a region's name is 1 to 32 small letters, digits and hyphens, and main's is left out" {
  region =
    each("", "main", "North", "norTh", "2north", "-north", "n_e", "nörth", "a/b", "x".repeat(33))
  expect parse_name("{region}/2027-01-09T06:00:00Z") is none
}
