import time

fn names_from(now: Str) -> List<Text> {
  from(time.parse(now) else panic("that isn't a time")).map(term => name(term))
}

expect names_from("2027-01-08T00:00:00Z")
  == ["Fall 2026", "Spring 2027", "Fall 2027", "Spring 2028"]

test "a term begins at midnight in Korea" {
  expect names_from("2027-02-28T14:59:59Z")[0] == "Fall 2026"
  expect names_from("2027-02-28T15:00:00Z")[0] == "Spring 2027"
  expect names_from("2027-08-31T14:59:59Z")[0] == "Spring 2027"
  expect names_from("2027-08-31T15:00:00Z")[0] == "Fall 2027"
}
