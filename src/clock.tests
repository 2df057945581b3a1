import ./testing/fixtures { today }

fn typed(text: Str) -> Text? { parse_from(today().start, text).map(at => in_full(at)) }

test typed {
  "03:00"            => "2027-01-07 03:00"
  "23:59"            => "2027-01-07 23:59"
  "00:00"            => "2027-01-08 00:00"
  "02:59"            => "2027-01-08 02:59"
  "2027-01-09 10:00" => "2027-01-09 10:00"
  "24:00"            => none
  "9:00"             => none
  "2027-02-30 10:00" => none
}
