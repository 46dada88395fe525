// How hard a passage is for a student. 95% and 90% are the usual cutoffs in a running record.
pub table Band  | advice: Str {
  ready         | "every word can be read"
  independent   | "read it alone, after a look at the words below"
  instructional | "read it together"
  frustration   | "too hard for now"
}

pub fn Band.of(readable: Size, total: Size) -> Band {
  spec missed = total - readable

  // Nothing is rounded in a passage's favor.
  claim (result is :ready) == (missed == 0)
  claim (result is :ready | :independent) == (missed * 20 <= total)
  claim (result is :frustration) == (missed * 10 > total)

  if readable == total { return :ready }
  if readable * 100 >= total * 95 { return :independent }
  if readable * 100 >= total * 90 { :instructional } else { :frustration }
}

test "each band begins exactly at its cutoff" {
  expect Band.of(10_000, 10_000) == :ready
  expect Band.of(each(9_500, 9_999), 10_000) == :independent
  expect Band.of(each(9_000, 9_499), 10_000) == :instructional
  expect Band.of(each(0, 8_999), 10_000) == :frustration
}
