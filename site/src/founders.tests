import random

test "every first visit finds five cases under way, and room to scatter" {
  var rng = random.new(each(0..40))
  first = courtyard(edit rng)
  expect first.hoard.cases.all(
    case => 20 < case.front() <= 80 and case.length() <= body_length(case)
  )
  expect first.hoard.necklace.is_empty() and first.room() > 100
}
