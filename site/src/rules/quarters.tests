test "sets of quarters agree with the lines that they're made from" (lines: [Period; 3]) {
  (first, second) = (of_line(lines[0]), of_line(lines[1]))
  (in_any, in_several) = (of_any(lines, of_line), of_several(lines, of_line))
  expect in_any.list() == week.quarters_where(it => hours.covers(lines, it))
  expect in_several.list() == week.quarters_where(it => lines.count(line => line.covers(it)) > 1)
  expect first.without(second).list() == first.list().filter(it => not lines[1].covers(it))
  expect first.meets(second) == first.list().any(it => lines[1].covers(it))
  expect first.includes(second) == second.list().all(it => lines[0].covers(it))
}

expect empty.list().is_empty() and whole.list().size == per_week
