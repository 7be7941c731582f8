import ./problems

test "the sample was sound when it was issued, and the patch leaves two problems" {
  expect problems.find(issued()).is_empty()
  expect problems.find(patched()).map(it => (it.clause, it.fault))
    == [(:permission(2), :outside_opening), (:condition(9), :broken(:area(roof_garden)))]
}
