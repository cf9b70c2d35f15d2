test "the rules explain blackmail and its guide only if there is any, in lines that fit" {
  allows_blackmail = each(true, false)
  expect rules(allows_blackmail).any(line => line.contains("blackmail NAME DAYS"))
    == allows_blackmail
  expect rules(allows_blackmail).any(line => line.contains("Likely to pay")) == allows_blackmail
  expect rules(allows_blackmail).all(line => line.size <= 79)
}
