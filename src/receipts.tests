const digest: Digest = [1; 32]

test "only the next edit is new, and only the same edit is a repeat" {
  var receipts = Receipts.new()
  receipts.add(Stamp { device: "laptop", revision: 7 }, digest)
  expect receipts.find_repeat("laptop", 1, digest) == 7
  expect receipts.find_repeat("laptop", 1, [2; 32]) fails :number_used
  expect receipts.find_repeat("laptop", 2, digest) is none
  expect receipts.find_repeat("laptop", 3, digest) fails :out_of_order
  expect receipts.find_repeat("lap", 1, digest) is none
}

test "an edit whose receipt has been dropped still isn't applied again" {
  var receipts = Receipts.new()
  for revision in 1..=10_001 { receipts.add(Stamp { device: "laptop", revision }, digest) }
  expect receipts.find_repeat("laptop", 1, digest) fails :number_used
  expect receipts.find_repeat("laptop", 2, digest) == 2
}
