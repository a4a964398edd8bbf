test "each signal has its own bit in the mask of those that are ignored" {
  status = "Name:\tSigIgn: 0\nSigBlk:\t0000000000000800\nSigIgn:\t8000000000000200\n"
  expect is_ignored(:usr1, status) == true
  expect is_ignored(:usr2, status) == false
  expect is_ignored(:rt30, status) == true
}

test "a status without the mask says nothing about a signal" {
  expect is_ignored(:usr1, each("", "SigBlk:\t0\n", "SigIgn:\n")) is none
}
