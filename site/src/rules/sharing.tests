test "odd cents go to the earliest days" {
  expect share_out(1001, [0, 0, 0]) == [334, 334, 333]
  expect share_out(2, [0, 0, 0]) == [1, 1, 0]
}

test "what a day has used comes out of that day alone" {
  expect share_out(2600, [400, 0, 0]) == [600, 1000, 1000]
}

test "a day that has used more than its share gets nothing, and the rest make up for it" {
  expect share_out(1400, [1600, 0, 0]) == [0, 700, 700]
  expect share_out(101, [0, 5000, 0]) == [51, 0, 50]
}

test "with no money, no day gets any" { expect share_out(0, [300, 0]) == [0, 0] }

test "a purchase is sliced over its own days and no others" {
  expect [-1, 0, 1, 2, 3].map(index => slice_of(1000, 3, index)) == [0, 334, 333, 333, 0]
}
