import ./network { path }

fn hop(id: u64, spare: Bandwidth) -> Hop { Hop { link: LinkId(id), spare } }

test "a link needs at least the flow's bandwidth to spare" {
  expect first_full_hop([hop(2, 10)], 10, path([1]), 10) is none
  expect first_full_hop([hop(2, 10), hop(3, 9), hop(4, 0)], 10, path([1]), 10) == hop(3, 9)
}

test "a shared link that only looks full has room" {
  expect first_full_hop([hop(1, 0), hop(3, 10)], 10, path([1, 2]), 10) is none
}

test "a shared link needs room for an increase, and a new one for the whole bandwidth" {
  expect first_full_hop([hop(1, 5), hop(2, 15)], 15, path([1]), 10) is none
  expect first_full_hop([hop(1, 4), hop(2, 14)], 15, path([1]), 10) == hop(1, 4)
  expect first_full_hop([hop(1, 0), hop(2, 4), hop(3, 3)], 4, path([1]), 10) == hop(3, 3)
}

test "the largest bandwidth fits on a shared link with the most to spare" {
  most = u64.max_value()
  expect first_full_hop([hop(1, most), hop(2, most)], most, path([1]), most) is none
}

test "a repeated link is found wherever it is" {
  expect has_no_repeats(path([3, 1, 2]))
  expect not has_no_repeats(path(each([1, 1, 2], [1, 2, 1], [2, 1, 1])))
}
