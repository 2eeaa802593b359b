expect offsets.size == spot_count and spot_at(0, 0) == middle
expect Heading.all.map(corner) == [34, 60, 56, 26, 0, 4]
expect neighbor(corner(:east), :east) is none
expect distance(corner(:east), corner(:west)) == 8

test "a stride moves by one spot, and the opposite stride comes back" {
  print = Print { from: each(0..spot_count), heading: Heading.all[each(0..6)] }
  to = print.to() else return
  expect distance(print.from, to) == 1
  expect neighbor(to, print.heading.opposite()) == print.from
  expect print_into(to, print.heading) == print
}
