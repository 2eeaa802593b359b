fn walkers(headings: [Heading]) -> List<Species> {
  prints = headings.map(heading => Print { from: grid.middle, heading })
  Species.all.filter(species => species.has_gait(prints))
}

test "the same prints can fit several gaits" {
  expect walkers([:east]) == [:fox, :stoat]
  expect walkers([:east, :east]) == [:fox, :hare]
  expect walkers([:east, :south_east]) == [:stoat, :hare]
  expect walkers([:east, :east, :east]) == [:fox]
  expect walkers([:east, :south_west, :east]) == [:stoat]
}

test "some prints fit no gait" {
  expect walkers([]).is_empty()
  expect walkers([:east, :west]).is_empty()
  expect walkers([:east, :east, :south_east]).is_empty()
  expect walkers([:east, :east, :east, :east]).is_empty()
}

expect Animal.all.filter(other => Animal.conker.hunts(other)) == [:mist, :birch, :pearl]
expect Animal.all.filter(other => other.hunts(:hazel)) == [:slate, :rime]

test "the dens alternate round the corners" {
  owners = Heading.all.filter_map(heading => den_owner(grid.corner(heading)))
  expect owners == [:russet, :silver, :russet, :silver, :russet, :silver]
  expect den_owners.count(owner => owner is not none) == 6
}
