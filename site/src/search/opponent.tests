import ../rules/sketches { spot, standing, walk }
import ../rules/grid
import ./ways

fn with_trails(take scene: Scene, trails: [Move]) -> Scene {
  for trail in trails { scene.set_prints(trail.prints, true) }

  scene
}

// Each side has two animals home, two lost on bare snow, and its fox still to come.
fn race_of_foxes(ember: grid.Spot, slate: grid.Spot) -> Scene {
  standing([
    (:ember, ember),
    (:slate, slate),
    (:hazel, spot(-3, -1)),
    (:bracken, spot(-2, -1)),
    (:mist, spot(-1, -1)),
    (:birch, spot(-2, -2)),
  ])
}

test "it has no move when there are no tracks" {
  expect choose(Scene.at_dusk(), :silver, Skill.all[each(0..3)].turns_ahead) is none
}

test "it takes a win that's there" {
  way = walk(:slate, spot(-4, 0), [:east, :east, :east])
  scene = with_trails(race_of_foxes(spot(2, 2), way.to), [way])
  expect choose(scene, :silver, Skill.all[each(0..3)].turns_ahead) == way
}

test "when it's behind, it uses up the trail that its rival needs, unless it's a cub" {
  embers_way = walk(:ember, spot(4, 0), [:west, :west, :west, :west])
  slates_way =
    walk(:slate, spot(0, 4), [:west, :north_east, :north_west, :east, :north_west, :north_west])
  scene = with_trails(race_of_foxes(embers_way.to, slates_way.to), [embers_way, slates_way])
  skill = Skill.all[each(0..3)]
  move = choose(scene, :silver, skill.turns_ahead) else panic("Slate can move")
  expect (ways.way_home(before(scene, move), :ember) is none) == (skill != :cub)
}
