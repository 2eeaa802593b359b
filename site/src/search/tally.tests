import random
import ../night/snowfield
import ../rules/duel { Duel }

test "a recount agrees with a fresh count, from the scene before or from one beside it" {
  number = each(2, 30, 39, 125, 272)
  var played = Duel(snowfield.opening(number)), rng = random.new(number)
  var counts = Tally(played.scene)
  while rng.choice(played.choices()) is some(move) {
    other = rng.choice(played.choices()) else panic("there's an undo")
    beside = counts.recount(before(played.scene, other))
    expect played.undo(move)
    counts = counts.recount(played.scene)
    expect all_counts(counts) == all_counts(Tally(played.scene))
    expect all_counts(beside.recount(played.scene)) == all_counts(counts)
  }
}

fn all_counts(counts: Tally) -> List<Int?> { Animal.all.map(animal => counts.to_go(animal)) }
