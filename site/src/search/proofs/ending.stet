// Why `way_home` ends. No print becomes scarce twice, no past is kept twice, and there are only so
// many of each. The bound on pasts is far too large to say anything about speed.
part of ways

proof fn a_scarce_print_is_never_reused(
  scene: Scene,
  animal: Animal,
  scarce: [Print],
  way: [Move],
) {
  require loosely_leads_home(scene, animal, scarce, way)
  claim if reused_print(way) is some(print) { not scarce.has(print) }

  if way.first() is some(first) {
    earlier = loosely_before(scene, first, scarce)
    a_loose_way_uses_what_is_there(earlier, animal, scarce, way[1..])
    a_scarce_print_is_never_reused(earlier, animal, scarce, way[1..])
  }
}

// Each past is given a number, which has a digit for its spot, each place and each print.
const base = 2 * grid.spot_count
const digits_in_a_past = 1 + animals.animal_count + grid.print_count

spec fn digits_of(past: Past) -> [Int] {
  claim are_digits(result) and result.size == digits_in_a_past

  [Int(past.spot)]
    + past.scene.places.map(place => 2 * place.spot + Int(place.is_caught))
    + past.scene.prints.map(is_there => Int(is_there))
}

spec fn are_digits(digits: [Int]) -> Bool {
  every digit in digits { 0 <= digit < base }
}

spec fn number_of(digits: [Int]) -> Int {
  claim if are_digits(digits) { 0 <= result < numbers_with(digits.size) }

  first = digits.first() else return 0
  first + base * number_of(digits[1..])
}

spec fn numbers_with(digit_count: Int) -> Int {
  opaque
  if digit_count <= 0 { 1 } else { base * numbers_with(digit_count - 1) }
}

spec fn most_pasts() -> Int { numbers_with(digits_in_a_past) }

proof fn a_number_has_one_spelling(a: [Int], b: [Int]) {
  require are_digits(a) and are_digits(b) and a.size == b.size
  claim if number_of(a) == number_of(b) { a == b }

  if a.size > 0 { a_number_has_one_spelling(a[1..], b[1..]) }
}

spec fn serial(past: Past) -> Int {
  opaque

  claim 0 <= result < most_pasts()

  number_of(digits_of(past))
}

proof fn a_past_has_its_own_serial(a: Past, b: Past) {
  require serial(a) == serial(b)
  claim a.spot == b.spot and a.scene == b.scene

  a_number_has_one_spelling(digits_of(a), digits_of(b))
  prove digits_of(a)[0] == digits_of(b)[0]
  prove every i in 0..animals.animal_count {
    digits_of(a)[1 + i] == digits_of(b)[1 + i] and a.scene.places[i] == b.scene.places[i]
  }

  prove every i in 0..grid.print_count {
    digits_of(a)[1 + animals.animal_count + i] == digits_of(b)[1 + animals.animal_count + i]
      and a.scene.prints[i] == b.scene.prints[i]
  }
}

spec fn are_different(pasts: [Past]) -> Bool { pasts.all_distinct(past => (past.spot, past.scene)) }

proof fn different_pasts_run_out(pasts: [Past]) {
  require are_different(pasts)
  claim pasts.size <= most_pasts()

  prove every i in 0..pasts.size {
    every j in 0..i { serial(pasts[i]) != serial(pasts[j]) }
  } by {
    if serial(pasts[i]) == serial(pasts[j]) { a_past_has_its_own_serial(pasts[i], pasts[j]) }
  }

  pigeonhole_in_range(pasts, past => serial(past), 0, most_pasts())
}
