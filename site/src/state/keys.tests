test "each marker has one key, which does nothing else" {
  keys = marker_labels.map(label => label.lower_ascii())
  expect keys.all(key => key.size == 1) and Set.of(keys).size == keys.size
  expect not (standing_commands + looking_commands).any(command => keys.has(command.keys))
}
