// What earlier versions saved. These stay as literal text, since today's code mustn't shape them.

// This is from before there were counts of take-backs and hints.
pub const without_counts = `{"setup":{"field":274,"rival":null},"undone":[`
  + `{"animal":"slate","from":15,"to":22,"prints":[{"from":15,"heading":"south_west"}]},`
  + `{"animal":"ember","from":31,"to":46,"prints":[],"victim":"birch"}]}`

// So is this. Its Cub walked Pearl into a dead end, which it no longer would.
pub const cubs_dead_end =
  `{"setup":{"field":272,"rival":"cub"},"undone":[{"animal":"pearl","from":6,"to":14,`
    + `"prints":[{"from":6,"heading":"east"},{"from":7,"heading":"south_east"}]},`
    + `{"animal":"conker","from":28,"to":20,"prints":[{"from":28,"heading":"north_east"}]}]}`

// The version before true undos saved this, and called it a draw.
pub const draw = `{"setup":{"field":28,"rival":null},"undone":[`
  + `{"animal":"conker","from":18,"to":20,"prints":[{"from":18,"heading":"north_east"},`
  + `{"from":11,"heading":"south_east"},{"from":19,"heading":"east"}]},`
  + `{"animal":"conker","from":20,"to":30,"prints":[{"from":20,"heading":"east"},`
  + `{"from":21,"heading":"south_east"}]},`
  + `{"animal":"slate","from":23,"to":22,"prints":[{"from":23,"heading":"west"}]},`
  + `{"animal":"hazel","from":56,"to":52,"prints":[{"from":56,"heading":"north_east"},`
  + `{"from":51,"heading":"east"}]},`
  + `{"animal":"rime","from":26,"to":19,"prints":[{"from":26,"heading":"east"},`
  + `{"from":27,"heading":"north_west"},{"from":18,"heading":"east"}]},`
  + `{"animal":"hazel","from":52,"to":38,"prints":[{"from":52,"heading":"north_east"},`
  + `{"from":46,"heading":"north_west"}]},`
  + `{"animal":"rime","from":19,"to":29,"prints":[{"from":19,"heading":"south_east"},`
  + `{"from":28,"heading":"north_east"},{"from":20,"heading":"south_east"}]},`
  + `{"animal":"ember","from":15,"to":23,"prints":[{"from":15,"heading":"south_east"}]},`
  + `{"animal":"pearl","from":42,"to":32,"prints":[{"from":42,"heading":"north_west"},`
  + `{"from":33,"heading":"west"}]},`
  + `{"animal":"ember","from":23,"to":31,"prints":[{"from":23,"heading":"south_west"}]}],`
  + `"assists":{"take_backs":0,"hints":0,"is_hinted":false}}`
