// How the page shows true undos, and a match that they settle. In a test, a worker takes 10 ms.
import test_tabs { BrowserTab, css, wait }
import ./rules/animals { Animal }
import ./tests/helpers/examples { Example }
import ./tests/helpers/matches { match_of }
import ./tests/helpers/visitor {
  calm, open_game, resume, saved_text, settle, status, take_in, undo,
}

with test_tabs

// `marked` has the numbers of the undos that really happened, from the first that was made.
data Verdict { heading: Text, counts: Text, status: Text, marked: List<Int> }

fn marked(tab: BrowserTab) -> List<Int> {
  var numbers = List<Int>()
  for i, line in tab.texts(css(".story button")).reversed() {
    if line.ends_with(" Really happened.") { numbers.push(i + 1) }
  }

  expect tab.count(css(".true-undo")) == numbers.size
  numbers
}

fn shown(tab: BrowserTab) -> Verdict {
  Verdict {
    heading: tab.texts(css(".ending h2")).join(""),
    counts: tab.texts(css(".ending .true-undos")).join(""),
    status: status(tab),
    marked: marked(tab),
  }
}

fn expected(example: Example) -> Verdict {
  match example {
    :silver_truer => Verdict {
      heading: "Silver wins",
      counts: "True undos: Russet 0, Silver 1.",
      status: "The trails ran out. Silver wins, with the truer story.",
      marked: [8],
    }
    :russet_ahead => Verdict {
      heading: "Russet wins",
      counts: "True undos: Russet 0, Silver 1.",
      status: "The trails ran out. Russet wins, with more home.",
      marked: [8],
    }
    :russet_truer => Verdict {
      heading: "Russet wins",
      counts: "True undos: Russet 3, Silver 1.",
      status: "The trails ran out. Russet wins, with the truer story.",
      marked: [8, 10, 11, 12],
    }
    :drawn => Verdict {
      heading: "A draw",
      counts: "True undos: Russet 0, Silver 0.",
      status: "The trails ran out, and it's a draw.",
      marked: [],
    }
    :silver_wins => Verdict {
      heading: "Silver wins",
      counts: "True undos: Russet 3, Silver 5.",
      status: "Silver wins, with three animals home.",
      marked: [1, 3, 6, 8, 9, 10, 12, 19],
    }
    :cub_wins => Verdict {
      heading: "Silver wins",
      counts: "True undos: Russet 2, Silver 1.",
      status: "Silver wins, with three animals home.",
      marked: [3, 8, 9],
    }
  }
}

// Saves a finished match, as another tab would.
fn store(tab: BrowserTab, example: Example) {
  tab.store(:local, "match", saved_text(example.played(), example.rival(), example.field()))
}

test "each finished match has its own marks, counts and result, whichever came before it" {
  set_time_limit(120s)
  tab = open_game()
  calm(tab)
  for example in Example.all {
    store(tab, example)
    settle()
    expect shown(tab) == expected(example)
  }
}

test "the mark comes after all that a line says of setbacks" {
  set_time_limit(120s)
  undos: List<(Animal, Str)> = [
    (:conker, "Back north-east"),
    (:rime, "Leap east"),
    (:ember, "Back south-west, 2 strides"),
    (:mist, "Back south-east, west"),
    (:hazel, "Back north-east, south-east"),
    (:mist, "Back north-west, 2 strides"),
    (:hazel, "Back south-east, south-west"),
    (:mist, "Back north-east, south-east"),
    (:ember, "Back west"),
    (:mist, "Back east, north-east"),
    (:hazel, "Back south-east, south-west"),
    (:mist, "Back east, north-east"),
    (:hazel, "Back north-west, west"),
    (:slate, "Back north-east"),
    (:hazel, "Back north-west, west"),
    (:slate, "Back east"),
    (:hazel, "Back south-east, south-west"),
  ]

  lines = resume(match_of(108, none, undos), field: 108).texts(css(".story button"))
  expect lines.has("Hazel bounded 2 strides. Cuts off Slate. Cuts off Rime. Really happened.")
  expect lines.has("Mist bounded 2 strides. Delays Hazel by 2. Really happened.")
}

test "the marks stay while looking back" {
  set_time_limit(120s)
  tab = resume(Example.silver_wins.played(), field: 39)
  tab.click(css(".story li:nth-child(19) button"))
  expect status(tab) == "Undo 1 of 19" and marked(tab) == expected(:silver_wins).marked
}

fn gives_nothing_away(tab: BrowserTab) -> Bool {
  not ["Really happened", "True undos", "wins"].any(words => tab.screen().contains(words))
}

test "in every tab, the marks come when the match ends, and go when it's reopened" {
  set_time_limit(240s)
  var played = Example.silver_truer.played()
  played.take_back()
  tabs = [resume(played, field: 28), open_game()]
  for tab in tabs { calm(tab) }

  expect tabs.all(gives_nothing_away)
  undo(tabs[0], "Conker the stoat", "Back west, north-west, south-west")
  expect tabs.all(tab => shown(tab) == expected(:silver_truer))

  tabs[1].press("backspace")
  settle()
  expect tabs.all(gives_nothing_away)
  undo(tabs[1], "Conker the stoat", "Back west, north-west, north-east")
  expect tabs.all(gives_nothing_away)
  undo(tabs[0], "Conker the stoat", "Back north-east")
  expect tabs.all(tab => shown(tab) == expected(:russet_ahead))
}

test "the computer's last undo ends a match in the same way" {
  set_time_limit(120s)
  var played = Example.cub_wins.played()
  played.take_back()
  tab = resume(played, :cub, field: 178)
  calm(tab)
  expect gives_nothing_away(tab)
  wait(2500ms)
  expect shown(tab) == expected(:cub_wins)
}

test "no result is shown until the match's own night has come" {
  set_time_limit(120s)
  tab = resume(Example.drawn.played(), field: 108)
  calm(tab)
  store(tab, :silver_truer)
  wait(15ms)
  expect shown(tab)
    == Verdict { heading: "", counts: "", status: "Checking what really happened…", marked: [] }
  settle()
  expect shown(tab) == expected(:silver_truer)
}

// The version before true undos saved this, and called it a draw.
const saved_draw = `{"setup":{"field":28,"rival":null},"undone":[`
  + `{"animal":"conker","from":18,"to":20,"prints":[{"from":18,"heading":"north_east"},`
  + `{"from":11,"heading":"south_east"},{"from":19,"heading":"east"}]},`
  + `{"animal":"conker","from":20,"to":30,"prints":[{"from":20,"heading":"east"},`
  + `{"from":21,"heading":"south_east"}]},`
  + `{"animal":"slate","from":23,"to":22,"prints":[{"from":23,"heading":"west"}]},`
  + `{"animal":"hazel","from":56,"to":52,"prints":[{"from":56,"heading":"north_east"},`
  + `{"from":51,"heading":"east"}]},`
  + `{"animal":"rime","from":26,"to":19,"prints":[{"from":26,"heading":"east"},`
  + `{"from":27,"heading":"north_west"},{"from":18,"heading":"east"}]},`
  + `{"animal":"hazel","from":52,"to":38,"prints":[{"from":52,"heading":"north_east"},`
  + `{"from":46,"heading":"north_west"}]},`
  + `{"animal":"rime","from":19,"to":29,"prints":[{"from":19,"heading":"south_east"},`
  + `{"from":28,"heading":"north_east"},{"from":20,"heading":"south_east"}]},`
  + `{"animal":"ember","from":15,"to":23,"prints":[{"from":15,"heading":"south_east"}]},`
  + `{"animal":"pearl","from":42,"to":32,"prints":[{"from":42,"heading":"north_west"},`
  + `{"from":33,"heading":"west"}]},`
  + `{"animal":"ember","from":23,"to":31,"prints":[{"from":23,"heading":"south_west"}]}],`
  + `"assists":{"take_backs":0,"hints":0,"is_hinted":false}}`

test "a draw that an earlier version saved opens as a win in two tabs, and after a reload" {
  set_time_limit(240s)
  first = open_game()
  first.store(:local, "match", saved_draw)
  first.reload()
  tabs = [first, open_game()]
  for tab in tabs {
    calm(tab)
    expect shown(tab) == expected(:silver_truer)
    tab.reload()
    settle()
    expect shown(tab) == expected(:silver_truer)
  }

  take_in()
  first.click("Play it forward")
  wait(5s)
  expect status(first) == "Dawn: the opening scene, print for print."
}

test "the rules explain true undos, and how they settle a level match" {
  set_time_limit(120s)
  tab = open_game()
  tab.click("How to play")
  rules = tab.texts(css(".help p")).join(" ")
  expect tab.is_visible("True undos") and rules.contains("“Really happened.”")
  expect rules.contains("If they have as many, the one with more true undos wins")
}
