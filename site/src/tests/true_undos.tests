// How the page shows true undos, and a match that they settle. In a test, a worker takes 10 ms.
import test_tabs { BrowserTab, css, wait }
import ../rules/animals { Animal }
import ./helpers/examples { Example }
import ./helpers/matches { match_of }
import ./helpers/old_saves
import ./helpers/visitor {
  calm, marked, open_game, resume, save_elsewhere, settle, status, take_in, undo,
}

with test_tabs

data Verdict { heading: Text, counts: Text, status: Text, marked: List<Int> }

fn shown(tab: BrowserTab) -> Verdict {
  Verdict {
    heading: tab.texts(css(".ending h2")).join(""),
    counts: tab.texts(css(".ending .true-undos")).join(""),
    status: status(tab),
    marked: marked(tab),
  }
}

fn expected(example: Example) -> Verdict {
  match example {
    :silver_truer => Verdict {
      heading: "Silver wins",
      counts: "True undos: Russet 0, Silver 1.",
      status: "The trails ran out. Silver wins, with the truer story.",
      marked: [8],
    }
    :russet_ahead => Verdict {
      heading: "Russet wins",
      counts: "True undos: Russet 0, Silver 1.",
      status: "The trails ran out. Russet wins, with more home.",
      marked: [8],
    }
    :russet_truer => Verdict {
      heading: "Russet wins",
      counts: "True undos: Russet 3, Silver 1.",
      status: "The trails ran out. Russet wins, with the truer story.",
      marked: [8, 10, 11, 12],
    }
    :drawn => Verdict {
      heading: "A draw",
      counts: "True undos: Russet 0, Silver 0.",
      status: "The trails ran out, and it's a draw.",
      marked: [],
    }
    :silver_wins => Verdict {
      heading: "Silver wins",
      counts: "True undos: Russet 3, Silver 5.",
      status: "Silver wins, with three animals home.",
      marked: [1, 3, 6, 8, 9, 10, 12, 19],
    }
    :russet_wins => Verdict {
      heading: "Russet wins",
      counts: "True undos: Russet 4, Silver 1.",
      status: "Russet wins, with three animals home.",
      marked: [6, 7, 9, 11, 13],
    }
    :cub_wins => Verdict {
      heading: "Silver wins",
      counts: "True undos: Russet 2, Silver 1.",
      status: "Silver wins, with three animals home.",
      marked: [3, 8, 9],
    }
    :elder_wins => Verdict {
      heading: "Silver wins",
      counts: "True undos: Russet 3, Silver 4.",
      status: "Silver wins, with three animals home.",
      marked: [1, 2, 3, 4, 7, 8, 10],
    }
    :tracker_cuts_off => Verdict {
      heading: "",
      counts: "",
      status: "Your turn. Pick a ringed animal.",
      marked: [],
    }
  }
}

test "each match has its own marks, counts and result, whichever came before it" {
  set_time_limit(240s)
  tab = open_game()
  calm(tab)
  for example in Example.all {
    save_elsewhere(tab, example.played())
    settle()
    expect shown(tab) == expected(example)
  }
}

test "the mark comes after all that a line says of setbacks" {
  set_time_limit(120s)
  undos: List<(Animal, Str)> = [
    (:conker, "Back north-east"),
    (:rime, "Leap east"),
    (:ember, "Back south-west, 2 strides"),
    (:mist, "Back south-east, west"),
    (:hazel, "Back north-east, south-east"),
    (:mist, "Back north-west, 2 strides"),
    (:hazel, "Back south-east, south-west"),
    (:mist, "Back north-east, south-east"),
    (:ember, "Back west"),
    (:mist, "Back east, north-east"),
    (:hazel, "Back south-east, south-west"),
    (:mist, "Back east, north-east"),
    (:hazel, "Back north-west, west"),
    (:slate, "Back north-east"),
    (:hazel, "Back north-west, west"),
    (:slate, "Back east"),
    (:hazel, "Back south-east, south-west"),
  ]

  lines = resume(match_of(108, none, undos)).texts(css(".story button"))
  expect lines.has("Hazel bounded 2 strides. Cuts off Slate. Cuts off Rime. Really happened.")
  expect lines.has("Mist bounded 2 strides. Delays Hazel by 2. Really happened.")
}

test "the marks stay while looking back" {
  set_time_limit(120s)
  tab = resume(Example.silver_wins.played())
  tab.click(css(".story li:nth-child(19) button"))
  expect status(tab) == "Undo 1 of 19" and marked(tab) == expected(:silver_wins).marked
}

fn gives_nothing_away(tab: BrowserTab) -> Bool {
  not ["Really happened", "True undos", "wins"].any(words => tab.screen().contains(words))
}

test "in every tab, the marks come when the match ends, and go when it's reopened" {
  set_time_limit(240s)
  tabs = [resume(Example.silver_truer.played().without_last()), open_game()]
  for tab in tabs { calm(tab) }

  expect tabs.all(gives_nothing_away)
  undo(tabs[0], "Conker the stoat", "Back west, north-west, south-west")
  expect tabs.all(tab => shown(tab) == expected(:silver_truer))

  tabs[1].press("backspace")
  settle()
  expect tabs.all(gives_nothing_away)
  undo(tabs[1], "Conker the stoat", "Back west, north-west, north-east")
  expect tabs.all(gives_nothing_away)
  undo(tabs[0], "Conker the stoat", "Back north-east")
  expect tabs.all(tab => shown(tab) == expected(:russet_ahead))
}

test "the computer's last undo ends a match in the same way" {
  set_time_limit(120s)
  tab = resume(Example.cub_wins.played().without_last())
  calm(tab)
  expect gives_nothing_away(tab)
  wait(2500ms)
  expect shown(tab) == expected(:cub_wins)
}

test "no result is shown until the match's own night has come" {
  set_time_limit(120s)
  tab = resume(Example.drawn.played())
  calm(tab)
  save_elsewhere(tab, Example.silver_truer.played())
  wait(15ms)
  expect shown(tab)
    == Verdict { heading: "", counts: "", status: "Checking what really happened…", marked: [] }
  settle()
  expect shown(tab) == expected(:silver_truer)
}

test "a draw that an earlier version saved opens as a win in two tabs, and after a reload" {
  set_time_limit(240s)
  first = open_game(saved: old_saves.draw)
  tabs = [first, open_game()]
  for tab in tabs {
    calm(tab)
    expect shown(tab) == expected(:silver_truer)
    tab.reload()
    settle()
    expect shown(tab) == expected(:silver_truer)
  }

  take_in()
  first.click("Play it forward")
  wait(5s)
  expect status(first) == "Dawn: the opening scene, print for print."
}
