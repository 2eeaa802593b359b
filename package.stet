stet 56 sha384:658c0ceddce032c2ec93ad0d6c2df790ca35b82e3f3ce2910de0543e517042ed50e513aa28f6096ac7d51be6bb79e9c1

// The sites that the page may load from or send to. It checks each address against this as it runs (stet doc NEEDS, Pages).
limits site
  may connect to self

  // The history that made the tracks is kept from the opponent. It can't use the code that makes
  // histories, or the only modules that may.
  only site/src/night/, site/src/state/ may use site/src/night/
  only site/src/state/, site/src/views/, site/src/app may use site/src/state/, site/src/views/

  // It's kept from the state that runs the match too, which gets just the opening scene. Only the
  // replay may ask for a history, and only views may read the replay.
  only site/src/night/, site/src/state/replaying may use site/src/night/ except site/src/night/snowfield.opening
  only site/src/views/, site/src/app may use site/src/state/replaying.stet, site/src/views/, site/src/app.stet

  // Saved undos aren't compared with the computer's choices, so code that can see a history mustn't
  // write them.
  only site/src/state/saving, site/src/state/sounds may use Storage
  only site/src/state/game may use site/src/state/saving.stet

  // These steps don't ask whether a person is looking back, or an undo is still being shown.
  only site/src/state/person may use site/src/state/game.undo_by_hand, site/src/state/game.accept_hint
  only site/src/state/computer may use site/src/state/game.accept_reply

  // The fields keep their tracks when the opponent changes, since what makes them can't use it.
  only site/src/search/, site/src/state/, site/src/views/ may use site/src/search/opponent.stet

ui site/
