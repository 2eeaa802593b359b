# Reviews

The four bugs below have since been fixed, and so has the second tap on a story's line. The owner's other questions are still open.

## 2027-01-08, at b6cbad5

This review looked at presses that come just as the page changes, at failures around the page, and at the rivals in mid-match. Three bugs were found, all in the page, and each needs a press in a short stretch of time. The earlier review's bug, below, hasn't been fixed.

### Bug 1: a press on an animal, just as the match ends, throws the match away

**Input.** In a window of 1280 by 800, begin snowfield 22 against the Elder. Make Conker, "Back north-west, east"; Ember, "Leap east-north-east"; Ember, "Back south-west"; Conker, "Leap west-south-west"; Conker, "Back west"; and Conker, "Back south-west, north-west". As soon as Pearl stops walking back, click Ember on the snow, at (535, 535), as you would to begin your next turn.

**The right answer.** The finished match stays, with "Silver wins", its true undos and its replays. The player pressed an animal that was in plain view, and a button that can't be seen yet must not discard a match.

**What it did.** The click pressed "Fresh snow" on the ending card, which had only begun to fade in, and was 4% opaque. A random field opened and was saved over the match. The card was never seen, and neither "Take back" nor a reload brought the match back.

- On a touch screen of 390 by 844, a tap on Ember at (235, 292) pressed "Rematch", with the same loss. It did so with the card 8%, 19% and 29% opaque, which is about its first tenth of a second.
- It needs an animal that stands where one of those two buttons will be.

### Bug 2: a hint that arrives during a click makes another animal's undo

**Input.** Begin snowfield 6190 against a friend, with a mouse. Pick Conker, and press "Hint", which takes over a second there. While the status says "Working out a hint…", press the mouse's button on Conker's first row, "Back west". Let go once the hint has come.

**The right answer.** Conker's "Back west" is made, or nothing is. A press on one undo must never make another.

**What it did.** It made Ember's "Back east", which was neither the undo that was pressed nor the hint, Ember's "Back south-west, 3 strides". The story says "Ember trotted 1 stride.", and putting that right counts as a take-back. A whole click that came a tenth of a second after the hint did the same, three times out of three.

### Bug 3: an animal that's picked during the last undo hides the story and its marks

**Input.** Play the match of bug 1, and click Ember while Pearl is still walking back.

**The right answer.** When the match ends, "The story so far" is shown, with "Really happened." on seven lines, as it is without that click. README.md promises the marks "when a match ends", and nothing can be picked in a finished match's last scene.

**What it did.** The card came, but Ember stayed picked, and the panel showed "Ember the fox" in place of the story. It still did after "Play it forward" and "Done". Pressing Ember's button brought the story back, so nothing is lost. It's the same on a phone, and in the ticket's case 6.

### For the owner to decide

- **On a phone, tapping a story's line twice can drop undos.** At 390 by 844, finish the ticket's case 1, scroll to the bottom, and tap (251, 484) twice, 0.6 s apart. The first tap looks back at undo 5 and scrolls to the top, which puts "Play from here" under the finger. The second drops six undos, and there's no redo. At 0.3 s apart the second tap is ignored. Markers teach a player to tap twice, so should "Play from here" ask first?
- **With very large text on a laptop, the list of undos has almost no room.** At 1366 by 650, with the browser's font size at 24 pixels, its box is 38 pixels high, which is less than one row, and the page doesn't scroll. The story shares that box. Should the page scroll there, as it does in a lower window?
- **In a dark high-contrast theme, the picked animal's name and count can't be read** on its button, where they're white on cream. The name is still given above its undos. Should such themes be supported?

### What was tried

The page was the released build, in Chromium, with emulated touches and themes. These found nothing:

- `stet release` passes on a clean clone, with no need for `stet accept`.
- A match against the Elder on each of 3,437 fields, in native code. Nothing panicked, and the Elder never let its rival win on the next undo when it could have avoided that. Its slowest turn took 1.3 s, and the slowest forecasts of a turn took 0.09 s. No animal had more than 21 undos, and there are 30 labels.
- Storage that's blocked, that's full and then freed, or that's cleared during a match. A worker's script that's missing, cut off or 12 s late, and a server that goes away after the page has loaded.
- Twelve hints in a row that were each overtaken, on snowfield 6190. None was counted, and no workers piled up.
- Keys with Caps Lock, Shift, Ctrl and the number pad, keys after the focused button is disabled or removed, and the replay from the keyboard.
- Looking back in nine sizes of window, the replay's list keeping up with 43 moves, muting, and memory over 90 idle seconds.

## 2027-01-08, at 2ffc315

One bug was found, on narrow phones. None was found in the rules, the true undos or the results.

### Bug: a tap on one undo in the list makes another

**Input.** Use a touch screen that's 344 by 882 pixels. Begin snowfield 1 against a friend, and tap Ember's button. Then tap the middle of the row "Back west, 2 strides", wherever it now is, until an undo is made.

**The right answer.** The first tap makes that undo, as it does at 360 pixels wide: "Ember trotted 2 strides." A tap on one row must never make another row's undo.

**What it did.** The first tap only previewed that undo, and the list jumped up by a line. The second previewed "Back west", the row above. The third made "Back west": the story says "Ember trotted 1 stride.", and it's Silver's turn. Putting that right counts as a take-back.

- Two taps are enough: "Back west", and then "Back west, 2 strides", also makes "Back west".
- It was seen at 320 by 640 and 346 by 740 too, but not at 348 or 360 wide.
- With larger text it happens on common phones. It was seen at 360 by 740 and 375 by 667 with the browser's font size at 18 pixels, and against the Cub at 390 by 800 with it at 20.
- The page was scrolled just far enough to show the list. Scrolled to its very bottom, it was right. At 320 by 568 the first tap was lost, but the second was right.
- This was in Chromium, with touches from `Input.dispatchTouchEvent` that were held for 80 ms. The font was Liberation Sans, and the widths may differ with another.

### For the owner to decide

- **A rematch can be won from memory, and its card doesn't say so.** Play the ticket's case 1 on snowfield 28, watch "See what really happened", press "Rematch", and play case 3. Russet wins "with the truer story", and the card owns up to nothing, since a rematch has the same night and starts its counts at zero. Should the card say that the night had been seen?
- **A damaged saved match is lost without a word.** With its text cut short, the page opened snowfield 1, and the next undo saved over it. With an illegal fourth undo among 35, it opened at the third, and the next save dropped the rest. I could only cause either by editing the save. Should the page say so?
- **An edited save can move for the computer,** as README.md says. A match of random undos was accepted as a win over the Elder. This only fools whoever shares the browser.
- **A result rests on a night's moves, but only its tracks are pinned,** as README.md says. A later change that kept a field's tracks but not its moves could change who won a saved match, and slow/every-field.sh would pass. Should the moves be pinned too?

### What was tried

- Two random matches on each of the 9,999 fields, against a separate model written from README.md. It allowed every undo, and agreed on every ending and count of true undos. 4,861 of them were settled by true undos, and 922 were drawn.
- About 700 rounds of random clicks, taps, keys, hints, take-backs, looking back, replays and reloads in Chromium, against each rival and a friend: on a desktop, on a 390-pixel phone, and in two tabs. After each, the counts to go, the marks, the card and the result matched the model, and nothing panicked.
- Two tabs that move at once, going back to a tab that missed some saves, full storage (the page warns), double clicks, keys while a dialog is open, odd text for a field's number, and the card at 320 by 568 and 844 by 390.
- The costliest fields, found by timing them all. In Chromium, 210 opens in 1.7 s, or 2.9 s if its match is finished, and 6190's first hint takes 1.7 s.
- Slips, in a copy. The compiler refused an opponent that reads a night, directly or through a constant. The proofs all passed with a match compared with its own story in place of the night, a Cub that looks ahead, and a search that counts in the wrong scene. Tests caught each of those three.
