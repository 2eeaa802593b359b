# Reviews

## 2027-01-08, at 2ffc315

One bug was found, on narrow phones. None was found in the rules, the true undos or the results.

### Bug: a tap on one undo in the list makes another

**Input.** Use a touch screen that's 344 by 882 pixels. Begin snowfield 1 against a friend, and tap Ember's button. Then tap the middle of the row "Back west, 2 strides", wherever it now is, until an undo is made.

**The right answer.** The first tap makes that undo, as it does at 360 pixels wide: "Ember trotted 2 strides." A tap on one row must never make another row's undo.

**What it did.** The first tap only previewed that undo, and the list jumped up by a line. The second previewed "Back west", the row above. The third made "Back west": the story says "Ember trotted 1 stride.", and it's Silver's turn. Putting that right counts as a take-back.

- Two taps are enough: "Back west", and then "Back west, 2 strides", also makes "Back west".
- It was seen at 320 by 640 and 346 by 740 too, but not at 348 or 360 wide.
- With larger text it happens on common phones. It was seen at 360 by 740 and 375 by 667 with the browser's font size at 18 pixels, and against the Cub at 390 by 800 with it at 20.
- The page was scrolled just far enough to show the list. Scrolled to its very bottom, it was right. At 320 by 568 the first tap was lost, but the second was right.
- This was in Chromium, with touches from `Input.dispatchTouchEvent` that were held for 80 ms. The font was Liberation Sans, and the widths may differ with another.

### For the owner to decide

- **A rematch can be won from memory, and its card doesn't say so.** Play the ticket's case 1 on snowfield 28, watch "See what really happened", press "Rematch", and play case 3. Russet wins "with the truer story", and the card owns up to nothing, since a rematch has the same night and starts its counts at zero. Should the card say that the night had been seen?
- **A damaged saved match is lost without a word.** With its text cut short, the page opened snowfield 1, and the next undo saved over it. With an illegal fourth undo among 35, it opened at the third, and the next save dropped the rest. I could only cause either by editing the save. Should the page say so?
- **An edited save can move for the computer,** as README.md says. A match of random undos was accepted as a win over the Elder. This only fools whoever shares the browser.
- **A result rests on a night's moves, but only its tracks are pinned,** as README.md says. A later change that kept a field's tracks but not its moves could change who won a saved match, and slow/every-field.sh would pass. Should the moves be pinned too?

### What was tried

- Two random matches on each of the 9,999 fields, against a separate model written from README.md. It allowed every undo, and agreed on every ending and count of true undos. 4,861 of them were settled by true undos, and 922 were drawn.
- About 700 rounds of random clicks, taps, keys, hints, take-backs, looking back, replays and reloads in Chromium, against each rival and a friend: on a desktop, on a 390-pixel phone, and in two tabs. After each, the counts to go, the marks, the card and the result matched the model, and nothing panicked.
- Two tabs that move at once, going back to a tab that missed some saves, full storage (the page warns), double clicks, keys while a dialog is open, odd text for a field's number, and the card at 320 by 568 and 844 by 390.
- The costliest fields, found by timing them all. In Chromium, 210 opens in 1.7 s, or 2.9 s if its match is finished, and 6190's first hint takes 1.7 s.
- Slips, in a copy. The compiler refused an opponent that reads a night, directly or through a constant. The proofs all passed with a match compared with its own story in place of the night, a Cub that looks ahead, and a search that counts in the wrong scene. Tests caught each of those three.
