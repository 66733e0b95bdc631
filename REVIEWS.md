# Reviews

Each is of the commit that it names. Both bugs below have since been fixed, and so have the overlapping taps and the warning. The owner has left the rest as they are.

## 8 January 2027, of b0f00c7

One bug was found. In the keys below, `_` is Space and `/` is Return.

### Bug: a drink with a long name covers the keys, and stops them working

**Input.** On a phone of 390x664, open Friday and tap `JHGF_SA/__GFDSA/__GFDSA/___FD`. That serves Mabel a Jibhumglofrizsipaloo-glofrizdeesipaloo-glofrizdeesipaloo-frizdee at 41 ticks. Then tap any flavor key.

**The right answer.** It pours and advances, to 42 ticks. SPEC.md says that every flavor key does, and README.md says that in this window the keys are in view after any stroke.

**What it did.** Mabel's served ticket hides most of A and part of S. None of the seven flavor keys takes a tap, not even the five that are in plain view, and nothing says why. The player has to give up the rest of the line, or undo the drink.

- With `__GFDSA/` four times in place of two, Undo, Space and Return take no tap either. So a player without a keyboard can't go on with the day.
- At 1366x650, with it three times, S, D, F and G can't be clicked.
- A real keyboard still works, and its Enter frees the keys.

It takes a glass that's overfilled on several lines, as someone might do to get a silly word on their menu. The name above has 64 characters. One of 54 clipped the top of A, and every key still worked.

### For the owner to decide

README.md allows each of these, so they aren't counted as bugs. Each was tried.

- **Start over on Sunday ends a rush at one click,** with no question and no Undo. The drinks and stars so far are kept.
- **A reload drops the game that's under way,** with no warning.
- **A ticket can offer Rinse when one key would serve the drink.** On Saturday, after `_J__FD/_JH_F/___G__S`, glass 2 is called spoiled, but A makes it run over and serves it.
- **A phone on its side can't show the glasses and the keys together,** and a Russian layout can't type the flavors.
- **A very long menu is slow to open.** It took under a second with 500 drinks, 3 seconds with 3,000, and 9 with 8,000, which is about as many as the Specials have customers.

The page from before the Specials does drop the bests when it saves, as README.md says. The owner has already accepted that.

### Tried, with nothing found

All of it was on the built site in Chromium, and the phone was emulated.

- About 12,000 random strokes, rinses, Undos, Start overs, showings and changes of day, from Monday to Saturday, beside a separate model of the rules. The glasses, figures, summaries, stars, bests and reloaded menu all agreed.
- A whole rush of 46 drinks, and its clock behind a dialog and after a look at another day.
- Specials 1, 8, 998 and 999, each shown over a game under way and then played for three stars. Odd text in the box. Today's special on both sides of the date line, before 2027, and where 1 follows 999.
- The keys of the ticket's first six cases, two drinks that share a name, and a printed menu of 70 drinks.
- Double clicks on the buttons, keys behind a dialog, and two tabs that serve one straight after the other.
- Storage that's full or blocked, and a save that's cut short and then damaged again. The player is told, and both damaged texts are kept.

## 9 January 2027, of 17d14a7

One more bug was found, a small one. The code is the same as in the review above, so that bug is still open, and is the worse of the two.

### Bug: a second click on a key is lost if something happens while the button is down

**Input.** On Tuesday, click the Julep key. Press the mouse on Julep again, tap the real space bar, and let the mouse go a tenth of a second after pressing it. That can happen to someone who clicks with one hand and spaces with the other.

**The right answer.** The board shows 3 ticks, and the second julep is poured. SPEC.md says that clicking a key pours and advances. README.md drops a press only while the keys are locked, and they aren't.

**What it did.** The board shows 2 ticks. The second click pours nothing and moves nothing, and nothing says so. The carriage is then one place behind where the player thinks it is. It happened three times out of three. With Hazelnut as the second key, the click counts.

- **On Sunday it takes only the mouse.** Serve Mabel and nobody else. Click a key, and then click it again so that the button is down as the clock goes from 99 to 100, when Otis and Pearl walk out. The rush goes on, but that click is lost. It was seen with Julep and with Space, on a click of 120 ms.
- A click on a different key counted during the same walkout, and so did one during a tick when nobody left. On Monday, a finger in place of the mouse counted too.

### For the owner to decide

Neither SPEC.md nor README.md rules these out, so they aren't counted as bugs. Each was tried.

- **Two taps that overlap are both lost.** On a phone, touch Julep, touch Space 20 ms before the first thumb lifts, and then lift both. The board stays at 0 ticks. That would hurt someone who plays the rush with two thumbs.
- **In a high-contrast theme there are no lamps.** With forced colors on, Monday says "Press the lit keys", and all seven look alike. In a showing, the key to press is only a slightly brighter white. A screen reader isn't told which lamps are lit either.
- **The warning that nothing could be saved covers the remarks,** at 390x664 and at 1366x650, until it's dismissed. After that, the next drink that can't be saved brings no warning.
- **Larger type spoils the layout.** With the browser's smallest type set to 16 px, at 1366x650, Friday's tickets overlap each other and hide the letters on keys. With its default type at 24 px, the remarks run past the edge at both sizes.
- **A small window needs scrolling.** The bottom row of keys runs past the edge at 320x568, 375x553 and 860x700. At 683x325, which is the laptop zoomed to 200%, the glasses and the keys don't fit together.

### Tried, with nothing found

All of it was on the built site in Chromium. The phone, the themes and the languages were emulated.

- About 630 random games of the puzzles and Specials at 390x664 and 1366x650, measured after every move. Remarks of up to 348 letters all stayed in view. One game reached a name long enough for its ticket to hang as low as the keys, as in the first review's bug.
- Nineteen other window sizes, from 320x568 to 2560x1300, with tall and spoiled tickets. Nothing covered a button, and nothing scrolled sideways. A wider font, DejaVu, fitted at the two usual sizes, and dark mode is readable.
- Storage that fills up and is then freed, where the next drink saved all that had been missed. Storage that's cleared during play, a damaged sound setting, and going Back to the page after another tab had served a drink.
- Today's special in Thai, Persian, Arabic, Hebrew, Japanese and Turkish browsers.
- Caps Lock, the keypad's Enter, a digit that needs Shift, the order of Tab, and typing after tabbing or dragging out of a dialog.
- A menu of 500 drinks, scrolled down on a phone and then printed. It ran to 15 sheets, from the newest drink to the oldest. Only the first two and last two were looked at closely.
- 150 specials on a processor slowed six times, where the slowest opened in 0.3 seconds, and 4,000 strokes and Undos with the sound on.
