# Reviews

## 8 January 2027, of b0f00c7

One bug was found. In the keys below, `_` is Space and `/` is Return.

### Bug: a drink with a long name covers the keys, and stops them working

**Input.** On a phone of 390x664, open Friday and tap `JHGF_SA/__GFDSA/__GFDSA/___FD`. That serves Mabel a Jibhumglofrizsipaloo-glofrizdeesipaloo-glofrizdeesipaloo-frizdee at 41 ticks. Then tap any flavor key.

**The right answer.** It pours and advances, to 42 ticks. SPEC.md says that every flavor key does, and README.md says that in this window the keys are in view after any stroke.

**What it did.** Mabel's served ticket hides most of A and part of S. None of the seven flavor keys takes a tap, not even the five that are in plain view, and nothing says why. The player has to give up the rest of the line, or undo the drink.

- With `__GFDSA/` four times in place of two, Undo, Space and Return take no tap either. So a player without a keyboard can't go on with the day.
- At 1366x650, with it three times, S, D, F and G can't be clicked.
- A real keyboard still works, and its Enter frees the keys.

It takes a glass that's overfilled on several lines, as someone might do to get a silly word on their menu. The name above has 64 characters. One of 54 clipped the top of A, and every key still worked.

### For the owner to decide

README.md allows each of these, so they aren't counted as bugs. Each was tried.

- **Start over on Sunday ends a rush at one click,** with no question and no Undo. The drinks and stars so far are kept.
- **A reload drops the game that's under way,** with no warning.
- **A ticket can offer Rinse when one key would serve the drink.** On Saturday, after `_J__FD/_JH_F/___G__S`, glass 2 is called spoiled, but A makes it run over and serves it.
- **A phone on its side can't show the glasses and the keys together,** and a Russian layout can't type the flavors.
- **A very long menu is slow to open.** It took under a second with 500 drinks, 3 seconds with 3,000, and 9 with 8,000, which is about as many as the Specials have customers.

The page from before the Specials does drop the bests when it saves, as README.md says. The owner has already accepted that.

### Tried, with nothing found

All of it was on the built site in Chromium, and the phone was emulated.

- About 12,000 random strokes, rinses, Undos, Start overs, showings and changes of day, from Monday to Saturday, beside a separate model of the rules. The glasses, figures, summaries, stars, bests and reloaded menu all agreed.
- A whole rush of 46 drinks, and its clock behind a dialog and after a look at another day.
- Specials 1, 8, 998 and 999, each shown over a game under way and then played for three stars. Odd text in the box. Today's special on both sides of the date line, before 2027, and where 1 follows 999.
- The keys of the ticket's first six cases, two drinks that share a name, and a printed menu of 70 drinks.
- Double clicks on the buttons, keys behind a dialog, and two tabs that serve one straight after the other.
- Storage that's full or blocked, and a save that's cut short and then damaged again. The player is told, and both damaged texts are kept.
