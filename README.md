# The Soda Fountain Typewriter

This is a puzzle game in a web page. Four glasses ride a typewriter's carriage under seven spouts. Each key pours one syrup and moves every glass along, so you have to fill several orders with one row of keystrokes. Each drink is named by the keys that poured it, such as *Jibhumglo-frizdee*, and goes on a keepsake menu that you can print.

Monday to Saturday are puzzles with three stars each, in which time passes only when you type. Sunday is a rush against a real clock. The Specials are 999 more puzzles, and any puzzle can show you its answer.

## Starting it

You need Stet, and Node 22.15 or later. Run this in the project's folder, and then open http://127.0.0.1:8080.

    stet run --watch

## Your first day

The game opens on Monday. Under each glass hangs a ticket with its customer's order: Mabel wants julep and hazelnut, and Otis wants ginger and strawberry. Mabel's glass starts under the last spout, which is julep. Click the keys or type them, and watch the remarks below the machine.

| Press | What happens | Ticks so far |
|-|-|-|
| J | Julep goes into Mabel's glass, which moves on to the hazelnut spout. | 1 |
| H | The hazelnut is heavier, and sinks through the julep. That's her order, so the remarks say "One Jibhum for Mabel!" | 2 |
| Space G | Space brings Otis's glass under the ginger, and G pours it. | 4 |
| Space Space S | Otis gets a Glosip. | 7 |
| Enter | The carriage goes back, and takes on glasses for Pearl, Gus and Dot. Wait until it's home. | 12 |
| J Space H Space Space D A S | One line serves Gus a Humdee and Pearl a Jibaloo, and starts on Dot's drink. | 20 |
| Enter | Dot's glass rides back for the two spouts that it missed. | 25 |
| Space Space J Space Space Space D | Dot gets a Sip-jibdee, and the shop closes. | 32 |

You have served everyone, spilled nothing and made Monday's par of 32 ticks, so the summary gives you three stars. The five drinks are now on your menu. On the first three days, lamps light the keys that are worth pressing. If you're stuck on any puzzle, click Show me.

| Key | What it does | Ticks |
|-|-|-|
| A S D F G H J | Pours apricot, strawberry, damson, ice, ginger, hazelnut or julep, and moves the carriage one place | 1 |
| Space | Moves the carriage without pouring | 1 |
| Enter | Returns the carriage, and loads glasses for the people who are waiting | 5 |
| 1 to 4 | Rinses that glass | 2 |
| Backspace | Takes back a move or Start over, except on Sunday | |
| Escape | Ends a showing | |

## What's proved

These hold for every input to the rules, and each heading names the files that have its claims. The code that hands the rules your move, and draws and saves the result, is only tested. So is the locking of the keys and lamps during a return.

**Moves** (shift, carriage, layers)

- Unless it's refused, a flavor key pours one measure and advances one place, and no other move pours. The flavor lands in the glass beneath its spout, or else in the tray.
- Space advances one place. A return goes to the start, and leaves each glass its lowest three measures. A rinse empties its own glass, and doesn't move the carriage.
- Nothing else changes the glass or the holder of someone who is still waiting. Any other holder has no glass, or a clean one at the start of a line.
- Outside a showing, the rules refuse only a key or Space at the margin, a return at the start, a rinse of nothing, and any move once the day is over. A refused move changes nothing.
- A new measure sinks until it meets ice, the bottom, or a syrup that's at least as heavy. The other layers keep their order.
- Every measure that was poured is in a glass, the tray or a served drink, and nothing leaves the tray.

**Drinks and customers** (shift, order, glass)

- A drink is served just when a move makes a glass match its ticket. It's served and reported once, to that holder's customer, with that glass's own layers and word.
- A glass's word grows as the rules below say. Its layers are always what that word makes in an empty glass, which is how the menu draws them.
- A name leaves out a hyphen that ends its word, and keeps every syllable after the first and each hyphen between two. One that's cut keeps the longest start that fits. The first syllable, the spelling and a ticket's room of 30 characters are only tested.
- A seated customer walks out just when their patience is gone and their drink isn't right. The count of walkouts rises by those, and by the people in the queue whose patience is gone.
- The customers who are yet to come, waiting, seated, served and gone add up to the day's total. The day is over just when none is left to serve, or the rush has had its walkouts. Until then, every line starts with a glass to fill.

**Tickets and lamps** (order, coach)

- An "any order" ticket checks off each measure in the glass, up to the number ordered. A "stack as shown" ticket checks off the glass's lowest layers, in their real sequence. Every measure has a check mark unless the glass is spoiled.
- A spoiled glass isn't right, and no pour mends it unless something sloshes out or runs over. Any other glass is right, or can take a measure that brings it closer, so long as its ticket has no heavier syrup straight above a lighter one.
- A glass is picked for a rinse only if it's spoiled, and would still be after a return, and one is picked if there is one. A glass counts as "return to serve" just when a return would serve it.
- In your own game of a puzzle with lamps, a flavor key is lit just when it would pour into a glass and leave it unspoiled. Space and Return are never lit while there's such a pour.

**Undo and showings** (session, booth, game, saved)

- In a puzzle, an Undo straight after your move or Start over gives back exactly the day that was there, and so does one after a move in a showing. Going further back, or past the margin's own return, is only tested. Sunday has no Undo.
- Start over and Undo never use the browser's storage, and the one function that saves drinks, stars and bests is never called during a showing.
- Every puzzle can have a showing, and Sunday can't. Starting or ending one leaves your own game and its Undo exactly as they were. So does any move, Undo or Start over during it, and none of those ends it. Going to another puzzle and back is only tested.

**Stars, bests and the menu** (goals, keepsakes)

- A puzzle and the rush give just the stars that the rules below say. Only a move that serves a drink changes them, and no move changes a goal that's been earned or missed.
- Recording a result keeps the better stars for that day or special, and on Sunday the better rush. A puzzle's best changes just when everyone was served without a spill, in fewer ticks than any best before, and is then those ticks. Nothing else changes, so no star is lost and no best gets worse.
- Adding a drink to the menu adds one entry, with its word, its customer and its day or special, unless the word is there already. It never drops or changes an entry. A menu that was edited by hand isn't checked for repeats.
- Sorting the menu gives each drink's name once, with all its drinks and no others, newest first. The order of the names is only tested.

## What's only tested

- **The rest of a day** is compared, move by move, with a plain version of the rules. That covers arrivals, the queue, who gets which holder, which flavors are spilled, what the page is told, each drink's name, and whether a slosh finished it.
- **The numbers that the claims share with the code** are only tested. They are the syrups' weights, where the spouts and holders stand, a glass's five measures and its red line, the ticks that each move takes, and each par.
- **Every puzzle can be won.** All 1,005 showings are played to three stars, and following the lamps always serves everyone without a spill. Every way of following a ticket is tried, for each order of every puzzle and of 300 rushes, to show that an unspoiled glass can be finished.
- **All 999 specials** are tried against their rules below, and compared with a fingerprint, so that no change can quietly give a number another puzzle. That runs as native code, and only Special 212 is compared with a browser's. Today's number and the box are tested too.
- **The advice** is only tested, apart from the choice of a glass to rinse, and so is the choice between Space's lamp and Return's.
- **The page** is played beside the rules and read back after every move. Other tests cover its controls, Sunday's clock, the summary, the drawings, saving, what older pages saved, and the first day above.
- **Each press counts once** in random runs with a mouse, one finger and three, with typing in between. The fingers are Chromium's emulation.
- **Each drink is saved or brings the warning** in random runs that fill and free the storage.
- **The layout** is measured at 1366x650 and 390x664 after each stroke of a careless week, two careless specials and a showing, with remarks of up to 396 letters. It's also measured with long names, and with each mix of warnings.
- **The printed menu** has every drink, no buttons, and nothing cut off at the width of an A4 sheet. Print asks for one printout, and the line that then opens the browser's dialog is proved to do so.

The animations, how the menu breaks across sheets, and that the shop stays off the paper were only looked at. The sounds play without a fault, but nobody has listened to them. The fingerprint was checked once by hand on the page's JavaScript, where the slowest special took about 40 ms to make.

## The rules

SPEC.md is the owner's brief, and these rules fill it out.

### The machine

- Every flavor key pours exactly one measure and advances exactly one place, even when no glass is there.
- A line is ten places long. At the margin the bell rings, and the carriage returns by itself. The keys are locked until it's home, and once the day is over, and a press then is dropped.
- A heavier syrup sinks through lighter ones, unless ice lies between them. From heaviest to lightest, they are hazelnut, damson, strawberry, julep, apricot and ginger. Ice takes up one measure, and stays where it lands.
- A glass holds five measures. A sixth settles, and then the top one runs over. A return is slow, and sloshes out all but the lowest three.
- Whatever reaches the drip tray counts as spilled, including a rinsed glass and the glass of someone who walked out.

### Orders and customers

- A drink is judged on its actual list of layers. A ticket that says "stack as shown" needs that exact sequence, and one that says "any order" needs just those measures. A drink is served as soon as it matches, even if a slosh did it. A wrong one is never served.
- A glass is spoiled when adding measures can't make it match its ticket. The counter says to rinse it, unless a return would slosh out all that's wrong. If a return would serve it, its ticket says so in place of Rinse. Any glass that isn't spoiled can be finished.
- The next customer comes early if the shop is empty. In the queue, each color chip has its key's letter, and a drink's chips run from its bottom to its top.

### Stars, bests and Undo

- A puzzle gives a star each for serving everyone, spilling nothing and making par, but none unless everyone is served.
- A puzzle's best is the fewest ticks in which everyone has been served without a spill. The chalkboard and the summary show it, once there is one. Stars from before bests were kept give none.
- In a puzzle, Undo takes back Start over as it does a move, after any moves that were made since. The day comes back exactly as it was, and its earlier moves can still be taken back. The summary's Play again begins with nothing to undo.
- A day or a special that's under way is kept while you look at another.

### Sunday

- The rush gives a star for every ten drinks, up to three, and ends once three customers have walked out.
- Its clock stands still behind a dialog and in a hidden tab. After a look at another day, it waits for your next stroke.

### The Specials

- They're numbered 1 to 999, and are played as Monday to Saturday are. A number is always the same puzzle, and no two have the same list of orders. Each opens within a second.
- Numbers 1, 4, 7… have five customers, drinks of two or three measures, and lamps. Numbers 2, 5, 8… have eight, and two to four measures. Numbers 3, 6, 9… have eleven, and three to five.
- Each has both kinds of ticket, and an answer that serves everyone without a spill. Par is that answer's ticks plus two, and always pressing the leftmost lit key would miss it.
- The first time that the tab is opened after the page loads, it shows today's special, by your own calendar. That's number 1 up to 1 January 2027, and one more each day after, with 1 following 999. From then on it shows the one that was chosen last, and that one's stars.
- Previous and Next stop at the ends. A summary offers the next number, so Special 999's offers none.
- The box takes a number on Enter, and hands the keys back to the machine. Spaces around it and zeros before it make no difference. Anything else is refused, and stays in the box until it's edited or left. Typing there never works the machine.

### Show me

- Every puzzle has it, and Sunday doesn't. It sets the puzzle up from its start, and lights the next key of a three-star answer for you to press. Undo steps back. Every other typewriter key, rinsing and Start over do nothing. The margin still returns the carriage.
- The page says that it's a showing. It earns no drink on the menu, star or best, lights no star on the chalkboard, and opens no summary. At its end, the remarks give its ticks.
- Back to my game, Escape or going to another puzzle ends it. Your own game is as you left it, with its Undo.

### Names and the menu

- A glass's *word* has a syllable for each key that poured into it, and one hyphen wherever it then rode back. A rinse starts a new word. The menu keeps one drink for each word, and credits a special's as "First poured for Mabel, in Special 212".
- A drink's *name* is its word, without the hyphen that's left at the end when a slosh finishes it. The menu says "Finished by a slosh." after the recipe of just those drinks, including any that an older page saved.
- So two drinks can share a name, if a pour finished one and a slosh the other. They count as two, but the menu prints the name once, on screen and on paper. It stands where the newer drink would, over both, the newer first, each with its own picture, recipe and credit.
- A served ticket cuts a name of over 30 characters short, with "…". The menu has every name whole.

### Keys and presses

- A press makes at most one move, which is its own key's, whatever was clicked before. By mouse or finger, one that starts and ends on a key, Undo or Rinse counts when it's let go, whatever has happened in between, so overlapping taps count in the order that they lift. It's dropped if it ends off its key, if it scrolls or zooms the page, or if by then the keys are locked or a dialog has opened. A finger that slides within its key, in a direction that the page can't scroll, still counts.
- Only Backspace repeats when it's held. Shift makes no difference to the letters, Space, Enter or Backspace, and a key that's held with Ctrl, Alt or Meta is left to the browser.
- For the first second that a summary is open, Space and Enter do nothing. Nor does one that's still held down from before. A click and Escape work at once.

### Saving

- The menu, the stars, the bests, the best rush and the sound setting are saved in the browser. No play takes a drink off the menu or a star away, or makes a best worse.
- When the storage fails, a warning stands in place of the day's lesson until it's dismissed, or ends as the table says. The warnings share one notice and its Dismiss, in smaller type if there are several. It covers only the lesson, and moves nothing.

| A warning comes when | What else happens | It also ends when |
|-|-|-|
| The saved menu and stars can't be read. | You start afresh, and the old text stays in the browser's storage. | The page is closed. |
| Any drink can't be saved. | It says "Your menu and stars couldn't be saved on this device." A summary that opens over it repeats it. | A later drink's save works, which saves all that was missed too. |
| The sound setting can't be saved. | It says "Your sound setting couldn't be saved." | The setting is saved. |

### The window

- In a window of 1366x650 or 390x664, the spouts, glasses, tickets, keys, remarks, ticks and par are all in view after any stroke, and so is Back to my game in a showing. No ticket hides any part of a key, or takes its press. A remark of over 180 letters may be set in smaller type.
- In a narrow window the spouts stand closer together than the keys, to leave room for the glasses. On a phone each bottle has its key's letter in place of its name, with the ticks and par to the left of the bottles, and Show me to their right.

## Limits

**Play**

- Sunday's Start over ends a rush at one click, and can't be taken back. The drinks and stars so far are kept.
- A reload drops any game that's under way, with no warning.
- A ticket can offer Rinse when a slosh or an overflow could still save the glass. On Saturday, after `_J__FD/_JH_F/___G__S`, where `_` is Space and `/` is Return, glass 2 is called spoiled, but A makes it run over and serves it.
- A par is a little above the best play that a search found, and neither that nor a showing need be the quickest there is.

**Saving**

- A very long menu is slow to open. It took under a second with 500 drinks, 3 seconds with 3,000, and 9 with 8,000, which is about as many as the Specials have customers.
- If one tab's save fails and another tab then saves, the first goes on warning and saves nothing, so as not to erase the other's drinks. A reload lets it save again, without the drinks that it missed.
- A tab that still has the page from before the Specials can read what's saved now. If a drink is served there, every drink and star is kept, but the bests are dropped, and a special's drinks are credited to a Saturday. An older page also shows the last hyphen of a sloshed drink.

**Browsers and screens**

- Stet's pages are experimental. This one has only been tried in Chromium, and never on a real phone.
- A phone has to be held upright, since on its side it can't show the glasses and the keys together. A small or zoomed window needs scrolling, and may not show them together either. A zoomed page can't be dragged sideways from a key.
- Larger type spoils the layout. Tickets can overlap each other and the keys, and the remarks can run past the edge. So could a remark far longer than those tested, or one in a wider font.
- In a high-contrast theme the lamps can't be seen, and a screen reader isn't told which are lit.
- A keyboard layout without Latin letters, such as Russian, can't type the flavors.

## The code

    stet test       # some of the tests need Chromium
    stet prove
    stet release    # writes the site to site/dist

It's all in site/src/. A file's styles and tests share its name, and AGENTS.md says where the other tests and their helpers are.

| | Files |
|-|-|
| The rules, which have no vars or views | flavor, layers, glass, carriage, order, customer, shift, day, recipes, rush, special, solver, level, session, booth, goals, coach, keepsakes |
| What a move should do, and the proofs' lemmas, none of which runs | rulebook, shift_stages, order_lemmas |
| The state | game, saved, warnings, panels, commands, sound, speaker, printer |
| The views | app, header, lesson, notice, picker, machine, stage, splashes, glass_picture, name, keyboard, tickets, portrait, boards, remarks, summary, menu, help |
| The two kinds of button, ordinary and on the machine | button, press |

A special isn't stored anywhere. Its number seeds a draw of customers, and solver.stet searches for an answer by the real rules. So a change to recipes.stet, the solver, the lamps or the rules of a move can change the specials, which the fingerprint's test would show.

The page uses Stet's look, icons, dialog, tabs, shortcuts and extra/undo. Three other parts would break a rule above: toasts would cover the keys or the remarks, an open tooltip takes the Escape that ends a showing, and extra/gestures drops taps that overlap. The menu has nothing for extra/data_table to sort, and the box has nothing for a combobox to offer.
