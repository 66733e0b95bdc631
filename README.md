# The Soda Fountain Typewriter

A puzzle game in a web page. Glasses ride a typewriter's carriage under seven spouts. Each key pours one syrup and moves every glass along, so the puzzle is to fill four orders with one row of keystrokes. Each drink is named by the keys that poured it, such as *Jibhumglo-frizdee*, and goes on a keepsake menu that you can print.

Monday to Saturday are puzzles with three stars each, in which time passes only when you type. Sunday is a rush against a real clock. The Specials are 999 more puzzles, and any puzzle can show you its answer.

It's written in Stet, whose pages are experimental. It has only been tried in Chromium. A phone has to be held upright, since on its side it can't show the glasses and the keys together.

    stet run --watch    # serves it at http://127.0.0.1:8080, and needs Node 22.15 or later
    stet test           # some of the tests need Chromium
    stet prove
    stet release        # writes the site to site/dist

## How to play

Click the keys, or type them. Shift makes no difference to the letters, Space, Enter or Backspace, and a key that's held with Ctrl, Alt or Meta is left to the browser. A layout without Latin letters, such as Russian, can't type the flavors.

| Key | What it does | Ticks |
|-|-|-|
| A S D F G H J | Pours from its spout, and moves the carriage one place. F is ice | 1 |
| Space | Moves the carriage without pouring | 1 |
| Enter | Returns the carriage, and loads glasses for the people who are waiting | 5 |
| 1 to 4 | Rinses that glass | 2 |
| Backspace | Takes back a move or Start over, except on Sunday | |
| Escape | Ends a showing | |

## The rules

From the brief:

- Every flavor key pours exactly one measure and advances exactly one place, even when no glass is there.
- A heavier syrup sinks through lighter ones, unless ice lies between them.
- A drink is judged on its actual list of layers.
- The return is slow, and sloshes anything that's too full.

Where the brief is silent:

- A line is ten places long. At the margin the bell rings and the carriage returns by itself. The keys are locked until it's home, and once the day is over, and a press then is dropped.
- From heaviest to lightest, the syrups are hazelnut, damson, strawberry, julep, apricot and ginger. Ice takes up one measure, and stays where it lands.
- A glass holds five measures. A sixth settles, and then the top one runs over. A return throws out all but the lowest three.
- A ticket that says "stack as shown" needs that exact sequence, and one that says "any order" needs just those measures. A drink is served as soon as it matches, even if a slosh did it. A wrong one is never served.
- A glass is called spoiled when adding measures can't make it match its ticket. The counter says to rinse it, unless a return would slosh out all that's wrong. If a return would serve it, its ticket says so in place of Rinse. More pours and then a slosh or an overflow can sometimes save a spoiled glass, but that trick is for players to find.
- Every order is one that can be finished from any glass that isn't spoiled.
- The next customer comes early if the shop is empty. The rush ends once three have walked out.
- A word has a syllable for each key that poured into its glass, and a hyphen where the glass rode back. A rinse starts a new word.
- A drink's name is its word, without the hyphen at the end that's left when a slosh finishes it. The menu says "Finished by a slosh." after the recipe of just those drinks, including any that an older page saved. A tab that still has such a page shows the hyphen.
- So two different drinks can share a name, if a pour finished one and a slosh the other. The menu prints each name once, on screen and on paper. A shared name stands where its newer drink would, over both drinks, the newer first, each with its own picture, recipe and credit. They count as two drinks.
- Whatever reaches the drip tray counts as spilled, including a rinsed glass and the glass of someone who walked out. No puzzle earns a star unless everyone is served.
- In a puzzle, Undo takes back Start over as it does a move, after any moves that were made since. The day comes back exactly as it was, and its earlier moves can still be taken back. The summary's Play again begins with nothing to undo.
- The menu keeps one drink for each word. No play takes off a word or a star, or makes a best worse. The menu, the stars, the bests, the best rush and the sound setting are saved in the browser. A day or a special that's under way is kept while you look at another, but not over a reload.
- A puzzle's best is the fewest ticks in which everyone has been served without a spill. The chalkboard and the summary show it, once there is one. Stars from before bests were kept give none.
- If the saved menu and stars can't be read, the player starts afresh, and the old text stays in the browser's storage. A notice says so, in place of the day's lesson, until it's dismissed or the page is closed.
- Every drink that can't be saved brings the warning "Your menu and stars couldn't be saved on this device." It stays until it's dismissed, or a later drink's save works, which saves all that was missed too. A summary that opens over it repeats it. If another tab has saved in between, this one goes on warning and saves nothing, so as not to erase that tab's drinks. A reload lets it save again, without the drinks that it missed.
- A sound setting that can't be saved has a warning of its own, until it's dismissed or the setting is saved. The warnings share that one notice and its Dismiss, in smaller type if there are several. It covers only the lesson, and moves nothing.
- In a window of 1366x650 or 390x664, the spouts, glasses, tickets, keys, remarks, ticks and par are all in view after any stroke, and so is Back to my game in a showing. A remark of over 180 letters may be set in smaller type. In a narrow window the spouts stand closer together than the keys, to leave room for the glasses, and on a phone each bottle has its key's letter in place of its name. There the ticks and par are to the left of the bottles, and Show me is to their right.
- In those windows no ticket hides any part of a key, or takes its press. A served ticket cuts a name of over 30 characters short, with "…". The menu has every name whole.
- Each color chip in the queue has its key's letter. A drink's chips run from its bottom to its top.
- One press of a key makes at most one move, and it's that key's move, whatever was clicked before. Only Backspace repeats when it's held.
- A press that starts and ends on a key, Undo or Rinse makes its move once, by mouse or by finger, whatever has happened in between. It counts when it's let go, so taps that overlap count in the order that they lift, and it's dropped if the keys are locked then or a dialog has opened.
- A press that ends off its key makes no move, and nor does one that scrolls or zooms the page. A finger that slides within its key, in a direction that the page can't scroll, is still a press. So a zoomed page can't be dragged sideways from a key.
- For the first second that a day's summary is open, Space and Enter do nothing. Nor does one that's still held down from before. A click and Escape work at once.
- Sunday's clock stands still behind a dialog and in a hidden tab. After a look at another day, it waits for your next stroke.

The Specials:

- They're numbered 1 to 999, and are played as Monday to Saturday are. A number is always the same puzzle, and no two have the same list of orders. Each opens within a second.
- Numbers 1, 4, 7… have five customers, drinks of two or three measures, and lamps. Numbers 2, 5, 8… have eight, and two to four measures. Numbers 3, 6, 9… have eleven, and three to five.
- Each has both kinds of ticket, and an answer that serves everyone without a spill. Par is that answer's ticks plus two, and always pressing the leftmost lit key would miss it. The answer may not be the quickest there is.
- The first time that the tab is opened after the page loads, it shows today's special, by the player's own calendar. That's number 1 up to 1 January 2027, and one more each day after, with 1 following 999. From then on it shows the one that was chosen last, and that one's stars.
- Previous and Next stop at the ends. A summary offers the next number, so Special 999's offers none.
- The box takes a number on Enter, and hands the keys back to the machine. Spaces around it and zeros before it make no difference. Anything else is refused, and stays in the box until it's edited or left. Typing there never works the machine.
- A special's drinks go on the menu as "First poured for Mabel, in Special 212".
- A tab that still has the page from before the Specials can read what's saved now. If a drink is served there, every drink and star is kept, but the bests are dropped, and a special's drinks are credited to a Saturday.

Show me:

- Every puzzle has it, and Sunday doesn't. It sets the puzzle up from its start, and lights the next key of a three-star answer, for the player to press. Undo steps back. Every other typewriter key, rinsing and Start over do nothing. The margin returns the carriage by itself, as ever.
- The page says that it's a showing. It earns no word, star or best, lights no star on the chalkboard, and opens no summary. At its end, the remarks give its ticks.
- Back to my game, Escape or going to another puzzle ends it. The player's own game is as they left it, with its Undo.

## Limits

- In a high-contrast theme the lamps can't be seen, and a screen reader isn't told which are lit.
- Larger type spoils the layout. Tickets can overlap each other and the keys, and the remarks can run past the edge.
- A small or zoomed window needs scrolling, and may not show the glasses and the keys together.
- Sunday's Start over ends a rush at one click, and can't be taken back. The drinks and stars so far are kept.

## What's proved

These hold for every input to the rules. The code around them is only tested. It hands them the move that you made, passes back the result, and draws and saves it. The page also locks the keys and puts out the lamps during a return, which the proofs leave out.

**Moves**

- While the day is on and the carriage is short of the margin, a flavor key pours one measure and advances one place, and no other move pours. The flavor that was typed lands in the glass beneath its spout, or in the tray if there's none, and goes into no other glass.
- Space advances one place, and changes no glass. A return takes the carriage to the start, and leaves each glass its lowest three measures. A rinse empties just its own glass, and doesn't move the carriage.
- A seated customer who is still waiting after a move has the same holder and the same glass, changed only as above. Any other holder is left with no glass, or with a clean one at the start of a line.
- The rules refuse only a key or Space at the margin, a return at the start, a rinse of nothing, and any move once the day is over. A move that's refused changes nothing.
- A new measure sinks past every lighter syrup until it meets ice, the bottom, or a syrup that's at least as heavy. It never gets beneath ice, and the other layers keep their order.
- The number of measures poured is always the number in the glasses, in the tray and in the drinks that were served. No move takes anything out of the tray.

**Drinks and customers**

- A drink is served just when a move makes a glass match its ticket, as the two kinds are described above. It's served once, to the customer whose holder it stood in, with that glass's own layers and word. The move reports each such drink, and no other.
- A glass's word gains a syllable for each key that pours into it, and a hyphen when it rides back after one, and starts afresh at a rinse. Its layers are always what that word makes when it's typed into an empty glass, which is how the menu draws them.
- A drink's name leaves out a hyphen that ends its word. It keeps every syllable after the first, and each hyphen between two syllables. The first syllable, with its capital, is only tested, and so is how the rest are spelled and joined.
- The part of a name that's picked for a served ticket is the longest start of it that fits the room that's given, so a name that fits is whole. That the ticket gives it 30 characters, and draws it, is only tested.
- A seated customer walks out just when their patience is gone and their drink isn't right. The count of walkouts rises by those, and by the number in the queue whose patience is gone.
- The customers who are yet to come, waiting, seated, served and gone always add up to the day's total. The day is over just when none is left to serve, or the rush has had its walkouts. Until then, a line never starts without a glass to fill.

**Tickets and lamps**

- On an "any order" ticket, a flavor has a check mark for each of its measures in the glass, up to the number ordered. On a "stack as shown" ticket, the checked lines are the glass's lowest layers, in their real sequence. On both, every measure in the glass has a check mark unless the glass is spoiled.
- A glass that's called spoiled isn't right, and pouring can't mend it unless something sloshes out or runs over.
- Any other glass is right, or can take a measure that brings it closer, so long as its ticket doesn't ask for a heavier syrup straight above a lighter one. That it can really be finished, given the slosh and the order of the spouts, is only tested.
- A glass is picked for a rinse only if it's spoiled, and would still be after a return. If there's such a glass, one is picked. A glass counts as "return to serve" just when a return would serve it. That the counter and the ticket then say so is only tested.
- In your own game of a puzzle with lamps, a flavor key is lit just when it would pour into a glass and leave it unspoiled. Space and Return are never lit while there's such a pour.

**Undo**

- In a puzzle, an Undo straight after the player's move or Start over gives back exactly the day that was there. So does one after a move in a showing. Going further back, or past the margin's own return, is only tested. Sunday has no Undo.
- The code for Start over and Undo never uses the browser's storage, where the menu and the stars are kept.

**Showings**

- Starting a showing, ending it, and any move, Undo or Start over while it's on all leave the player's own game exactly as it was, with its Undo. None of those moves ends the showing. Going to another puzzle and back is only tested.
- The one function that saves drinks, stars and bests is never called during a showing.
- Every puzzle can have a showing, and Sunday can't. Outside one, the rules refuse only what's listed under Moves.

**Stars, bests and the menu**

- A puzzle gives no star unless everyone was served. Then it gives one, another if nothing was spilled, and another for making par. The rush gives one for every ten drinks, up to three.
- Only a move that serves a drink changes the stars, and no move changes a goal that's been earned or missed.
- Recording a result keeps the better of the old and new stars for that day or special, and on Sunday the better rush. A puzzle's best changes just when everyone was served without a spill, in fewer ticks than any best that it had, and is then those ticks. Nothing else changes, so no star is lost and no best gets worse.
- Adding a drink to the menu adds one entry, with its word, its customer and its day or special, unless the word is there already. So it never drops or changes an entry, and never repeats a word. A saved menu that was edited by hand isn't checked for repeats.
- Sorting the menu by name gives each name once, with all the drinks that have it and no others, newest first. No drink is left out, and no name is without one. The order of the names, and that the page draws them so, is only tested.

## What's only tested

- When people arrive, that they keep their order and their patience until they're seated, who gets which holder, which people leave the queue, which flavors reach the tray other than by a miss, and what the page is told of pours, spills and walkouts. Generated days are compared, move by move, with a plain version of the rules.
- That a drink counts as finished by a slosh just when its glass sloshed on the move that served it. The plain version checks that too, and each drink's name.
- The tables and numbers that the claims share with the code: the syrups' weights, where the spouts and holders stand, a glass's five measures and its red line at three, the ticks that each move takes, and each puzzle's par.
- All that the rules above say of a special's customers, answer and par. The tests try every one of the 999, and compare them with a fingerprint, so that no change can quietly give a number another puzzle. They run as native code, and only Special 212 is compared with a browser's. Once, by hand, the fingerprint was also checked on the page's JavaScript, where the slowest special took about 40 ms to make.
- That every puzzle's showing takes just one move at a time, and ends in a three-star finish. All 1,005 are played.
- Which special is today's, and what the box takes for a number.
- That each of the six days' puzzles can be played for three stars, that following the lamps always serves everyone without a spill, in a special too, and that the rush's orders can be made. A day's par is a little above the best play that a search found, which may not be the best there is.
- That a glass which isn't spoiled can always be finished. Every way of following the ticket is tried, for each order of every puzzle and of 300 rushes.
- The choice between Space's lamp and Return's, the wording and the rest of the advice on the counter, and how a word is spelled.
- Everything on the page: the keys, the locking and the automatic return, the controls for Undo, Start over, Show me and choosing a special, Sunday's clock, the summary's first second, the drawings and figures, saving, opening what older pages saved, the notice, and the layout. Two tests play the page beside the rules, and read the glasses, tickets and lamps back after every move. Others measure what's in view at 1366x650 and 390x664 after each stroke of a careless week, two careless specials and a showing, with remarks of up to 396 letters. A much longer remark, or a wider font, could still run past the edge. That the tickets stay clear of the keys is also measured with served names of up to 100 characters.
- That each press counts once. Drawn runs of presses by a mouse, one finger and three, with typing in between, are compared with the rules after every step. The fingers are Chromium's emulation, and no real phone has been tried.
- That a drink is saved or brings the warning. Drawn runs fill and free the storage between drinks, and compare the warnings with what's stored. Each mix of warnings is measured on every day, at both sizes.
- That Print asks for one printout, and that with print styles on, the menu has every drink, no buttons, and nothing cut off at the width of an A4 sheet. The one line that then opens the browser's print dialog is proved to do so.

No test sees the animations, how the menu breaks across sheets, or that the shop stays off the paper. Those were only looked at, the last two in PDFs from Chromium. The sounds play without a fault in Chromium, but nobody has listened to them.

## The code

It's all in site/src/. A view's styles are in the .css file of the same name.

| | Files |
|-|-|
| The rules, which have no vars or views | flavor, layers, glass, carriage, order, customer, shift, day, rush, special, solver, level, session, booth, goals, coach, keepsakes |
| What a move should do, and the proofs' lemmas, none of which runs | rulebook, shift_stages, order_lemmas |
| The state | game, saved, panels, commands, sound, speaker, printer |
| The views | app, machine, stage, splashes, glass_picture, word, keyboard, press, tickets, portrait, boards, picker, warnings, summary, menu, help |

A special isn't stored anywhere. Its number seeds a draw of customers, solver.stet searches for an answer by the real rules, and a draw is thrown out if none is found or the lamps alone would make par. So a change to the solver, the lamps or the rules of a move can change the specials, which the fingerprint's test would show.

It uses Stet's look, icons, dialog, tabs, shortcuts and extra/undo. It leaves out extra/data_table, since the menu is a card to print and has nothing to sort or filter. It leaves out toasts, since nearly every stroke has something to say, which one line on the counter does without covering the machine. The warnings about storage aren't toasts or Stet's own notices either, since those float over the window and would cover the keys or the remarks. Nor is the box's refusal, which belongs beside the box. It leaves out tooltips, since the keys have their names on them, and an open one takes the Escape that should end a showing. So the Previous and Next arrows have the browser's own. It leaves out extra/gestures, which counts a tap only if it's the one pointer that's down. The box isn't a combobox, since there's nothing to pick from but the numbers.
