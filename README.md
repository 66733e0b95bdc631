# The Soda Fountain Typewriter

A puzzle game in a web page. Glasses ride a typewriter's carriage under seven spouts. Each key pours one syrup and moves every glass along, so the puzzle is to fill four orders with one row of keystrokes. Each drink is named by the keys that poured it, such as *Jibhumglo-frizdee*, and goes on a keepsake menu that you can print.

Monday to Saturday are puzzles with three stars each, in which time passes only when you type. Sunday is a rush against a real clock.

It's written in Stet, whose pages are experimental. It has only been tried in Chromium.

    stet run --watch    # serves it at http://127.0.0.1:8080, and needs Node 22.15 or later
    stet test           # some of the tests need Chromium
    stet prove
    stet release        # writes the site to site/dist

## How to play

Click the keys, or type them.

| Key | What it does | Ticks |
|-|-|-|
| A S D F G H J | Pours from the spout above it, and moves the carriage one place. F is ice | 1 |
| Space | Moves the carriage without pouring | 1 |
| Enter | Returns the carriage, and loads glasses for the people who are waiting | 5 |
| 1 to 4 | Rinses that glass | 2 |
| Backspace | Takes back a move, except on Sunday | |

## The rules

From the brief:

- Every flavor key pours exactly one measure and advances exactly one place, even when no glass is there.
- A heavier syrup sinks through lighter ones, unless ice lies between them.
- A drink is judged on its actual list of layers.
- The return is slow, and sloshes anything that's too full.

Where the brief is silent:

- A line is ten places long. At the margin the bell rings and the carriage returns by itself. The keys are locked until it's home, and once the day is over, and a press then is dropped.
- From heaviest to lightest, the syrups are hazelnut, damson, strawberry, julep, apricot and ginger. Ice takes up one measure, and stays where it lands.
- A glass holds five measures. A sixth settles, and then the top one runs over. A return throws out all but the lowest three.
- A ticket that says "stack as shown" needs that exact sequence, and one that says "any order" needs just those measures. A drink is served as soon as it matches, even if a slosh did it. A wrong one is never served.
- A word has a syllable for each key that poured into its glass, and a hyphen where the glass rode back. A rinse starts a new word.
- Whatever reaches the drip tray counts as spilled, including a rinsed glass and the glass of someone who walked out. No star before Sunday is earned unless everyone is served.
- The menu has each word once, and Undo doesn't take one off. The menu, the stars, the best rush and the sound setting are saved in the browser. A day that's under way is kept while you look at another, but not over a reload.
- Sunday's clock stands still behind a dialog and in a hidden tab. After a look at another day, it waits for your next stroke.

## What's proved

These hold for every input to the rules' code.

- While the day is on and the carriage is short of the margin, a flavor key pours one measure and advances one place, and no other move pours. The carriage puts that measure in the glass beneath the spout, or in the tray if there's none, and changes no other glass.
- A new measure sinks past every lighter syrup until it meets ice, the bottom, or a syrup that's at least as heavy. It never gets beneath ice, and the other layers keep their order.
- A return leaves the lowest three measures of each glass as they were, and removes the rest.
- The number of measures poured is always the number in the glasses, in the tray and handed out.
- Every drink that's served matches its order, as the two kinds of ticket are described above. No move leaves a filled glass standing if it matches its ticket.
- A glass's layers are always what its word makes when it's typed into an empty glass, which is how the menu draws them.
- The customers who are yet to come, waiting, seated, served and gone always add up to the day's total.
- No star before Sunday is earned unless everyone was served. Recording a result never lowers a day's stars or the best rush, and adding to the menu never drops an entry.

## What's only tested

- That each move is passed on to the carriage as it was typed, that a customer's drink is the very glass from their holder, who gets which holder, and when people arrive and leave.
- That each of the six puzzles can be played for three stars, that following the lamps always serves everyone without a spill, and that the rush's orders can be made. Par is a little above the best play that a search found, which may not be the best there is.
- The ticks on a ticket, the "spoiled" warning, and how a word is spelled.
- Everything on the page: the keys, the locking and the automatic return, Undo, the drawings and figures, saving, and the layout on a phone.

The animations and the printed menu were only looked at. The sounds play without a fault in Chromium, but nobody has listened to them.

## The code

It's all in site/src/. A view's styles are in the .css file of the same name.

| | Files |
|-|-|
| The rules, which have no vars or views | flavor, layers, glass, carriage, order, customer, shift, day, rush, goals, coach, keepsakes |
| The state | game, saved, panels, commands, sound, speaker |
| The views | app, machine, stage, splashes, glass_picture, word, keyboard, tickets, portrait, boards, summary, menu, help |

It uses Stet's look, icons, dialog, tabs, shortcuts and extra/undo. It leaves out extra/data_table, since the menu is a card to print and has nothing to sort or filter. It leaves out toasts, since nearly every stroke has something to say, which one line on the counter does without covering the machine. It leaves out tooltips, since the keys have their names on them.
