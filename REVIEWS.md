# Reviews

## 2027-01-08, at ac5cee3

It found two bugs, and neither loses a game or gives wrong odds. All of this was seen in the built page, in headless Chromium. No real phone or screen reader was tried.

### Bugs, worst first

**1. In a family that's wide and has few generations, the chart can't be zoomed in far enough to read.**
- Input: a window of 390 × 844. Start a new game, and breed only the first four cats and strays. Find a home for every kitten and every retired cat, and take in strays to keep two of each sex. In season 30, with about 120 cats, drag the chart to see an earlier litter, or press "Zoom in".
- Right answer: a drag pans the chart, and "Zoom in" enlarges it until the names and odds can be read. SPEC.md is about the odds that this chart shows.
- What it did: the chart opened with its odds in 7.7 px type, and "Zoom in" already grayed out. A drag, a swipe or a press of "Zoom in" *shrank* them to 3.8 px, which can't be read. No button, pinch or Ctrl-wheel made them larger. A reload brought back 7.7 px, until the next drag.
- It gets worse as the game goes on. The largest type that zooming gave is below. A 50-season game that bred from its kittens reached 33 px on the phone.

  | Season | 10 | 20 | 30 | 40 | 60 |
  |-|-|-|-|-|-|
  | 390 × 844 | 12.2 px | 5.9 px | 3.8 px | 2.8 px | 1.9 px |
  | 1366 × 768 | 31.1 px | 15.1 px | 9.7 px | 7.2 px | 4.9 px |

**2. A cat can be given a name that can't be seen.** This is minor, since the player has to paste it, and can rename the cat again.
- Input: open Soot's profile, replace her name with the one character U+2800 (the Braille blank), and press Enter. U+FFFC does the same.
- Right answer: it's refused, as a name of spaces or U+3164 is. README.md called it proved that a name needs "more than spaces and invisible characters".
- What it did: it saved the name. She has none on the chart, on her card or among the mothers, and the pairing's button has a gap where her name should be.

### For the owner to decide

- **Should a save that can't be read be replaced without a question?** README.md names this gap. With the last character cut from a season 20 save, the page showed a new game and its notice. One click on a wish then saved the new game, and the notice went. The old text is still in the browser's storage, under a key that ends in "household.unread", but the page offers no way to get it.
- **Should names that look the same be refused?** README.md names this gap too. "Soot" with a zero-width space, or with a Cyrillic о, was accepted beside "Soot". The plan and the reasons refer to cats by name, so they'd be ambiguous.
- **Should the plan bring back the cats at home after "Larger chart"?** In a wide window, press that and then "Plan for a look". The cards, the door and "Ask the shelter" stay hidden, and "Smaller chart" is hidden with the chart. So the player has to close the plan to take in a stray, though README.md says that the rest of the game can be played beside it.

### Tried, with nothing wrong

- **The odds and the plan.** Three random games of 50 seasons were played through the page, with 13 strays from the shelter. A separately written exact model agreed with all 1,116 cards, 546 marks on the chart, 93 forecasts and 182 plans that were read, down to the plans' notes and order, and with the hearts.
- **The largest plan.** With 34 strays bought in season 60, it had all 394 rows, and took 1.3 s.
- **Doing things twice.** No double click or held Enter cost an extra season, even where another button came under the pointer. Holding Enter on "New game" left the game alone.
- **Two tabs.** The same five hearts never bought two strays. When a script paid in both tabs in the same millisecond, one payment was lost together with its stray, so the hearts still added up.
- **Saving.** Every move came back after the browser was killed, also in a first visit, after "New game" and with an earlier version's save. Ten kinds of damaged save were each refused with the notice. With storage full, the page said that it couldn't save.
- **Odd names and small screens.** Markup, quotes and twelve wide letters were kept as typed, and so were up to six emoji, which fill the field. The page didn't scroll sideways at widths of 320, 667 or 960.

## 2027-01-08, a second look, at 8a978cb

The code hasn't changed since the review above, so its bugs and questions still stand. This one looked elsewhere, and found one bug that costs the player something, and three small ones. None gives wrong odds. All of it was seen in the built page, in headless Chromium. Touch and slow devices were emulated.

### Bugs, worst first

**1. On a slow touch screen, a double tap can end the season, and throw away a stray that was just paid for.**
- Input: a touch screen of 1024 × 768, with Chromium's CPU throttling at 4×. Take a game in season 52, with 153 cats, 29 hearts, the litter met and four cats staying. Open "Next pairing", press "Ask the shelter" and choose points. Tap "Pay 5 hearts" twice, 0.2 s apart, near its right end, where it lies over "Let a season pass without kittens". Which window height lines those up depends on the forecast's length.
- Right answer: it's still season 52, and a stray with points is at the door, as happens with no throttling. The ticket says that the stray comes for those hearts, and the player never chose to end the season.
- What it did: in 5 tries of 5, the 5 hearts were spent, it was season 53, and an ordinary stray was at the door. Nothing says what happened, and it can't be undone. The same happened in season 20 at 4×, in season 50 at 2×, and in season 200 with no throttling.
- A second input needs nothing to line up. In the same game at 390 × 844 and 4×, tap "Let a season pass without kittens" in "Next pairing" twice, 0.2 s apart. One season should pass, as it does with no throttling. In 4 tries of 5, two did, so that a season's stray came and went.
- A mouse's double click did no harm in any try, even at 4×.

**2. A name with a direction override in it turns other cats' reasons backwards.** This is minor, since the player has to paste it, and can rename the cat again.
- Input: rename a mother to U+202E followed by "evil", and open her kitten's profile.
- Right answer: the name is refused, or it affects only itself. The reason for points should give the parents' odds as 19% and 33%.
- What it did: it drew "Her odds start from .(%33) elbmihT dna (%91) live", and gave the kitten's season, 12, as "21". The litter's heading was reversed too.

**3. Closing the plan drops the keyboard's focus, if the wish that opened it has gone.** This is minor, since Tab then goes on to the chart.
- Input: press Enter on a wish that's in its last season. With the plan open, let a season pass, and then press Enter on the plan's "Close".
- Right answer: some control gets the focus, as the wish does while it's still there.
- What it did: nothing had the focus, and the console said "the focus wasn't moved, because no element has the id "wish-cream"".

**4. The question before a new game is cramped.** This only affects its looks.
- Input: press "New game" at 1366 × 768.
- Right answer: the heading and the warning are clear of each other.
- What it did: their lines overlap by 8 px, so "Start a new household?" sits right on the words below it.

### For the owner to decide

- **Should the chart be shorter on a phone that's held sideways?** At 844 × 340 it's taller than the screen, and takes every swipe. Six swipes up from its middle didn't move the page at all. Only a strip of 31 px at each side isn't chart, and the rest of the game is below it.
- **Should there be a way to keep a copy of a game?** README.md names this gap. When the site's data was cleared, two open tabs went from season 17 to season 1, though both had the game in hand.

### Tried, with nothing wrong

- **The built page's own luck.** Over 10,400 pairings, the litters' sizes, the first kittens' genes, sexes and colors, and the strays' hidden genes and white all came at the stated rates. No two of those kittens had the same seed for their patches. An earlier sample of 2,000 was somewhat off, which the larger one didn't repeat.
- **Tabs left open from three earlier versions.** Each one's game opened in this version, and a move in the old tab didn't undo a payment or a goal. Two said that they couldn't save. The oldest plays on with its own copy, and doesn't say so.
- **Other ways to have a stale game.** A tab that was frozen, and one that came back by the Back button, both caught up. Two tabs took 2,276 random clicks, with eight new games, and agreed with each other and with a fresh tab whenever they were compared. Nothing panicked.
- **Other places to run.** With storage blocked, the game played on, and said that it couldn't save. Over plain HTTP, it came back after the browser was killed.
- **Very long games.** A made-up save of 1,000 seasons and 3,403 cats opened in under 14 s, and the slowest click tried took 3.5 s.
- **The keyboard and the eye.** A season was played by keyboard alone. The page could be read in dark mode and with forced colors. In 54 tortoiseshells' portraits, of every shade and with and without points and white, the patches differed.
- **Names.** Hebrew, Arabic, Hindi, Chinese, control characters and half an emoji all left a save that opened again.
