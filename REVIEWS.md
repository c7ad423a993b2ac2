# Reviews

## 2027-01-08, at ac5cee3

It found two bugs, and neither loses a game or gives wrong odds. All of this was seen in the built page, in headless Chromium. No real phone or screen reader was tried.

### Bugs, worst first

**1. In a family that's wide and has few generations, the chart can't be zoomed in far enough to read.**
- Input: a window of 390 × 844. Start a new game, and breed only the first four cats and strays. Find a home for every kitten and every retired cat, and take in strays to keep two of each sex. In season 30, with about 120 cats, drag the chart to see an earlier litter, or press "Zoom in".
- Right answer: a drag pans the chart, and "Zoom in" enlarges it until the names and odds can be read. SPEC.md is about the odds that this chart shows.
- What it did: the chart opened with its odds in 7.7 px type, and "Zoom in" already grayed out. A drag, a swipe or a press of "Zoom in" *shrank* them to 3.8 px, which can't be read. No button, pinch or Ctrl-wheel made them larger. A reload brought back 7.7 px, until the next drag.
- It gets worse as the game goes on. The largest type that zooming gave is below. A 50-season game that bred from its kittens reached 33 px on the phone.

  | Season | 10 | 20 | 30 | 40 | 60 |
  |-|-|-|-|-|-|
  | 390 × 844 | 12.2 px | 5.9 px | 3.8 px | 2.8 px | 1.9 px |
  | 1366 × 768 | 31.1 px | 15.1 px | 9.7 px | 7.2 px | 4.9 px |

**2. A cat can be given a name that can't be seen.** This is minor, since the player has to paste it, and can rename the cat again.
- Input: open Soot's profile, replace her name with the one character U+2800 (the Braille blank), and press Enter. U+FFFC does the same.
- Right answer: it's refused, as a name of spaces or U+3164 is. README.md called it proved that a name needs "more than spaces and invisible characters".
- What it did: it saved the name. She has none on the chart, on her card or among the mothers, and the pairing's button has a gap where her name should be.

### For the owner to decide

- **Should a save that can't be read be replaced without a question?** README.md names this gap. With the last character cut from a season 20 save, the page showed a new game and its notice. One click on a wish then saved the new game, and the notice went. The old text is still in the browser's storage, under a key that ends in "household.unread", but the page offers no way to get it.
- **Should names that look the same be refused?** README.md names this gap too. "Soot" with a zero-width space, or with a Cyrillic о, was accepted beside "Soot". The plan and the reasons refer to cats by name, so they'd be ambiguous.
- **Should the plan bring back the cats at home after "Larger chart"?** In a wide window, press that and then "Plan for a look". The cards, the door and "Ask the shelter" stay hidden, and "Smaller chart" is hidden with the chart. So the player has to close the plan to take in a stray, though README.md says that the rest of the game can be played beside it.

### Tried, with nothing wrong

- **The odds and the plan.** Three random games of 50 seasons were played through the page, with 13 strays from the shelter. A separately written exact model agreed with all 1,116 cards, 546 marks on the chart, 93 forecasts and 182 plans that were read, down to the plans' notes and order, and with the hearts.
- **The largest plan.** With 34 strays bought in season 60, it had all 394 rows, and took 1.3 s.
- **Doing things twice.** No double click or held Enter cost an extra season, even where another button came under the pointer. Holding Enter on "New game" left the game alone.
- **Two tabs.** The same five hearts never bought two strays. When a script paid in both tabs in the same millisecond, one payment was lost together with its stray, so the hearts still added up.
- **Saving.** Every move came back after the browser was killed, also in a first visit, after "New game" and with an earlier version's save. Ten kinds of damaged save were each refused with the notice. With storage full, the page said that it couldn't save.
- **Odd names and small screens.** Markup, quotes and twelve wide letters were kept as typed, and so were up to six emoji, which fill the field. The page didn't scroll sideways at widths of 320, 667 or 960.
