# What the Cat Carries

Raise generations of cats while a family chart works out the odds of the coats that each one might be hiding. A black cat may carry gray fur or long hair that only her kittens will reveal, and every birth moves the odds over her and her relatives. The aim is to fill an album of 18 looks in as few seasons as you can.

## Running it

The game is a web page written in Stet, and needs Node 22.15 or later.

    stet run --watch                  # serves the page, and prints its address
    stet prove --thorough             # proves the claims
    stet test --thorough --scripts    # runs the tests, some of them in Chromium

## A first season

Every game starts with the same four coats, so this works in any new game.

1. Look at the chart, which asks "Who carries gray?" Bramble is gray, so his mark reads "shows". Soot is black, and her "57%" is the chance that she hides a copy.
2. Under "Choose a pairing", pick Bramble as the father. The forecast gives each kitten a 29% chance of showing gray.
3. Press "Pair Soot and Bramble", and then "Meet a kitten". If the kitten shows gray, it got a copy from each parent, and Soot's mark becomes "57% › certain". If it doesn't, her mark becomes "57% › 40%".
4. Meet the rest of the litter. Click any cat on the chart for its portrait and the reasons for its odds.
5. There are only six cushions, so press "Find a home" on all but two of the kittens. Then press "Plan the next pairing".

## What is proved, and what is only tested

The proofs are about the moves and what's worked out from them, and say nothing about a call that panics or never ends. Each section of the rules ends by saying which of them are proved. Whatever the rule, three things are only tested.

- **The page is only tested.** That covers all that it draws and says, the values that it's handed, and which move each button makes. The tests read back the portraits of all 336 coats, every mark in a long game, the forecast, the plan and the cards. They try each description and album hint on every coat, and drag and zoom families in windows of several shapes. They read the SVG and not its pixels, so they'd miss most mistakes in a style sheet or a shape.
- **Saving is only tested.** That covers games coming back as they were, older saves opening, and tabs following each other, so that two can't spend the same hearts or give out the same name.
- **Every percentage is only tested.** They're compared with hand-worked cases, with trying every explanation of small families, and with what really happens in many games.

## The rules

### Genes

- Gray, long hair, chocolate, points and a plain (unstriped) coat are the five hidden genes. Each takes two copies to show, so one copy hides. Orange fur masks chocolate and plain even when there are two.
- Sons get their orange or black from their mother, and daughters get one from each parent. White shows by degrees. Neither of these hides.
- Each gene is inherited independently. Real cats are more complicated.
- The first four cats' hidden genes are drawn afresh for each game. They and the strays come from a neighborhood with fixed gene frequencies, which is where the odds start.
- Patches grow differently on every tortoiseshell. They come from a random 48-bit seed, so a repeat is very unlikely but not impossible.

**It's proved** that each kitten keeps the rule for orange and black and could have got its other genes from its parents, and that no move changes a cat's genes, coat, parents or seed.

**It's only tested** that each possibility comes up as often as it should, and that each cat keeps patches of its own.

### The odds and the forecast

- The odds use only the coats and parentage that you've seen. The real genes are in the saved game, for anyone who looks in the browser's storage.
- A cat's mark reads "shows" exactly when its coat shows the gene. Otherwise it reads "certain" exactly when the cat has the gene in every explanation of the evidence.
- Certainty comes from deduction, and never from rounding, so the longest odds read "<1%" or ">99%".
- In a pair's forecast, a gene or a look reads "none" just when no coat in the forecast shows it, and "all" just when every coat does. A look is listed just when some coat has it.
- The likeliest look comes first, and looks whose shown chances tie go in the album's order.

**It's proved** that families with the same coats and parents get the very same marks, odds and forecasts. The rules for "shows", "certain", "none", "all" and which looks are listed are proved too. A certain mark and its reason are true of the real cats. A forecast has every kitten that the pair can have. Each of its coats keeps the rules for orange and white, and for each hidden gene, some explanation of the evidence allows it.

**It's only tested** that the looks come in order, and that the page gives nothing else away.

### Seasons and litters

- You end a season by pairing two cats, or by letting it pass. You can do that once the litter has been met and at most six cats are staying.
- A pair is a female and a male who are staying, weren't born this season, haven't retired and aren't close kin.
- Ancestors, siblings, half siblings, aunts and uncles are close kin. Cousins aren't.
- A cat retires after four litters, as soon as you meet a kitten of the fourth.
- A litter has three, four or five kittens, which are equally likely. Each kitten's genes are drawn as you meet it.
- A cat that's promised a home leaves when the season ends, and until then you can keep it after all. It stays on the chart as evidence.

**It's proved** when a season can end, who can pair, who can be kept and who leaves, and that a pairing brings three to five kittens who are recorded with those parents.

**It's only tested** that all three sizes come up.

### Looks, wishes and hearts

- Every coat has at least one look. It may have several, so the forecast's looks needn't add up to 100%.
- A look goes by the color that shows, so a long-haired cream or lilac isn't a long-haired gray.
- A cat with points has only the looks that are named for points. Any all-orange cat with points is a flame point, in saved games too. A cream point is still described as one, and isn't a cream.
- The album holds the first kitten that was born in the house with each look.
- Neighbors wish for looks, and pay in hearts. A cat can grant a wish exactly when the wish is still open, and the cat is staying, was born in the house and has the look.
- The top of the page gives the hearts that you've earned, including those for promised cats, less those that you've spent.

**It's proved** that looks, the album, granting and hearts follow these rules, and that your hearts are never below zero, even if every promise is taken back.

**It's only tested** how wishes come and go.

### Strays and the shelter

- A stray comes to the door with each new season, and goes when the season ends unless it's taken in. You can take it in exactly when the litter has been met and a cushion is free.
- "Ask the shelter" is by the door. Choose a hidden gene and pay 5 hearts, and a stray with two copies of it comes at once. "Cancel" or Escape backs out for nothing.
- That stray's coat always shows the gene, so one for chocolate or plain is never all orange. The rest falls as it does for any stray. Half are still female, and within each sex the other colors keep their proportions.
- It takes the place of any stray who was waiting, and you're told who would go before you pay. From then on it's an ordinary stray.
- You can ask at any point in a season, as often as you can pay. Asking changes nothing else.
- Hearts for a promised cat can't be spent until it has left, since you might still keep it. When you can't pay, a note beside the button says why. It blames the promised cats just when their hearts would make up the price.
- Both copies count in the plan at once, and in the chart and the forecast once the stray is in. So each of its kittens is marked "shows" or "certain".
- The door says which gene was asked for, but no mark, forecast, plan or reason uses the request. So if an older save has an all-orange stray who was asked for chocolate or plain, it keeps both copies, and gets the odds of any stray with its coat.

**It's proved** when a stray can be taken in, when you can pay and why not, and that paying changes just the hearts and the stray. No other move spends hearts or brings a stray from the shelter. That stray has both copies and shows them for good, and they count toward what's certain or impossible. No odds depend on the request.

**It's only tested** that a stray goes with the season, and that the rest falls as it should, in 5,000 tries each for gray, chocolate and plain.

### Planning for a look

Click a wish or a page of the album to make its look your goal, and to see which pairs could have it. "Plan for a look" shows that plan at any time, and there you can choose any look or clear the goal. The goal lasts until you change it, even once such a kitten is born.

The plan opens in the chart's place, or above it on a narrow screen, and the rest of the game can be played beside it. "Close", Escape from inside it, or a discovery's "See the chart" puts it away and keeps the goal.

- The pairs come from the stray at the door and every cat that hasn't left, including promised cats and the kittens that you've met. A cat drops out as soon as its fourth litter is on the way. Each female and male get a row, unless they're close kin or their forecast lacks the look.
- "Each kitten" is the forecast's chance, with the stray counted as if it had been taken in.
- "At least one" is the chance of such a kitten in their next litter. Littermates share their parents, so if their mother doesn't carry gray, none of them is gray. It reads "certain" just when every coat in their forecast has the look.
- The notes say whom to take in, then whom to keep, and then who must grow up, with the mother before the father. "Too late for Noor" comes last. It means that Noor wishes for this look, has no cat promised, and stops waiting before the pair's earliest litter. That's next season, or the one after if either is a kitten. A litter in a wish's last season is in time.
- "Pair" can be used exactly when that pairing is allowed now. It closes the plan, and shows the new litter.
- The rows go by the litter's chance as it's shown, best first. In a tie, the mother who joined the family first leads, and then the father who did. The stray counts as last.
- The cards of the cats at home, the new kittens and the stray each give the litter's chance and the mate from that cat's first row, as in "91% with Bramble", or else "No pair".

**It's proved** which pairs get a row, which notes it has, when it reads "certain", how ties are broken and which row a card goes by. Whenever the season can end, a pair can be paired exactly when no note asks for a step first. The plan doesn't depend on hidden genes or, while kittens are unmet, on how many. Choosing a goal changes nothing else and draws no luck, and no other move changes the goal.

**It's only tested** which rows tie, that the best chance leads, that the notes are in order and lead to the pairing, and that no pair is listed twice. Every pair in hundreds of games is played out.

### Names

- You can rename a cat in its profile. A typed name is trimmed, and then has to have 1 to 12 characters.
- It's refused if it has any of the direction controls U+202A to U+202E or U+2066 to U+2069. It's also refused if it's blank, with only spaces, U+2800, U+FFFC and the characters that Unicode lists as ignorable.
- No move gives a cat a name that another cat has, whether you type it or the game picks it. That's any cat on the chart, even one that has left, and the stray at the door. A stray that's never taken in frees its name when it goes.
- While a name is refused, "Rename" can't be used, and the profile says why or which cat has it. A cat may change the capitals of its own name, unless another cat has that name too.
- Two names are the same if they differ only in capitals, or in spaces at either end. An é is the same letter however it's encoded, and ß is the same as ss. Capitals follow Unicode's general rules, which don't pair the Turkish İ with i, or I with ı.
- Names that merely look alike are different. So "Soot" with a Cyrillic о, or with an invisible character in it, can stand beside the plain one.
- A saved game with two cats of one name plays on, and each one's profile says that its name is taken until either is given a free one. If one is the stray at the door, it can still be taken in.
- A saved game with a name that would now be refused opens too. The name stays blank, or goes on reversing the words after it, until you rename the cat.

**It's proved** which typed names are fit to use, and that no move gives a cat a taken name, even in a game that already has two of one name. A cat is renamed exactly when the name is free, and a refusal changes nothing and names a cat that has it.

**It's only tested** which names are the same, which free name the game picks, that the first four differ, and that "Rename" refuses an unfit name.

### Controls

- The chart zooms out to the whole family, and in until every cat's odds are at least 14 px. A drag only pans, and zooming in never shrinks anything.
- Where the page is one column, the part of the chart that pans takes at most two thirds of the window's height, so there's always some page to scroll by.
- On the chart, Tab goes to the cats that haven't left, and to the newest. From a cat, the arrow keys go to any other, and the chart follows. From its frame, they pan.
- A tap or a click can't end a season if it comes down within 0.4 s and 30 px of where the last one lifted. That goes by when you tapped, however slow the device. Other buttons, such as "Meet a kitten", still count quick taps, and keys aren't taps.

**It's proved,** as far as Stet's model of a page goes, that no button ends a season without first finding that its click wasn't a second tap.

**It's only tested** which taps those are, and that the others count. A script also tries them on the built page, with an emulated touch screen that's slowed four times.

### Saving

- Each move and each goal is saved at once, where it outlasts a crash of the browser. Tabs share one game, and a profile stays open for as long as its cat is in it.
- A game that an earlier version saved is brought over once, and the old copy is left as it was. New games, and saves from before there were goals and the shelter, have no goal and have spent no hearts.
- "New game" replaces your game only after you say yes.
- A save is checked each time that it's read. It's refused if its coats don't match its genes, if a kitten's genes couldn't have come from its parents, if the stray at the door lacks the gene that was asked for, or if it has spent more hearts than it could.
- A save that can't be read gives way to a new game, and the page says so. Your first move or goal then saves that game in its place.

**It's proved** that a new game has no goal and has spent nothing. As far as Stet's model of a page goes, "New game" always waits for a yes, and nothing else can save but a move, a choice of goal and the page's first save.

**It's only tested** that a move or a goal saves the game that you were playing, and that the first save leaves an existing game alone.

## Limits

- Stet's pages are experimental, and this one has only been tried in Chromium.
- The game lives only in this browser, and ends if the site's data is cleared. It can't be downloaded, and one that can't be read can't be recovered.
- After "Larger chart", the plan leaves the cats at home and the door hidden. To get them back, close the plan and press "Smaller chart".
- Closing the plan drops the keyboard's focus if the wish that opened it has gone.
- The heading of the "New game" question overlaps the line below it.
- The page can't see a tap in the browser's own list of goals, so that one doesn't count as the first half of a double tap.
- Stet's zoom stops at 1,000 times the whole chart. On a phone, that's short of 14 px once a single generation has about 3,000 cats, which takes some 800 seasons of breeding only strays.
- Moves slow down as the chart grows. With a goal and twelve cats in season 50, meeting a kitten takes about 0.2 s, opening or paying the shelter up to 0.3 s, and most other moves about 0.1 s. By season 200 it's about three times that.
- With enough hearts, any number of strays can be taken in and promised away in one season. With 25 of them, the plan has some 250 rows, and a move takes 0.3 to 0.8 s.

## The code

The code is in `site/src`, where each file's tests and styles are beside it, and `test/` has the script for taps. Spec functions and the tests' slow models look like copies of the code that they check. Keep them apart from it, or one slip would change both.

| Files | What they hold |
|-|-|
| `genes`, `bloodline` | Inheritance, and the cats' real genes, which are private to `bloodline` |
| `family`, `evidence` | What the player has seen |
| `certainty`, `factor`, `inference`, `odds` | The marks and odds that follow from that |
| `forecast`, `litters`, `plan` | The chances for a kitten and for a litter, and the plan for a look |
| `household` | A whole game as it's saved, and what every move keeps true |
| `household/seasons`, `door`, `homes`, `naming` | The moves for litters, strays, promises and names |
| `household/specs` | The spec functions for those moves' claims |
| `wishes`, `looks`, `names`, `words` | The neighbors' wishes, the looks, fit names and the game's sentences |
| `taps`, `pointer` | Double taps, and the one way for a button to end a season |
| `app`, `game`, `focus` | The page, the saved game and what the player is looking at |
| `chart/` | The chart's panel, layout, drawing, zooming and keyboard |
| `portrait/`, `views/` | The cats' pictures, and the other panels and dialogs |
| `playing.tests`, `sample_*.tests` | The steps, games and families that tests share |

The page uses Stet's look, icons, dialogs, tabs, extra/zoomable and, for the plan, extra/data_table. It leaves five kinds of part out.
- It doesn't use extra/tree_view, since a cat has two parents and a family isn't a tree of nested rows.
- The plan isn't a dialog, since opening or closing one restyles the whole chart, which takes about 200 ms in season 50.
- It doesn't use extra/panes, since the row of cats has only one useful height, and one button gives its room to the chart.
- It doesn't use widgets/list_keys, since that moves along one list, and the chart's arrows go between rows too.
- It has no toasts or tooltips, since discoveries and reasons stay on the page, where they can be read on a phone too.
