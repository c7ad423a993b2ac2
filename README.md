# What the Cat Carries

Raise generations of cats while a family chart works out the odds of the coats that each one might be hiding.

Each season, choose a mother and a father, read the forecast, and meet their kittens one at a time. Every birth moves the odds over the parents and their relatives. Click any cat in the family for its portrait, the reasons for its odds, and a chance to rename it. There are only six cushions, so most kittens need other homes. Match the neighbors' wishes to earn hearts, take in strays for new blood, spend hearts on a stray with a gene that you lack, and try to fill the album's 18 looks in as few seasons as you can. The game is saved in your browser.

    stet run --watch                  # serves the page, and prints its address
    stet prove --thorough
    stet test --thorough --scripts    # needs Node 22.15 or later, and Chromium

The page is written in Stet, whose pages are experimental. It has only been tried in Chromium.

## Planning for a look

Click a wish or a page of the album to make its look your goal, and to see who could have it. "Plan for a look" shows that plan at any time, and there you can choose any of the 18 looks or clear the goal. The goal is saved with the game, and lasts until you change it, even once such a kitten is born. New games and older saves have none.

The plan opens in the chart's place, or above it on a narrow screen, and the rest of the game can be played beside it. "Close", or Escape from inside it, puts it away and keeps the goal. So does a discovery's "See the chart".

- **The pairs** come from the stray at the door and every cat that has neither left nor retired, including promised cats and the kittens that you've met. A cat whose fourth litter is still unmet counts as retired. Each female and male get a row, unless they're close kin or can't have the look.
- **Each kitten** is the forecast's chance, with the stray counted as if it had been taken in.
- **The litter** is the chance of at least one such kitten in their next litter, where three, four and five kittens are equally likely. Littermates share their parents, so if their mother doesn't carry gray, none of them is gray. It reads "certain" only when every kitten must have the look, and otherwise runs from "<1%" to ">99%".
- **The notes** say whom to take in, then whom to keep, and then who must grow up, with the mother before the father. "Too late for Noor" comes last. It means that Noor wishes for this look, has no cat promised, and stops waiting before the pair's earliest litter. That's next season, or the one after if either is a kitten. A litter in a wish's last season is in time.
- **"Pair"** can be used exactly when the household's rules allow that pairing now. It closes the plan, and shows the new litter.
- **The order** is by the litter's chance as it's shown, best first. In a tie, the mother who joined the family first leads, and then the father who did. The stray counts as last.
- **The cards** of the cats at home, the new kittens and the stray each give the litter's chance and the mate from that cat's first row, as in "91% with Bramble", or else "No pair".

## Asking the shelter

"Ask the shelter" is by the door. Choose one of the five hidden genes and pay 5 hearts, and a stray with two copies of it comes to the door at once. Its coat always shows the gene. "Cancel" or Escape backs out for nothing.

- **The rest falls as it does for any stray,** except that one for chocolate or plain is never all orange, since orange fur would mask the gene. Half are still female, and within each sex the other colors keep their proportions.
- **It takes the place of any stray who was waiting,** and you're told who would go before you pay. From then on it's an ordinary stray, which needs a cushion, and goes when the season ends unless it's taken in.
- **You can ask at any point in a season,** as often as you can pay. Asking doesn't end the season, or change any cat in the family, any wish or the goal.
- **Hearts for a promised cat can't be spent until it has left,** since you might still keep it. When you can't pay, a note beside the button says why. It blames the promised cats only if their hearts would make up the price.
- **The top of the page** gives the hearts that you've earned, with those for promised cats, less those that you've spent. Spending is saved with the game, and every tab follows it. New games and older saves have spent none.
- **Both copies count, since its coat shows them.** They count in the plan at once, and in the chart and the forecast once the stray is in. So each of its kittens is known to have one.
- **The door says which gene it was asked for,** but no mark, forecast, plan or reason uses the request. So if an older save has an all-orange stray who was asked for chocolate or plain, it keeps both copies, and gets the odds of any stray with its coat.

## Limits

- The game lives only in this browser, and ends if the site's data is cleared. It can't be downloaded, and one that can't be read can't be recovered.
- A tap or a click can't end a season if it comes down within 0.4 s and 30 px of where the last one lifted. So wait that long between seasons. It goes by when you tapped, however slow the device. Other buttons, such as "Meet a kitten", still count quick taps, and keys aren't taps. The page can't see a tap in the browser's own list of goals, so that one doesn't count as a first half.
- A typed name is refused if it has any of the direction controls U+202A to U+202E or U+2066 to U+2069. So is a blank one, which has only spaces, U+2800, U+FFFC and the characters that Unicode lists as ignorable. The profile says why. A saved game that has such a name still opens, and the name stays blank, or goes on reversing the words after it, until you rename the cat.
- Names that merely look alike are different. So "Soot" with a Cyrillic о, or with an invisible character in it, can stand beside the plain one.
- Stet's zoom stops at 1,000 times the whole chart. On a phone, that's short of 14 px once a single generation has about 3,000 cats, which takes some 800 seasons of breeding only strays.
- Moves slow down as the chart grows. Timed by hand in Chromium, with a goal and twelve cats in season 50, meeting a kitten takes about 0.2 s and most other moves about 0.1 s. By season 200 it's about three times that.
- Opening the shelter, or paying it, takes up to about 0.3 s in season 50, since it's a dialog. With enough hearts, any number of strays can be taken in and promised away in one season. With 25 of them, the plan has some 250 rows, and a move takes 0.3 to 0.8 s.
- Capitals follow Unicode's general rules, which don't pair the Turkish İ with i, or I with ı.
- After "Larger chart", the plan leaves the cats at home and the door hidden. To get them back, close the plan and press "Smaller chart".
- Closing the plan drops the keyboard's focus if the wish that opened it has gone.
- The heading of the "New game" question overlaps the line below it.

## The genes

Gray, long hair, chocolate, points and a plain (unstriped) coat are recessive, so one copy hides. Orange fur masks chocolate and plain even when there are two. Orange or black is on the X chromosome, and white shows by degrees, so neither hides. Each gene is inherited independently. Real cats are more complicated.

The first four cats always have the same coats, but their hidden genes are drawn afresh for each game. They and the strays come from a neighborhood with fixed gene frequencies, which is where the odds start.

## The rules, and how they're kept

The proofs are about the game's moves and what's worked out from them, and say nothing about a call that panics or never ends. Whatever the rule, these parts are only tested:
- **The page:** all that it draws and says, the values that it's handed, and which move each button makes.
- **Saving:** that a game comes back as it was, that older saves open with no goal and no hearts spent, and that tabs follow each other. So it's only tested that two tabs can't spend the same hearts, or give out the same name.
- **Every percentage,** on the chart, in the forecast and in the plan. They're compared with hand-worked cases, with trying every explanation of small families, and with what really happens in many games.

**The odds use only the coats and parentage that you've seen.** The real genes are private to `bloodline.stet`, and the odds and the forecast are worked out from a record that has no place for them.
- Proved: two families with the same coats and parents get the very same marks, odds and forecasts, whatever their cats really carry. The record has no place for a request to the shelter either.
- Only tested: that the page gives nothing else away. Two saved games that differ only in their hidden genes show the same words and numbers. The saved game itself holds the real genes, for anyone who looks in the browser's storage.

**A hidden gene is marked certain only when the evidence requires it.** Certainty comes from deduction, and never from rounding. The longest odds read "<1%" or ">99%".
- Proved: a cat that's marked certain has the gene in every explanation of the evidence, and really does have it.
- Proved: no certainty is missed. Any cat that's given odds could have no copy, for all that you know.
- Proved: a mark reads "shows" exactly when the coat shows the gene.
- Proved: the reason for a certain mark is true, and points to the right parent or kitten.

**The forecast's "none" and "all" are certainties too,** and also come from deduction.
- Proved: every kitten that a pair can have is in their forecast.
- Proved: each coat in a forecast keeps the rules for orange and white, and for each hidden gene, some explanation of the evidence allows it.
- Proved: a gene or a look reads "none" just when no coat in the forecast shows it, and "all" just when every coat does. A look is listed just when some coat has it.

**The plan lists exactly the pairs that could have the look.**
- Proved: a pair has a row just when they're a female and a male who are at home or at the door, haven't begun four litters, aren't close kin, and have the look in their forecast.
- Proved: a row has just the notes that apply. Once the litter is met and at most six cats are staying, its pair can be paired exactly when no note asks for a step first.
- Proved: a litter is "certain" just when every coat in the pair's forecast has the look, so it never comes from rounding.
- Proved: two games that differ only in their hidden genes, or in what the shelter was asked for, get the very same plan. While any kittens are unmet, it doesn't matter how many.
- Proved: rows that tie go by mother and then by father, and a cat's card goes by that cat's first row.
- Only tested: which rows tie, that the best chance comes first, that doing what a row says leads to the pairing, and that no pair is listed twice. Every pair in hundreds of games is played out.

**Choosing a goal changes nothing else.**
- Proved: it changes only the goal, and draws no luck, so it can't change a kitten or a stray to come. No other move changes the goal, and a new game has none.

**The shelter's stray always has two copies of the gene that you paid for, and its coat shows it.**
- Proved: it has them and shows them at the door, and for as long as it's on the chart.
- Proved: once it's in, its mark for that gene reads "shows", and each of its kittens' reads "shows" or "certain". The forecast and the plan count both copies when they say what's certain or impossible.
- Only tested: that all else about it falls as it should, in 5,000 tries each for gray, chocolate and plain, and that it goes with the season unless it's taken in.

**You pay exactly 5 hearts for each one that comes, and never have fewer than none.**
- Proved: asking brings a new stray exactly when the hearts for cats that have left, less those spent, come to 5 or more. It then costs 5 and changes nothing else, and otherwise changes nothing at all.
- Proved: no other move spends hearts or brings a stray from the shelter, and a new game has spent none.
- Proved: your hearts are those of the wishes that you've granted, less those spent. They're never below zero, even if every promise is taken back.
- Proved: when you can't pay, the promised cats are the reason just when their hearts would make up the price.

**Sons get their orange or black from their mother, and daughters get one from each parent.**
- Proved for every kitten in every family, both in its genes and in its coat, and for every coat in a forecast. A kitten's other genes are proved to be ones that its parents could have passed on.
- Only tested: that each possibility comes up as often as it should.

**Patches grow differently on every tortoiseshell.** Each cat's grow from a random 48-bit seed, so a repeat is very unlikely but not impossible. That they differ, and stay the same for each cat, is only tested.

**No move gives a cat a name that another cat has.**
- Proved for every move, whether the name is typed or picked, and even in a saved game that already has two cats of one name.
- Proved: a cat is renamed exactly when no other cat on the chart or at the door has the name. A refusal changes nothing, and names a cat that really has it.
- Only tested: which names count as the same, that the first four cats' names differ, and that a saved game with two of one name opens.

**The household's own rules.**
- Proved: a pairing is allowed exactly when the litter has been met, at most six cats are staying, and the pair are a female and a male who are staying, weren't born this season, haven't had four litters and aren't close kin. It brings three to five kittens, and each is recorded with those parents.
- Proved: a stray can be taken in exactly when the litter has been met and a cushion is free.
- Proved: when a season ends, just the promised cats leave, and they stay on the chart. Until then a promise can be taken back.
- Proved: which coats have each look, that every coat has at least one, and that the album holds the first kitten born with each.
- Proved: a wish is granted exactly when it's still open, and the cat is staying, was born here and has the look.
- Proved: no move changes a cat's genes, coat or parents, or the seed of its patches.
- Only tested: how wishes come and go, and which free name the game picks.

**A name has to have something in it to see, and nothing that forces a direction on the words after it.**
- Proved: a typed name is fit to use exactly when it has 1 to 12 characters once it's trimmed, isn't blank, and has none of the direction controls that are listed under Limits.
- Only tested: that "Rename" goes by that, the reasons that the profile gives, and that a saved game with an unfit name opens.

**The second half of a double tap never ends a season.**
- Proved, as far as Stet's experimental model of a page goes: no button ends a season without first finding that its click wasn't a second tap.
- Only tested: telling which taps those are, and that the others count. A script also taps the built page in season 52, on a touch screen that's emulated and slowed four times.

**Your game is replaced only after you say yes,** unless its save can't be read. Then your first move or goal saves a new game in its place.
- Proved, as far as Stet's experimental model of a page goes: "New game" starts over only after a yes. Nothing else can save but a move, a choice of goal and the page's first save.
- Only tested: that a move or a goal saves the game that you were playing, and that the first save leaves an existing game alone.

**The page's tests** draw all 336 coats, and read back each portrait's colors, stripes, patches, points, white and length. They read the SVG and not its pixels, so they'd miss most mistakes in a style sheet or a shape. They also read back every mark in a long game, the forecast, the plan and the cards. They drag and zoom new, deep and wide families in windows of several shapes. Each coat's description and each album hint are tried on all the coats.

**Checked at run time:** a saved game is refused if its coats don't match its genes, if a kitten's genes couldn't have come from its parents, if the stray at the door lacks the gene that it was asked for, or if it has spent more hearts than it could.

## Smaller rules

- A litter has three to five kittens, and each kitten's genes are drawn as you meet it. It can be chosen as a parent from the next season on.
- Ancestors, siblings, half siblings, aunts and uncles are close kin, and can't be paired. Cousins can. A cat retires after four litters.
- A promised cat leaves when the season ends, and until then you can keep it after all. It stays on the chart as evidence.
- Only cats that were born in the house grant wishes or fill the album. One kitten may have several looks, so the forecast's looks needn't add up to 100%.
- The forecast lists the likeliest look first. Looks whose shown chances tie go in the album's order.
- A look goes by the color that shows, so a long-haired cream or lilac isn't a long-haired gray. A cat with points has only the looks that are named for points.
- Any all-orange cat with points, ginger or cream, is a flame point, in saved games too. A cream point is still described as one, and isn't a cream. Every coat has at least one look.
- No move gives a cat a name that another cat has, whether the player types it or the game picks it. That's any cat on the chart, even one that has left, and the stray at the door. A stray that's never taken in frees its name when it goes.
- Two names are the same if they differ only in capitals, or in spaces at either end. An é is the same letter however the keyboard encodes it, and ß is the same as ss, since both are SS in capitals.
- While a typed name is taken, "Rename" can't be used, and the profile says which cat has it. A cat may change the capitals of its own name, unless another cat has that name too.
- A saved game that already has two cats of one name plays on, and either can be given a free name. Until then, each one's profile says that its name is taken. If one is the stray at the door, it can still be taken in.
- The chart zooms out to the whole family, and in until every cat's odds are at least 14 px. A drag only pans, and zooming in never shrinks anything.
- Where the page is one column, the part of the chart that pans takes at most two thirds of the window's height, so there's always some page to scroll by.
- On the chart, Tab goes to the cats that haven't left, and to the newest. From a cat, the arrow keys go to any other, and the chart follows. From its frame, they pan.
- Each move is saved at once, where it outlasts a crash of the browser. Tabs share one game, and a profile stays open for as long as its cat is in it.
- A game that an earlier version of the page saved is brought over once. The old copy is left as it was.
- A saved game that can't be read gives way to a new one, and the page says so.

## The code

It's all in `site/src`.

| Files | What they hold |
|-|-|
| `genes`, `bloodline` | Inheritance, and the cats' real genes |
| `family`, `evidence` | What the player has seen |
| `certainty`, `factor`, `inference`, `odds`, `forecast`, `litters` | What follows from that |
| `household`, `plan`, `wishes`, `looks`, `names`, `words` | The game's rules and its wording |
| `taps` | Which taps are the second half of a double tap |
| `game`, `focus`, `pointer` | The page's state |
| `portrait/`, `chart/`, `views/` | Drawing |

The page uses Stet's look, icons, dialogs, tabs, extra/zoomable and, for the plan, extra/data_table. It leaves these parts out:
- extra/tree_view, since a cat has two parents and a family isn't a tree of nested rows.
- A dialog for the plan, since opening or closing one restyles the whole chart, which takes about 200 ms in season 50.
- extra/panes, since the row of cats has only one useful height, and one button gives its room to the chart.
- widgets/list_keys, since it moves along one list, and the chart's arrows go between rows too.
- Toasts and tooltips, since discoveries and reasons stay on the page, where they can be read on a phone too.
