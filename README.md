# What the Cat Carries

Raise generations of cats while a family chart works out the odds of the coats that each one might be hiding.

Each season, choose a mother and a father, read the forecast, and meet their kittens one at a time. Every birth moves the odds over the parents and their relatives. Click any cat for its portrait, the reasons for its odds, and a chance to rename it. There are only six cushions, so most kittens need other homes. Match the neighbors' wishes to earn hearts, take in strays for new blood, and try to fill the album's 18 looks in as few seasons as you can. The game is saved in your browser.

    stet run --watch                  # serves the page, and prints its address
    stet prove --thorough
    stet test --thorough --scripts    # needs Node 22.15 or later, and Chromium

The page is written in Stet, whose pages are experimental. It has only been tried in Chromium.

## The genes

Gray, long hair, chocolate, points and a plain (unstriped) coat are recessive, so one copy hides. Orange fur masks chocolate and plain even when there are two. Orange or black is on the X chromosome, and white shows by degrees, so neither hides. Each gene is inherited independently. Real cats are more complicated.

The first four cats always have the same coats, but their hidden genes are drawn afresh for each game. They and the strays come from a neighborhood with fixed gene frequencies, which is where the odds start.

## The rules, and how they're kept

**The odds use only the coats and parentage that you've seen.** The real genes are private to `bloodline.stet`, and the odds and the forecast are worked out from a record that has no place for them.
- Proved: two families with the same coats and parents give the odds the same evidence, whatever their cats really carry.
- Only tested: that the percentages are right. They're compared with hand-worked cases, with trying every explanation of small inbred families, and with the real genes in a thousand games. The forecast is compared with hand-worked cases.

**A hidden gene is marked certain only when the evidence requires it.** Certainty comes from deduction, and never from rounding. The longest odds read "<1%" or ">99%".
- Proved: a cat that's marked certain has the gene in every explanation of the evidence, and really does have it.
- Proved: the deduction misses nothing. Any cat that it leaves open could have no copy.

**Sons get their orange or black from their mother, and daughters get one from each parent.**
- Proved for every kitten in every family, both in its genes and in its coat. Its other genes are proved to be ones that its parents could have passed on.
- Only tested: that each possibility comes up as often as it should.

**Patches grow differently on every tortoiseshell.** Each cat's grow from a random 48-bit seed. That they differ, and stay the same for each cat, is only tested.

**The household's own rules.** It's proved that a pairing is refused while there are too many cats, while kittens are unmet, or if either parent has been promised away. The rules for close kin, growing up, retiring, wishes, hearts and the album are only tested. So is all that the page draws, including that each mark appears over the right cat.

The proofs say nothing about a call that panics or never ends.

## Smaller rules

- A litter has three to five kittens, and each kitten's genes are drawn as you meet it. It can be chosen as a parent from the next season on.
- Ancestors, siblings, half siblings, aunts and uncles are close kin, and can't be paired. Cousins can. A cat retires after four litters.
- A promised cat leaves when the season ends, and until then you can keep it after all. It stays on the chart as evidence.
- Only cats that were born in the house grant wishes or fill the album. One kitten may have several looks, so the forecast's looks needn't add up to 100%.
- A saved game that can't be read gives way to a new one, and the page says so.

## The code

It's all in `site/src`.

| Files | What they hold |
|-|-|
| `genes`, `bloodline` | Inheritance, and the cats' real genes |
| `family`, `evidence` | What the player has seen |
| `certainty`, `factor`, `inference`, `odds`, `forecast` | What follows from that |
| `household`, `wishes`, `looks`, `names`, `words` | The game's rules and its wording |
| `game`, `focus` | The page's state |
| `portrait/`, `chart/`, `views/` | Drawing |

The page uses Stet's look, icons, dialogs, tabs and extra/zoomable. It leaves these parts out:
- extra/tree_view, since a cat has two parents and a family isn't a tree of nested rows.
- extra/data_table, since the cats are cards to compare at a glance, and there's no table.
- extra/panes, since the row of cats has only one useful height, and one button gives its room to the chart.
- Toasts and tooltips, since discoveries and reasons stay on the page, where they can be read on a phone too.
