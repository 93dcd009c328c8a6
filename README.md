# Three Legs in the Orchard

A puzzle of triangles, in a web page. You see an orchard from above, and stand a few three-legged ladders on its stones. Then the pickers climb, and their baskets show how much of the crop you covered. There's a season of twelve orchards, three trails of 200 each, a new one each day, and as many wild ones as you like, each with an address to send to a friend.

Choose three stones to stand a ladder: click or tap them, drag between them, or type their letters. Drag a foot to move it, and press **Send up the pickers** when you're ready. Half of the best possible harvest earns a star, four fifths earns two, and all of it earns three. **Hint** builds on the ladders that you've placed. Your ladders and best harvests are kept in the browser.

It's written in Stet, whose pages are experimental, and has been tried only in Chromium. It needs Node 22.15 or later.

    stet run --watch    # serves the page, and prints its address
    stet test           # some of the tests need Chromium
    stet test --scripts # also runs those in test/, which need Python 3 too
    stet prove
    stet release        # writes a static site to site/dist

## The rules

1. A ladder's feet are on three firm spots, drawn as stones, that aren't in a line.
2. A wider stance stands lower. With its two farthest feet up to 5 paces apart, a ladder is 4 m tall and reaches plums. Up to 7, it's 3 m and reaches pears. Up to 10, it's 2 m and reaches only apples. Any wider, and it can't stand.
3. Ladders never overlap or share a foot.
4. A fruit is picked just when it's inside or on the triangle of a ladder that's tall enough, and it counts once.
5. Feet and fruit are on a grid, and all of this is worked out in whole numbers.

A stance's width is its longest side, and not its area. Triangles that only touch count as overlapping, since an edge belongs to its triangle, as it does for fruit.

The fruit that's in reach is totaled as you plan, but earns nothing until the harvest. A harvest counts once it has finished or been skipped, so Escape, starting to change a ladder or leaving the orchard calls it off. Hint is off until then. The best harvest's count and stars are kept, but not its ladders. If one orchard is open in two tabs, each follows the other's moves, and can undo them.

## Grades and trails

A *grab* starts with no ladders and stands them one at a time, each at an allowed stance that picks the most, until the ladders or the stances run out. Where stances tie, every choice counts, and the best of all the grabs decides. An orchard is **Gentle** if that grab would earn three stars, **Tricky** if two, and **Knotty** otherwise. Daily and wild orchards show their grade beside their caption, and the season shows none.

Each grade has a trail of 200 orchards, from `?orchard=gentle-1` to `?orchard=knotty-200`, and none is locked. Gentle ones have three ladders, Tricky four and Knotty five. Each keeps these promises:

- It has its trail's grade.
- Every ladder is needed: with one fewer, the best possible harvest is smaller.
- Each fruit can be picked from some stance.
- The crop has at least 24 fruit, with all three kinds, and the best possible harvest is at least three quarters of it.
- No other trail orchard has the same crop.

The Orchards dialog shows each trail's stars, which aren't counted in the season's 36, and can list all of its orchards. **Continue** opens the lowest-numbered one with no star, or else the lowest with fewer than three, or else number 1. **Next orchard** goes through the season, then the Gentle, Tricky and Knotty trails, and then to wild orchards.

In a trail's list, Left and Right go by ones, Up and Down by tens, and Home and End to its ends.

Every link, old or new, always gives the same orchard. A trail orchard grows as a wild one does, from a seed in trail_seeds.stet, so neither those seeds nor wild.stet's orchards may change. A trail isn't ordered by difficulty within its grade, and its order is settled.

## Sending a ladder

The link button in a standing ladder's row copies the orchard's full address, with `&ladder=` and the stones' letters in alphabetical order. The advice says "Link copied.", or shows the link if the browser won't copy it, until the next move or the end of a harvest. The page scrolls to the advice if it's out of sight. The ladders, any feet in hand and any harvest carry on.

Opening the link stands that ladder with those that the player had left there, for the first picker who's waiting. It's one move, which is saved and can be undone, and it earns nothing until the harvest. The letters may come in any order and either case. In these cases the ladders stay as they were, and the advice gives the first that applies:

1. The letters aren't three different stones of that orchard.
2. A ladder already stands on just those stones.
3. No picker is waiting.
4. The ladder would break one of the rules above.

In the last two, the advice has the letters and the reason until the next move, as in "A friend sent EGI, but it would tangle with Hazel's ladder."

Whatever another tab saves while a link opens is kept. A move that was made before its tab heard of the link counts as coming first, and links that are opened together stand in the order that they arrived. The link's ladder then joins the rest by these same rules, and the advice in its tab says what came of it.

The address then drops `&ladder=`, so neither a reload nor Back sends it again. If the address names no orchard, its ladder is ignored. Two things always hold:

- A ladder that arrives by a link stands on the very stones that it was sent from.
- Opening a link never moves or takes down one of the player's ladders, or takes away a best or a star, in any orchard.

## Saving

Each move, each link that's opened and each new best is a save of its own in IndexedDB, and none is ever written over. A move replaces only the moves and links of its own orchard that its tab has heard of. The board appears once the saves have been read. These always hold:

- A move or a finished harvest that's two seconds old outlasts a killed browser.
- The ladders, bests and stars that earlier versions saved still count. They're read from `orchards` in localStorage, which is never changed. If a tab of such a version makes a later move, that counts too, but it can't see what this version saves.

A damaged save or record costs only itself. Saved text that can't be read at all is set aside with no message, which means that it's left where it is and passed over.

## Reading the board

A ladder's feet have its picker's color. Fruit in reach keeps its white ring until it's picked, and a basket swings out on a rope to hang clear of the fruit that will be left.

On a sideways phone of 568 by 320 or more, the whole board and the line of advice show together, and from 667 by 375 that holds for browser fonts up to 24 px. The advice goes beside the board, and the panel scrolls under it, along with the title if there's little room. In a small window, a swipe that begins on the grass scrolls, so swipes reach the whole page. One that begins on a stone drags, as it does everywhere.

In a high-contrast theme, light or dark, every control and the meter's fill can be seen. A stone that would fade is drawn hollow there.

## What's proved

A *stance* is three stones for a ladder's feet, and a *plan* is all of the ladders that stand in an orchard.

The proofs cover the rules as one tab works them out. They don't cover what the page draws and says, how it takes clicks and keys, or the browser's storage, which [can lose a save](#what-can-be-lost). Nor do they rule out a crash or a long wait.

**Ladders**

- Every plan has one ladder at most for each picker, and keeps rules 1 and 3. A stance is accepted just when it's on firm spots, not in a line, not too wide and apart from the others. A refused one changes nothing, and moving one ladder never moves another (plan.stet).
- When a third foot is refused for tangling or sharing a stone, the ladder that's blamed is really in the way (plan.stet). The reason that's given for any other refusal is only tested.
- With a ladder to spare, its first or second foot is refused only if no stance could be made of it (hand.stet).
- A new ladder never replaces a standing one: the first stone that's chosen starts a spare ladder, lifts the foot that's there, or is refused (hand.stet). That a standing foot can always be lifted is only tested.
- A ladder's height and the kinds of fruit that it reaches follow rule 2, so a wider one is never taller (ladder.stet).
- "Inside or on" means just what it should: the point is a weighted average of the corners. Triangles are called apart just when they share no ground, even at fractions of a pace (geometry_proofs.stet, tangle_proofs.stet).

**The harvest**

- No orchard has two fruit on one point, whatever its map or seed (orchard.stet).
- The harvest is exactly the fruit of the crop that's over a tall enough ladder, each taken once. A basket has exactly what its own ladder reaches, and the baskets together are the harvest (harvest.stet).
- The best possible harvest is just that: some plan picks it, and no plan picks more (solver.stet, solver_proofs.stet). Stars follow the shares above (harvest.stet), so a finished harvest has three just when no plan picks more (round.stet).
- A hint says that the ladders can't be bettered just when they pick the best possible harvest. It asks for a ladder to be moved only if one has to be, and names one of the fewest that have to move. A stance that it suggests is allowed, and part of a perfect plan (hints.stet). It's only tested that the hints are given the right best to aim for, and reach it in a few steps.

**Grades and trails**

- The best grab is just that: some grab picks it, and no way of breaking the ties picks more (grab.stet, grab_proofs.stet).
- A daily or wild orchard's grade is the one that its best grab and best possible harvest give (grade.stet, round.stet). A trail orchard's grade and other promises aren't proved, but all 600 are tested.
- Given the stars of each orchard on a trail, Continue chooses by the rule above (records.stet). Looking those stars up and totaling them are only tested.

**A ladder in a link** (nudge.stet)

- A link's letters are written as capitals in alphabetical order, and can always be read in the same orchard. A ladder that they stand is on the very stones that it was sent from.
- Whatever the letters are, they move none of the ladders that they join, and take none down. That holds for any number of saved links, whenever they were opened (saves.stet).
- They add a ladder, for the first picker who's waiting, just when none of the four cases under "Sending a ladder" applies. Otherwise the first case that applies is the one given. Which rule is blamed in the fourth is only tested.
- Putting the letters in an address, taking them out of one, saving them, and standing saved links oldest first are only tested.

**Counting and saving**

- The ladders and the best possible harvest are always those of the open orchard. The count of picked fruit is never more than the standing ladders reach, and is exactly that once the pickers finish. Changing the ladders calls the harvest off (round.stet).
- A harvest gives a save just when it has finished, with its count and stars (saves.stet). An orchard's best and stars are the highest of its saved harvests and of what an earlier version kept, whatever else has been saved (records.stet).
- The player's own ladders are those of the orchard's latest saved move, or with no move, those that an earlier version kept. A new save is numbered after all that its tab has read. The saves that a move replaces are just its own orchard's moves and links, and never a harvest (saves.stet). Ties, and which ladders count if an earlier version's have changed since that move, are only tested.
- None of the page's code but the sound switch writes to localStorage, where earlier versions' saves are (app.stet). That the page stores each move, link and new best, and removes only what a move replaces, is only tested (progress.stet).
- A plan's ladders, written as letters for saving, read back as the same plan (notation.stet). Each orchard has a name of its own in addresses and saves, so no two share a record (puzzle.stet).

## What's checked as it runs

- A plan that Undo or Redo brings back, or that's read from the saves, belongs to the open orchard.

## What's only tested

- All 600 trail orchards are checked for every promise, at each run of the tests (trail.tests). Their grabs and the fruit that can be reached come from a model of the rules (model.tests), and their best harvests from the proved solver.
- A link goes on giving the same orchard. Every stone, letter, fruit and molehill is pinned for the season, the trails, each day of 2027 and 2028, and 1,001 seeds. The stones and fruit of seven of those are read back from the page too (links.tests).
- The solver finishes. Its answers are also compared with a separate program's for the season, with the model for 31 daily and 31 wild orchards, and with trying every plan in small ones. Best grabs and grades are compared with the model's for random seeds.
- Following the hints reaches a perfect harvest in the season, and in 60 trail, 20 daily and 20 wild orchards. In five, that's done on the page, by choosing just the stones that the advice asks for.
- Next orchard's order, from the first of the season to the last of the trails.
- No basket hangs under fruit that's left, for random plans in the season and on the trails.
- A wild orchard has plenty to pick, and no stone or molehill shares a point with anything.
- The page opens the orchard that its address names, shows the Round's figures, and saves at the right moments. Random games, in one tab and in two, with links copied and opened along the way, are compared with the model after every step (game.tests).
- A friend's ladder is saved, can be undone and is dropped from the address. Copying a link leaves the ladders and the harvest alone, and shows the link when a stand-in for the clipboard refuses (nudge_page.tests). The link of a site that's served from a folder was checked by hand.
- The saves and an earlier version's records are read back, even beside a damaged one.
- In a real browser, saves that cross in two tabs both last, and each kind of save outlasts a kill (test/crossed_saves.py, link_timing.py and killed_browser.py).
- The layout on a sideways phone, at 21 sizes and up to three fonts, and swipes in five smaller windows (test/sideways_phone.py).
- With forced colors, the meter's fill and each control that's enabled show in a picture of the page (test/forced_colors.py).
- The rest of the page: what it draws and says, the mouse, touch and keys, and which of them call off a harvest. No test listens to the sound.

Speed is measured by hand. In headless Chromium on four cores, each of the 600 trail orchards opened in under 0.2 s from another orchard. With a move and three bests saved in each, a Knotty one loaded afresh in about 0.2 s, or in under 0.6 s with thirty bests in each, and the Orchards dialog or a trail's list opened in under 0.3 s.

## What can be lost

These times were measured in headless Chromium on four cores.

- If the player moves in two tabs of one orchard, and neither has heard of the other's move, the later move's ladders are kept. A tab heard of a move after 16 ms as a rule, and 53 ms at most, in 100 tries. Links, harvests and moves in different orchards have no such gap.
- A save is under way for about 50 ms, and a browser that's killed then can lose it. The browser asks before a tab with a save under way is closed or reloaded.
- If storage is full or blocked, the game plays on, says that it can't save, and asks before it's closed. Clearing the browser's storage loses everything.
- A killed browser can still undo the last minute of the sound switch, or of an earlier version's saves.

## Where things are

The page is in site/src, and test/ has the scripts that drive its build in Chromium. scripts/find_trail_seeds.stet is the search that chose the trails' seeds.

| For | Files |
|-|-|
| The rules, with no page in them | geometry, ladder, orchard, plan, harvest, hand, solver, grab, grade, hints, notation, nudge, round, saves, records |
| The longer proofs | those that end in _proofs |
| The orchards | season, wild, trail, trail_seeds, puzzle |
| The page's state | game, pointer, keys, progress, sound, copier |
| The picture | board, scenery, drawing, crew, baskets, and those that end in _picture |
| The rest of the page | app, advice, wording, panel, scorecard, gallery, trail_list, help |

It uses Stet's look, icons, dialog, shortcuts and extra/undo. It leaves out these parts:

- toasts and tooltips, since the line of advice explains a move without covering the orchard;
- extra/zoomable, since the orchard fits a phone and a drag is needed for the ladders;
- extra/data_table, since the pickers are a list of five at most, and a trail is a grid of numbered links, with nothing to sort or filter;
- tabs, since all three trails show at once;
- list_keys, since it moves along one axis, and a trail's list has two.
