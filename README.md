# Three Legs in the Orchard

This is a puzzle of triangles that you play in a web page. You see an orchard from above, and stand a few three-legged ladders under as much fruit as you can. Then the pickers climb, and their baskets show how well you did.

## Running it

The game is written in Stet, and needs Node 22.15 or later. Stet's pages are experimental, and this one has been tried only in Chromium.

    stet run --watch    # serves the game, and prints its address
    stet test           # runs the tests, some of which need Chromium
    stet test --scripts # also runs those in test/, which need Python 3 too
    stet prove          # proves the claims
    stet release        # writes a static site to site/dist

## Winning your first orchard

1. Run `stet run --watch`, and open http://127.0.0.1:8080/?orchard=1. The lettered stones are the firm *spots*, where a ladder can have its feet.
2. Click A, D and E. Hazel's ladder stands on them, and the page says "16 of 16 in reach".
3. Press **Send up the pickers**. A few seconds later it says "A perfect harvest, and three stars!"
4. Press **Next orchard** to go on.

You can also tap the spots, drag between them or type their letters, and you can drag a foot to move it. If you're stuck, **Hint** builds on the ladders that you've placed. **How to play** lists the keys.

## The rules

1. A ladder stands on three spots that aren't in a line. Those three are its *stance*.
2. A wider stance stands lower, and its width is its longest side. Up to 5 paces wide, a ladder is 4 m tall and reaches plums. Up to 7, it's 3 m and reaches pears. Up to 10, it's 2 m and reaches only apples. Any wider, and it can't stand.
3. Ladders never overlap, touch or share a foot.
4. A fruit is picked just when it's inside or on the triangle of a ladder that's tall enough, and it counts once.
5. Half of the best possible harvest earns a star, four fifths earns two, and all of it earns three.

Feet and fruit are on a grid, so all of this is worked out in whole numbers.

The fruit in reach is totaled as you plan, but earns nothing until a harvest has finished or been skipped. While the pickers work, Hint is off, and you call them off if you press Escape, start to change a ladder or leave the orchard.

### The orchards

There's a season of twelve orchards, three trails of 200, a new orchard each day, and as many wild ones as you like. Each has an address that always gives the same orchard.

An orchard's grade says how far you'd get without planning. A *grab* starts with no ladders and stands each in turn at an allowed stance that picks the most, until the ladders or the stances run out. Every way of breaking a tie counts. The orchard is **Gentle** if the best grab would earn three stars, **Tricky** if two, and **Knotty** otherwise. Daily and wild orchards show their grade beside their caption, and the season shows none.

Each grade has a trail, from `?orchard=gentle-1` to `?orchard=knotty-200`. None is locked, and a trail isn't in order of difficulty. Every trail orchard keeps these promises:

- It has its trail's grade, and three ladders if it's Gentle, four if Tricky or five if Knotty.
- With one ladder fewer, its best possible harvest would be smaller.
- It has at least 24 fruit, with all three kinds, and each can be picked from some stance.
- Its best possible harvest is at least three quarters of its crop.
- No other trail orchard has the same crop.

**Next orchard** goes through the season, the Gentle, Tricky and Knotty trails, and then wild orchards. The **Orchards** dialog totals each trail's stars apart from the season's 36. There, **Continue** opens a trail's lowest-numbered orchard with no star, or else the lowest with fewer than three, or else number 1. In a trail's full list, Left and Right go by ones, Up and Down by tens, and Home and End to its ends.

### Sending a ladder

The link button in a standing ladder's row copies the orchard's full address, with `&ladder=` and the spots' letters in alphabetical order. The line of advice says "Link copied.", or shows the link if the browser won't copy it, until the next move or the end of a harvest. The page scrolls to the advice if it's out of sight, and the ladders, any feet in hand and any harvest carry on.

Opening the link stands that ladder on the very same spots, for the first picker who's waiting. That's one move, which can be undone. The letters may come in any order and either case. A link never moves or takes down one of your ladders, or takes away a best or a star, in any orchard. In these cases it stands nothing, and the advice gives the first that applies:

1. The letters aren't three different spots of that orchard.
2. A ladder already stands on just those spots.
3. No picker is waiting.
4. The ladder would break a rule.

In the last two, the advice has the letters and the reason until the next move, as in "A friend sent EGI, but it would tangle with Hazel's ladder." The address then drops `&ladder=`, so neither a reload nor Back sends it again. If the address names no orchard, its ladder is ignored.

### Saving

The browser keeps each orchard's ladders, and the count and stars of its best harvest, but not that harvest's ladders. The board appears once those have been read.

Each move, each link that's opened and each new best is a save of its own in IndexedDB, and none is ever written over. A move replaces only the moves and links of its own orchard that its tab has heard of.

If an orchard is open in two tabs, each follows the other's moves, and can undo them. Whatever another tab saves while a link opens is kept. A move that was made before its tab heard of the link counts as coming first, and links that are opened together stand in the order that they arrived. The advice in the link's tab says what came of it in the end.

The ladders, bests and stars that earlier versions saved still count. These *old saves* are read from `orchards` in localStorage, which is never changed. If a tab of an earlier version makes a later move, that counts too, but such a tab can't see today's saves.

A damaged save, or one orchard's damaged old save, costs only itself. Saved text that can't be read at all is left where it is and passed over, with no message.

A move or a finished harvest that's two seconds old outlasts a killed browser. These things can still be lost:

- A save is under way for about 50 ms, and a browser that's killed then can lose it. The browser asks before such a tab is closed or reloaded.
- A killed browser can undo the last minute of the sound switch, or of the old saves.
- If you move in two tabs of one orchard before either hears of the other, the later move's ladders are kept. In 100 tries, a tab heard after 16 ms as a rule, and 53 ms at most. Links, harvests and moves in different orchards have no such gap.
- If storage is full or blocked, the game plays on, says that it can't save, and asks before it's closed. Clearing the browser's storage loses everything.

### The screen

A ladder's feet have its picker's color. Fruit in reach keeps its white ring until it's picked, and a basket swings out on a rope to hang clear of the fruit that will be left.

On a sideways phone of 568 by 320 or more, the whole board and the advice show side by side. From 667 by 375, that holds for browser fonts up to 24 px. The panel scrolls under the advice, along with the title if there's little room. In a small window, a swipe that begins on the grass scrolls, so swipes reach the whole page. One that begins on a spot always drags.

In a high-contrast theme, light or dark, every control and the meter's fill can be seen, and a spot that would fade is drawn hollow.

## What's proved

The proofs cover the rules as one tab works them out. They don't cover what the page draws and says, how it takes clicks and keys, or the browser's storage. Nor do they rule out a crash or a long wait. A *plan* is all of the ladders that stand in an orchard.

**Ladders** (plan, hand, ladder, geometry_proofs, tangle_proofs)

- Every plan has one ladder at most for each picker, and keeps rules 1 and 3. A stance is accepted just when rules 1 to 3 allow it. A refused one changes nothing, and moving one ladder never moves another.
- A ladder's height and the fruit that it reaches follow rule 2, so a wider one is never taller.
- A point is "inside or on" just when it's a weighted average of the corners. Triangles are apart just when they share no ground, even at fractions of a pace.
- When a third foot is refused for tangling or sharing a spot, the ladder that's blamed is really in the way. The reason for any other refusal is only tested.
- With a ladder to spare, a first or second foot is refused only if no stance could be made of it.
- A new ladder never replaces a standing one, since a first choice starts a spare ladder, lifts the foot that's there or is refused. That a standing foot can always be lifted is only tested.

**The harvest** (orchard, harvest, solver, round, hints)

- No orchard has two fruit on one point. The harvest follows rule 4, each basket has just what its own ladder reaches, and the baskets together are the harvest.
- Some plan picks the best possible harvest, and none picks more. Stars follow rule 5, so a finished harvest has three just when no plan picks more.
- The ladders and the best possible harvest are always the open orchard's. The count is never more than the ladders reach, and is exactly that once the pickers finish. Changing the ladders calls the harvest off.
- A hint says that the ladders can't be bettered just when they pick the best possible harvest. It asks for a move only if one is needed, and names one of the fewest ladders that have to move. A stance that it suggests is allowed, and part of a perfect plan. That hints are given the right best to aim for is only tested.

**Grades and trails** (grab, grade, round, bests)

- Some grab picks what's called the best grab, and none picks more. A daily or wild orchard has the grade that follows from that.
- Given a trail's stars, Continue chooses by its rule. Looking the stars up and totaling them are only tested.

**A ladder in a link** (nudge, saves)

- Its letters are written as capitals in alphabetical order, and can always be read in the same orchard. A ladder that they stand is on the spots that it was sent from.
- However many links are saved, and whatever their letters are, they move and take down none of the ladders that they join.
- A link adds a ladder, for the first picker who's waiting, just when none of the four cases applies. Otherwise it gives the first that does.
- It's only tested which rule is blamed in the fourth case, that the letters get into an address, out of it and into a save, and that saved links stand oldest first.

**Saving** (saves, old_saves, bests, notation, puzzle)

- A harvest gives a save just when it has finished, with its count and stars. An orchard's best and stars are the highest of its saved harvests and its old save.
- Your own ladders are those of the orchard's latest saved move, or with no move, those of its old save. Ties, and an old save that has changed since that move, are only tested.
- A new save is numbered after all that its tab has read. A move replaces just its own orchard's moves and links, and never a harvest.
- Ladders that are written as letters read back as the same plan, and no two orchards share a name in addresses or saves.

The compiler also checks that only progress.stet can write a save (package.stet), and that only the sound switch writes to localStorage, where the old saves are (app.stet). That progress.stet stores each move, link and new best, and removes only what a move replaces, is only tested. As the game runs, it checks that a plan from Undo, Redo or the saves belongs to the open orchard.

## What's only tested

- All 600 trail orchards keep every promise (trail.tests). Their grabs and reachable fruit come from a separate model of the rules (model.tests), and their best harvests from the proved solver.
- An address goes on giving the same orchard. The season, the trails, each day of 2027 and 2028, and 1,001 seeds are pinned in full, and seven are read back from the page (links.tests).
- The solver finishes. It agrees with a separate program for the season, with the model for 31 daily and 31 wild orchards, and with trying every plan in small ones. Best grabs and grades agree with the model's for random seeds.
- Following the hints soon reaches a perfect harvest in the season, and in 60 trail, 20 daily and 20 wild orchards. In five, that's done on the page.
- A wild orchard has plenty to pick, and nothing in it shares a point. No basket hangs under fruit that's left, for random plans in the season and on the trails.
- Random games with links, in one tab and in two, show and save what the model does after every step (game.tests).
- Today's saves and the old ones are read back, even beside a damaged one. In a real browser, saves that cross in two tabs both last, and each kind outlasts a kill (test/crossed_saves.py, link_timing.py and killed_browser.py).
- The sideways layout holds at 21 sizes and up to three fonts, and swipes work in five smaller windows (test/sideways_phone.py). With forced colors, the meter's fill and each enabled control show in a picture (test/forced_colors.py).
- Page tests cover the rest, such as the words, the mouse, touch, keys, links and Next orchard's order. No test listens to the sound, and a link from a site that's served from a folder was checked by hand.

All times here were measured by hand, in headless Chromium on four cores. Each of the 600 trail orchards opened in under 0.2 s from another. With a move and three bests saved in each, a Knotty one loaded afresh in about 0.2 s, and the Orchards dialog or a trail's list opened in under 0.3 s. With thirty bests in each, it loaded in under 0.6 s.

## Where things are

The page is in site/src, and the scripts in test/ drive its build in Chromium.

| For | Files |
|-|-|
| The rules, with no page in them | geometry, ladder, orchard, plan, harvest, hand, solver, grab, grade, hints, nudge, round, and those that end in _proofs |
| The rules of saving | notation, saves, old_saves, bests |
| The orchards | season, wild, trail, trail_seeds, puzzle |
| The game in play | game, moves, picking, player, hinting, notice, visit |
| The browser | address, progress, pointer, keys, sound, copier |
| The picture | board, scenery, drawing, crew, baskets, and those that end in _picture |
| The rest of the page | app, advice, wording, panel, scorecard, gallery, trail_list, star_views, help |

A trail orchard grows as a wild one does, from a seed that scripts/find_trail_seeds.stet chose. People hold links to them, so neither trail_seeds.stet's seeds, their order nor wild.stet's orchards may change.

The page uses Stet's look, icons, dialog, shortcuts and extra/undo. It has no toasts or tooltips, since the advice explains a move without covering the orchard. It leaves out extra/zoomable, since the orchard fits a phone and drags are for ladders, and extra/data_table, since nothing is sorted or filtered. It needs no tabs, since all three trails show at once, and list_keys moves along one axis where a trail's list has two.
