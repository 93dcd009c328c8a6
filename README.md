# Three Legs in the Orchard

A puzzle of triangles, in a web page. You see an orchard from above, and stand a few three-legged ladders on its stones. Then the pickers climb, and their baskets show how much of the crop you covered. There's a season of twelve orchards, a new one each day, and as many wild ones as you like, each with an address to send to a friend.

Choose three stones to stand a ladder: click or tap them, drag between them, or type their letters. Drag a foot to move it, and press **Send up the pickers** when you're ready. Half of the best possible harvest earns a star, four fifths earns two, and all of it earns three. **Hint** builds on the ladders that you've placed. Your ladders and best harvests are kept in the browser.

It's written in Stet, whose pages are experimental, and has been tried only in Chromium. It needs Node 22.15 or later.

    stet run --watch    # serves the page, and prints its address
    stet test           # some of the tests need Chromium
    stet prove
    stet release        # writes a static site to site/dist

## The rules

1. A ladder's feet are on three firm spots, drawn as stones, that aren't in a line.
2. A wider stance stands lower. With its two farthest feet up to 5 paces apart, a ladder is 4 m tall and reaches plums. Up to 7, it's 3 m and reaches pears. Up to 10, it's 2 m and reaches only apples. Any wider, and it can't stand.
3. Ladders never overlap or share a foot.
4. A fruit is picked just when it's inside or on the triangle of a ladder that's tall enough, and it counts once.
5. Feet and fruit are on a grid, and all of this is worked out in whole numbers.

The brief leaves two things open. Here a stance's width is its longest side, and not its area. And triangles that only touch count as overlapping, since an edge belongs to its triangle, as it does for fruit.

A harvest counts once it has finished or been skipped, so changing a ladder or leaving the orchard calls it off. If one orchard is open in two tabs, the ladders that were moved last are kept, with the better harvest.

## What's proved

- Every plan has one ladder at most for each picker, and keeps rules 1 and 3. A stance is accepted just when it's on firm spots, not in a line, not too wide and apart from the others. A refused one changes nothing, and moving one ladder never moves another (plan.stet).
- A ladder's height follows rule 2, so a wider one is never taller (ladder.stet).
- The harvest is exactly the fruit of the crop that's over a tall enough ladder, each taken once. No point is in two ladders' triangles, and a basket holds only what its own ladder reaches (harvest.stet).
- "Inside or on" means just what it should: the point is a weighted average of the corners. Triangles that are called apart share no ground, even at fractions of a pace (geometry_proofs.stet).
- Stars follow the shares above, given the best possible harvest (harvest.stet). Finding that harvest is only tested.

## What's only tested

- Triangles that are refused as tangled really do meet. That's compared with another method, on random pairs and on every pair in a 4 by 4 grid.
- The best possible harvest is compared with trying every plan in small orchards, and with a separate program's answers for the season. Following the hints reaches it in each of the twelve.
- A wild orchard has plenty to pick, and no two things on one point.
- The page: what it draws and says, the mouse, touch and keys, Undo, and saving. No test listens to the sound.

## Where things are

All of it is in site/src.

| For | Files |
|-|-|
| The rules, with no page in them | geometry, ladder, orchard, plan, harvest, hand, solver, hints, notation |
| The orchards | season, wild, puzzle |
| The page's state | game, pointer, keys, picking, progress, sound |
| The picture | board, scenery, drawing, crew, and those that end in _picture |
| The rest of the page | app, advice, wording, panel, scorecard, gallery, help |

It uses Stet's look, icons, dialog, shortcuts and extra/undo. It leaves out these parts:

- toasts and tooltips, since the line under the board explains a move without covering the orchard;
- extra/zoomable, since the orchard fits a phone and a drag is needed for the ladders;
- extra/data_table, since the pickers are a list of five at most, with nothing to sort or filter.
