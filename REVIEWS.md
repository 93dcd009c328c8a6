# Reviews

## 2027-01-08, of b15448e

One bug, which needs close timing. No rule of the puzzle was found broken.

### Bug: opening a ladder's link can silently erase what another tab has just saved

The other tab's save is lost if it comes while the link's page is starting. Here that took saves up to 38 ms apart, or 87 ms with the link's tab slowed four times, as on a phone. Each case starts with nothing saved, in Chromium.

1. **A best harvest and its stars.** In `?orchard=1`, stand ADE and send up the pickers. About 0.1 s before the harvest ends, open `?orchard=knotty-7&ladder=KQS` in a second tab.
   - Right: orchard 1 keeps its best of 16 and its three stars.
   - Seen: the first tab says "A perfect harvest, and three stars!", but has no "Your best". Its record is `"best":0,"stars":0`, and no copy is set aside. This happened in 8 of 9 tries with the link opened 75 to 115 ms before the end.
2. **One of the player's ladders.** In `knotty-7`, stand ELM, and choose A and H. Open `?orchard=knotty-7&ladder=KQS` in a second tab, and about 60 ms later choose I in the first.
   - Right: AHI stays, Olive gets KQS, and it says "18 of 33 in reach".
   - Seen once, in 13 tries at different delays: AHI stood and was saved, and then Rowan was on KQS, with "12 of 33 in reach". Undo in the first tab brought AHI back.
3. **One of two links that are opened together.** With ELM standing in `knotty-7`, open `?orchard=knotty-7&ladder=KQS` and `?orchard=knotty-7&ladder=DJP` in two tabs at once.
   - Right: both stand, and it says "17 of 33 in reach".
   - Seen in 6 of 6 tries: only one stands, and both addresses have dropped their ladders. They both stood when opened 40 ms apart, or 150 ms when slowed.

Why it's wrong: the ticket says "Opening a link never moves or takes down a ladder of mine", and README.md said that no save lowers a best. The limit that the owner accepted was for two tabs that save "within a few milliseconds". This is about ten times as long, and the first case needs no move from the player in the first tab.

### For the owner to decide

- **A killed browser loses more than the last moment.** After half a minute of play, a three-star harvest was gone when Chromium was killed 10 s later, and kept when it was killed 30 s later. `stet doc PAGES.saving` says that up to a minute can be lost. The limit that you accepted said "just after a save".
- **A friend's ladder that would tangle is left down** (README.md's question). Its letters show only until the next move, and the address has dropped them. So a player who takes down a ladder to make room has to remember them, or open the link again.
- **If the saved text is cut short, every orchard starts afresh with no message.** The text is set aside, as README.md says, but the page has no way to bring it back.

### What was tried

All of it was on the built site, served from a folder, in headless Chromium, against a separate model of the rules.

- The star targets of 152 orchards: the season, 60 on the trails, 60 wild and 20 daily. Also the grades of all but the season's, and the trails' promises on needed ladders, reachable fruit and the size of the harvest. All agreed.
- 405 random steps, by mouse, touch and keys, in nine window sizes from 320 by 568 to 1920 by 500: standing, moving, links, Undo, Redo, hints and harvests. All agreed. A tap that the script made in the same instant as a scroll was missed, and worked after a pause.
- Hints from random ladders to three stars in 20 orchards, and opening 2,000 wild seeds. The slowest took 0.13 s.
- 38 plain and odd addresses, such as empty, repeated, escaped and non-ASCII letters, the largest seed, leap days and the year 9999.
- Back after a link, a frozen tab, Clear in one tab and Undo in another, dialogs and links during a harvest, full storage, damaged records, and a clipboard that refuses.

Not tried: other browsers, a real phone, a screen reader or the sound.

## 2027-01-08, second review, of 1493dcf

Two bugs, both in how the page is shown. Neither loses data, and no rule of the puzzle was found broken. The code hasn't changed since the review above, so its bug is still open.

### Bug 1: on a small phone that's on its side, the board fills the screen and a swipe won't scroll past it

With a touch screen at 568 by 320, open `?orchard=1`. Swipe slowly up from the title, and then swipe up on the board to reach stones D and E and "Send up the pickers".

- Right: the whole board and the advice show together. README.md says that they do "in a short, wide window, such as a phone on its side", and that "the orchard fits a phone". At the least, an ordinary swipe should reach the rest of the page.
- Seen: the board is 431 px tall on a 320 px screen, and the advice is under it. The first swipe scrolls 110 px, and five more, at different places on the board, scroll nothing. D, E, the advice and the panel stay off the screen. Once the title has gone, a swipe scrolls only from the 9 px margin at either side.
- A swipe that begins on a foot drags it. With ADE standing and the page scrolled 200 px, a swipe up from D to C left ACE standing, and 11 in reach in place of 16.
- A friend's link opens with its advice 266 px below the bottom of the screen.

The swipes fail in the same way at 598 by 336 and 639 by 360, while 640 by 360 is fine. They also fail at 844 by 390, the size that the trails' ticket named, if the browser's font size is 22 or 24 px. At 20 px it's fine. Turning the phone upright gets round it.

### Bug 2: in a high-contrast theme, the Sound button is invisible while sound is on

Open any orchard with forced colors on, as in Windows' contrast themes. This was Chromium's emulation of `forced-colors: active`, with nothing saved.

- Right: the Sound button shows beside Orchards and How to play. Sound starts on, and this is the page's only way to turn it off.
- Seen: there's a blank where it should be. Its icon and border are white on white in the light theme, and black on black in the dark one. It still works, and shows when the mouse is over it or once sound is off.

### For the owner to decide

- **Doing what a hint seems to say undoes it.** In `?orchard=1`, Hint says "Try feet on A and E. Find the third, or ask again." Those two are already in hand, so a click on A takes A back and removes the hint, and a click on E leaves nothing in hand.

### What was tried

These were on the built site in headless Chromium, and only the above went wrong.

- The layout in 25 window sizes, most of them short or narrow, and with larger fonts. Swiping, and turning the phone during a drag.
- Keys after a button that has the focus is disabled or removed, and under two dialogs. Caps Lock, the keys of six other layouts, Tab's order, and the names in the accessibility tree. Only Latin letters choose a stone.
- Double clicks, a pen, a release outside the window, a second mouse button or a key during a drag, and Undo and Redo past their 200 steps.
- Back and Forward to a page that the browser kept alive, after a link and during a harvest. A harvest that ends in a hidden tab while another saves.
- Storage that's blocked altogether. The game plays on, and says that it can't save.
- Links from a site at `index.html`, under another name, in a folder with a space, and on plain HTTP, where the copied link was pasted back.
- The day's orchard in four time zones, with Thai, Persian, Arabic and Japanese locales.
- The notes that the page plays, and that it plays none when muted. Nobody listened to them.

In tests that aren't committed, the hints led to a perfect harvest from five random plans in each of the 600 trail orchards, and wild seeds 0 to 99,999 all grew and were solved.

Not tried: other browsers, a real phone, a real contrast theme or a screen reader.
