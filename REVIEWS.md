# Reviews

## 2027-01-08, at 1d19d66

**No bug was found.** Points are (column, row), and the *square* is (4,4), (12,4), (12,12), (4,12).

### For the owner to decide

README.md allows each of these, but they could hurt someone. The worst is first.

1. **The maker sends plates whose bites can’t be seen.** Close (6,2), (14,6), (10,14), (2,10), choose Disc and Remove all, and add discs at (10,2), (14,10), (6,14) and (2,6). Grow the last to 1.8, and choose All this size. Each bite is 0.011 of a square deep, which is half a pixel on a laptop, and the maker offers `laid-Z2NvZ2tvY2t6CmtjcyBjZ3Mgb2tzIGdvcwoKCg`. The friend sees four discs that look whole. An outline that stays off them all gets four crosses and “Red shows where”, with no red on any disc. Should a bite have to be some depth before it shows an edge? Links that were already sent would have to go on opening.
2. **Clues that were placed by hand can be lost without a warning.** On that plate choose Scatter again, Try it yourself, and the browser’s Back. Undo is disabled and the four discs are gone, since the steps to undo aren’t kept once the maker is left. Should they outlast a trial?
3. **All this size is often refused on a fresh scatter.** With a corner’s disc selected, it was refused on all of the square’s first 20 scatters. That follows rule 8, but the ticket says “every disc”. The same rule refuses the last disc of the ticket’s case 3, at (4,12). Should rule 8 stand in both places?
4. **Typing into a full name eats its end.** With 40 characters in the title, press Home and type `The `. The last four go, and Ctrl+Z doesn’t bring them back. Should the field refuse the new ones instead?

### What was tried

All of it was on the built page, in Chromium.

- **The rules, against a separate model:** 353 random plates, 6,769 marks, 256 wins, the ink at 254,000 points, and about 3,500 steps in the maker, with 1,014 uses of All this size. They agreed on all of it, including each refusal, Undo, red mark and link.
- **Addresses:** 400 endless plates and 730 days, huge seeds, impossible dates and malformed links.
- **Names:** joined emoji, flags, heaps of accents, control characters, an input method and a paste of 100,000 characters.
- **Saving:** quick edits with other tabs following, a tab that was frozen, stalled or brought back by Back, and storage that was full, blocked or damaged.
- **Input and layout:** letting go off the board, two mouse buttons at once, Caps Lock, other keyboards, a finger, and five screens from 320 to 1280 pixels wide. An outline of 273 pins took under 0.3 seconds a step.

Two small things were seen. S does nothing on a Russian keyboard, though Ctrl+Z works there. And `/index.html` says that there’s no such plate.

### What’s called proved

Five slips were planted together in a scratch copy, and all 157 claims were still proved. README.md now says that these jobs are only tested. The committed code does them correctly.

- An edit of the clues, All this size included, never reached the draft that’s saved and sent.
- Clues went on being judged against an earlier outline.
- Taking one clue dropped all the others.
- Clues that were placed by hand went into the link unsorted, and without their stripes.
- Removing a pin always opened the outline.

## 2027-01-08, again, at f80cdcc

**No bug was found.** This review looked where the one above didn’t, and that one’s four questions are still open.

### For the owner to decide

No rule forbids these, but they could hurt someone. The worst is first.

1. **A shape with an edge along the grid’s rim is given the opposite of the advice it needs.** Close (8,2), (14,8), (14,16), (2,16), (2,8), a house that stands on the bottom row. The maker says “Some edge has no room for a clue. Spread the corners, or place clues by hand”, and marks all five edges, so nothing points to the floor. None of 30 scatters gave a link. With the floor pulled *in* to row 15, all 30 did. The square from (0,0) to (16,16) is told to spread its corners too. Placing the house’s clues by hand does work. Should the maker say to move the edge off the rim?
2. **The maker sends plates that look blank.** It’s the reverse of question 1 above: here it’s the ink that’s too thin to see. Close (6,2), (14,6), (10,14), (2,10), and choose Disc and Remove all. Four times, add a disc at (2,2), grow it to 1.8, and drag it with Select, to (8,5), (11,8), (8,11) and (5,8). The maker offers `laid-Z2NvZ2tvY2t6CmlmcyBmaXMgbGlzIGlscwoKCg`. The friend sees no disc, but only four specks that are under half a pixel thick. Should rule 8’s “has ink left” ask for some depth?
3. **A small phone on its side can’t show the whole plate.** At 568 by 320 the board is 532 pixels tall. Once it fills the screen, a swipe draws an edge, and it takes the narrow margin beside it to scroll. It’s the same at 592 wide, and at 667 the plate fits. Should those screens get the side-by-side layout too?
4. **A dark high-contrast theme hides the red on covered ink, and the rays.** With forced colors on, open plate 4 and close (6,2), (13,3), (14,10), (2,14). The ink turns white, and stays white where it’s covered, though the crosses and the pale red still show. After a win, In rays draws nearly black lines on black. Should the paper keep its own colors there, as it does in dark mode?

### What was tried

The first of these ran as a scratch test. The rest were on the released page, in Chromium, with the release’s own security headers.

- **Links that were already sent (rule 6):** the first maker, at 1a00356, and today’s code agree on 5,000 endless plates, ten years of days, and 10,000 random `gift-` links, of which about half open.
- **Input that overlaps:** 10,500 random steps in 70 sessions, with the mouse, a finger, keys and buttons cutting into each other’s gestures. Nothing panicked, the board always still answered, and a reload showed the same plate. Also double clicks, quick taps, a stripe dragged to no length, a refused size in the list, and resizing the window in mid-drag.
- **A whole visit:** all twelve plates with every hint, the gallery, and a restart of the browser. Saves in each of the three earlier formats, and one with 5,000 wins.
- **Sending:** Copy the link and then pasting it, also over plain HTTP. Links with tracking parameters, and repeated or unknown ones.
- **Places:** Daily and the ticket’s case 2 in six languages, with other calendars and digits, and in time zones from −12 to +14.
- **Names:** over 500 made of byte-order marks, half surrogates, odd spaces and other scripts, each read on a friend’s screen. Typing at the start of a name, and undoing that.

One small thing was seen. With the browser’s text at 150%, the top bar runs 13 pixels past a screen that’s 390 wide.
