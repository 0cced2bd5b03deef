# Reviews

## 2027-01-08, at 1d19d66

**No bug was found.** Points are (column, row), and the *square* is (4,4), (12,4), (12,12), (4,12).

### For the owner to decide

README.md allows each of these, but they could hurt someone. The worst is first.

1. **The maker sends plates whose bites can’t be seen.** Close (6,2), (14,6), (10,14), (2,10), choose Disc and Remove all, and add discs at (10,2), (14,10), (6,14) and (2,6). Grow the last to 1.8, and choose All this size. Each bite is 0.011 of a square deep, which is half a pixel on a laptop, and the maker offers `laid-Z2NvZ2tvY2t6CmtjcyBjZ3Mgb2tzIGdvcwoKCg`. The friend sees four discs that look whole. An outline that stays off them all gets four crosses and “Red shows where”, with no red on any disc. Should a bite have to be some depth before it shows an edge? Links that were already sent would have to go on opening.
2. **Clues that were placed by hand can be lost without a warning.** On that plate choose Scatter again, Try it yourself, and the browser’s Back. Undo is disabled and the four discs are gone, since the steps to undo aren’t kept once the maker is left. Should they outlast a trial?
3. **All this size is often refused on a fresh scatter.** With a corner’s disc selected, it was refused on all of the square’s first 20 scatters. That follows rule 8, but the ticket says “every disc”. The same rule refuses the last disc of the ticket’s case 3, at (4,12). Should rule 8 stand in both places?
4. **Typing into a full name eats its end.** With 40 characters in the title, press Home and type `The `. The last four go, and Ctrl+Z doesn’t bring them back. Should the field refuse the new ones instead?

### What was tried

All of it was on the built page, in Chromium.

- **The rules, against a separate model:** 353 random plates, 6,769 marks, 256 wins, the ink at 254,000 points, and about 3,500 steps in the maker, with 1,014 uses of All this size. They agreed on all of it, including each refusal, Undo, red mark and link.
- **Addresses:** 400 endless plates and 730 days, huge seeds, impossible dates and malformed links.
- **Names:** joined emoji, flags, heaps of accents, control characters, an input method and a paste of 100,000 characters.
- **Saving:** quick edits with other tabs following, a tab that was frozen, stalled or brought back by Back, and storage that was full, blocked or damaged.
- **Input and layout:** letting go off the board, two mouse buttons at once, Caps Lock, other keyboards, a finger, and five screens from 320 to 1280 pixels wide. An outline of 273 pins took under 0.3 seconds a step.

Two small things were seen. S does nothing on a Russian keyboard, though Ctrl+Z works there. And `/index.html` says that there’s no such plate.

### What’s called proved

Five slips were planted together in a scratch copy, and all 157 claims were still proved. README.md now says that these jobs are only tested. The committed code does them correctly.

- An edit of the clues, All this size included, never reached the draft that’s saved and sent.
- Clues went on being judged against an earlier outline.
- Taking one clue dropped all the others.
- Clues that were placed by hand went into the link unsorted, and without their stripes.
- Removing a pin always opened the outline.
