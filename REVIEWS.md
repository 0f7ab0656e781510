# Reviews

## 2027-01-08, at 9804412

One small bug, in the search. I found none in who inherits, what a move changes, what the filters count or which commas come back.

### What I tried

All of it was on the built site, in Chromium.

- About 6,000 random steps: drags, keys, presses, zooms, filters, films, the sheet, resizes, reloads and coming back. After each, the desk, the counts, the forecasts, the outcomes on the cards, the address and the storage agreed with a separate model of all 100,000 farms. The model took only the lineage from the program.
- Restarting the browser, Back and Forward, storage that's full or refused, odd and cut-off addresses, and up to 2,190 moved commas, which came back in 3 s.
- Keys pressed faster than the page draws, double clicks, pinches, a second finger, a canceled touch, and windows from 200 to 3,840 pixels wide.
- Moving the comma and back all through a paused film, which gave the same pixels each time.

I didn't listen to the piano, and looked at only one frame of a film.

### Bug

**The search finds nobody if an apostrophe is left out.** Type `Roses uncle` under “Rose took in”.

- It should offer Lee, with 9,437 farms, as `Rose's uncle` does. README.md says that it searches “by name or description, whatever the articles and punctuation”.
- It says “Nobody like that came up the lane.”, and leaving the field filters nothing.
- `Roses aunt` and `Roses cousin` do the same. So does an article at the end, as in `soldier, the`, though `clerk, the` works.

### For the owner to decide

The ticket or README.md allows each of these, but I saw each one lose a user's work or mislead them. The first four start by moving No. 7's comma to after Ann, which makes the pear count 46,162.

1. **One slip at an address that someone sent replaces your commas, with no warning or undo.** Open `/?copy=26&moved=26.Mary`, do any of these, and come back. Your move is gone. Should the page keep a way back to it?
   - Drag the comma, and call it off with Escape. The screen is as it was, but you come back to *their* comma, with 44,710 and “Your moved comma is where you left it.”
   - On a phone, try to scroll with a swipe that starts on the word “Rose”. It doesn't scroll, and the comma jumps to after Lee. You come back to 44,484. A click on that word moves the comma too.
   - Press *Put back*, meaning to undo their move. You come back to 44,484.
2. **Your own bookmark does the same.** Come back, and the page writes `moved=7.Ann` into the address. Bookmark that, and move No. 3's comma. The bookmark now opens without that move, and nothing says that newer commas are remembered. The next change there replaces them.
3. **A change that can't be kept loses the earlier ones too.** Fill the browser's storage, move No. 3's comma, and come back. It's 44,484, though the first move had been kept. Is nothing better than the last commas that could be kept?
4. **An address with no moves shows different films to different people.** `/?copy=7&view=film` leaves the farm to Mary Ann Lee and Rose for a sender who has moved nothing, and to Mary Ann, Lee and Rose for you. The page gives that sender no address for the clerks' commas.
5. **An address that's cut short is opened in part, without a word.** `/?moved=7.Ann_21.An` makes just the first move, and shows 46,162.
6. **A very long address can't be reloaded or sent.** README.md says that there's no limit on its moves. With 2,190 it's 22 KB, and `stet run --watch` refuses it with status 431. With 764 it's served. Opening `/` still brings the commas back.
7. **A double click on *Watch its forty years* shows no film.** The second click lands on *See the whole orchard*, which has taken its place.

### What's called proved

I planted four slips together in a scratch copy, and all 116 claims were still proved. So README.md called too much proved:

- “Opening the page calls neither” a move nor *Put back*. The claim covers only the reading of the address, and the opening animation could call *Put back*.
- “A move writes just when it has made a change.” A move to the same place could write, and a real one could fail to.
- “Nobody is turned away by a steward who has died.” That's proved of a farm's fate, but its film could have the funeral in place of the dance.
