# Reviews

## 2027-01-08, at 9804412

One small bug, in the search. I found none in who inherits, what a move changes, what the filters count or which commas come back.

### What I tried

All of it was on the built site, in Chromium.

- About 6,000 random steps: drags, keys, presses, zooms, filters, films, the sheet, resizes, reloads and coming back. After each, the desk, the counts, the forecasts, the outcomes on the cards, the address and the storage agreed with a separate model of all 100,000 farms. The model took only the lineage from the program.
- Restarting the browser, Back and Forward, storage that's full or refused, odd and cut-off addresses, and up to 2,190 moved commas, which came back in 3 s.
- Keys pressed faster than the page draws, double clicks, pinches, a second finger, a canceled touch, and windows from 200 to 3,840 pixels wide.
- Moving the comma and back all through a paused film, which gave the same pixels each time.

I didn't listen to the piano, and looked at only one frame of a film.

### Bug

**The search finds nobody if an apostrophe is left out.** Type `Roses uncle` under “Rose took in”.

- It should offer Lee, with 9,437 farms, as `Rose's uncle` does. README.md says that it searches “by name or description, whatever the articles and punctuation”.
- It says “Nobody like that came up the lane.”, and leaving the field filters nothing.
- `Roses aunt` and `Roses cousin` do the same. So does an article at the end, as in `soldier, the`, though `clerk, the` works.

### For the owner to decide

The ticket or README.md allows each of these, but I saw each one lose a user's work or mislead them. The first four start by moving No. 7's comma to after Ann, which makes the pear count 46,162.

1. **One slip at an address that someone sent replaces your commas, with no warning or undo.** Open `/?copy=26&moved=26.Mary`, do any of these, and come back. Your move is gone. Should the page keep a way back to it?
   - Drag the comma, and call it off with Escape. The screen is as it was, but you come back to *their* comma, with 44,710 and “Your moved comma is where you left it.”
   - On a phone, try to scroll with a swipe that starts on the word “Rose”. It doesn't scroll, and the comma jumps to after Lee. You come back to 44,484. A click on that word moves the comma too.
   - Press *Put back*, meaning to undo their move. You come back to 44,484.
2. **Your own bookmark does the same.** Come back, and the page writes `moved=7.Ann` into the address. Bookmark that, and move No. 3's comma. The bookmark now opens without that move, and nothing says that newer commas are remembered. The next change there replaces them.
3. **A change that can't be kept loses the earlier ones too.** Fill the browser's storage, move No. 3's comma, and come back. It's 44,484, though the first move had been kept. Is nothing better than the last commas that could be kept?
4. **An address with no moves shows different films to different people.** `/?copy=7&view=film` leaves the farm to Mary Ann Lee and Rose for a sender who has moved nothing, and to Mary Ann, Lee and Rose for you. The page gives that sender no address for the clerks' commas.
5. **An address that's cut short is opened in part, without a word.** `/?moved=7.Ann_21.An` makes just the first move, and shows 46,162.
6. **A very long address can't be reloaded or sent.** README.md says that there's no limit on its moves. With 2,190 it's 22 KB, and `stet run --watch` refuses it with status 431. With 764 it's served. Opening `/` still brings the commas back.
7. **A double click on *Watch its forty years* shows no film.** The second click lands on *See the whole orchard*, which has taken its place.

### What's called proved

I planted four slips together in a scratch copy, and all 116 claims were still proved. So README.md called too much proved:

- “Opening the page calls neither” a move nor *Put back*. The claim covers only the reading of the address, and the opening animation could call *Put back*.
- “A move writes just when it has made a change.” A move to the same place could write, and a real one could fail to.
- “Nobody is turned away by a steward who has died.” That's proved of a farm's fate, but its film could have the funeral in place of the dance.

## 2027-01-08, a second look, at 14cddd5

Three bugs. The first can lose your remembered commas, and the other two lose nothing. The search's bug, above, is still open.

### What I tried

I kept to what the first review left: the pictures, the piano, and what's under the finger when the layout moves. All of it was on the built site, in Chromium, with touch emulated for a phone.

- Frames of every kind of scene, scheme and peril, beside their cards. A whole film played to its end, which showed every card in order.
- 52 farmhouses in the orchard, read by their pixels. Each had the lamps and the tree of its cards, and was dimmed just when the pear filter left it out.
- A film in 14 windows from 320 to 3,440 pixels wide, large type, high contrast, and a processor six times slower, where the page opened in under 3 s.
- The notes that the piano starts. None starts while a film is paused, under the sheet, in a flight, ended or left. I still haven't heard it.
- The film's slider, tooltips during a move, Escape with nothing in focus, 24 more searches, double presses, and a crash of the browser's graphics.

### Bugs

**1. On a narrow screen, a double tap on a card can move the comma, and replace the remembered ones.** On a phone of 390 × 664, open `/` and press *Its three lives*. Scroll the sheet until the silver card for 1893 is 475 pixels from the top of the screen, and double tap its middle.

- It should play the film from that card, as a double click does on a wide screen, and change nothing. The ticket says that looking around never changes what's remembered.
- The first tap closes the sheet, and the second lands on the sentence, which has taken the card's place. No. 7's comma goes to after Ann, 36,000 lamps change, and the film is of another life. Come back, and the pear count is 46,162 instead of 44,484.
- It can lose your work for good. Make the two moves of the ticket's case 2, for 46,040. Open `/?copy=26&moved=26.Mary`, and double tap the card in the same place. You come back to 44,805, and both of your moves are gone.
- It happens wherever the card was in the strip, about 40 pixels high, that the sentence then takes. A line of the film's program does the same, and so does *Watch its forty years* on a scrolled page. The program does it with a mouse too, in a window of 900 × 800.

**2. In a window 1,024 pixels wide, a double click on a farm can pick another, and play no film.** Open `/` at 1,024 × 768, and double click the amber farms at (480, 130).

- It should play No. 73,510, which the first click picks. The page says “Press a farm twice to watch it”, and in a window 1,366 wide that works.
- The desk grows by 24 pixels for that farm's heirs, and the orchard shrinks under the pointer. The second click picks No. 72,818. At (600, 230) it picks No. 37 instead of playing No. 46,034. No film began in any of seven tries where the desk grew.
- The desk's height changes with the reading at widths of about 1,010 to 1,030, and a little at 1,050 to 1,070.

**3. After the browser's graphics restart, the farmhouses stay invisible.** Open `/?copy=5000&view=film`, press Escape, and zoom out once. Then crash the graphics process. I sent `Browser.crashGpuProcess` to a Chromium whose canvas was accelerated by SwiftShader, and haven't seen it happen by itself.

- The farms should come back once the browser restores the canvas, or at least when the view next moves.
- The picture goes blank. When the view moves, the branches come back, but only two of the hundreds of farms do. Zooming in and out again brings back no more.

### For the owner to decide

1. **One press too many on + can skip the whole film.** Keep pressing the left edge of +, four times a second. When the film starts, the end of its slider takes that place, and the next press goes to “The End”. The middle of the button is safe.
2. **`Rose's aunt` picks her great-aunt.** Type it and leave the field, and you get Mary, though Mary Ann is the one described in just those words. README.md says that the first match is picked. `Joan`, as Rose names the foundling, finds nobody.
3. **A drag whose release never reaches the page goes on with no button held.** Pointing at the sentence then moves the comma, and that's remembered. I saw it only by leaving the release out, as a context menu might.
4. **In a light high-contrast theme, the program's current card is nearly white on white,** and the piano's button is black on the film's black.
