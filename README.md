# And Rose

A will leaves Pear Tree Farm “to Mary Ann Lee and Rose”, with one comma somewhere. The family has a Mary, a Mary Ann, an Ann Lee, a Lee and a Mary Ann Lee, so the comma decides who inherits. Clerks have copied the copies until there are 100,000, and now and then it has slipped.

This page draws them all as a silver orchard. Every speck is a farm, with a silhouette film of its next forty years. You can move the comma in any copy, and watch what comes of it.

## Running it

You need Stet, and Node 22.15 or later. Run this in the project's folder, and open the address that it prints:

    stet run --watch

`stet prove` checks the proofs. `stet test` runs the tests, which need Chromium and take several minutes.

## A first visit

1. Open the page. Under the orchard is the desk, where copy No. 7 reads “Mary Ann Lee, and Rose”. The side panel says that the pear tree survived on 44,484 farms. (If you've been here before, press *Put back* first.)
2. Drag the comma to just after “Ann”. The heirs become Mary Ann, Lee and Rose. Light runs through the nine trees that were copied from No. 7, and the page says “The lamps changed in 36,000 houses.” Now the pear tree survives on 46,162 farms.
3. Press *Watch its forty years*. You fly to the farm and its film begins, with a program of its title cards in the side panel.
4. Pause the film, and press the program's line that begins “Mary Ann keeps a lantern under it all night”. That's how she saves the pear tree from a frost.
5. Press *Put back 1 comma*. The film shows the same moment of the life that the clerks left, in which “Mary Ann Lee wraps it in her furs”.
6. Press *See the whole orchard*. The count is 44,484 again.

From there, press any speck to read its copy, or tick a filter and press *Watch one*. *Its three lives* opens a sheet with all that the comma could make of one farm.

## The rules, proved and tested

Each subject below lists what's proved, for every farm and every move, and then what's only tested, on a few.

The proofs cover how the answers are worked out. **That the page asks the right question, and shows the answer that it gets, is only tested.** So are the drags, keys and buttons, and all the pictures.

The proofs say what an answer is, but only the address's reader is proved never to crash instead. That the page passes a real copy's number, and a comma for every copy, is checked as it runs wherever the compiler can't show it. The proofs about when what's remembered is read or changed rest on Stet's experimental model of a page.

### The will and its heirs

The comma has three places: after Mary, after Ann and after Lee. One after “to” or “and” would name the same heirs as one after Lee, so those are left out.

Proved:
- The heirs follow the sentence as punctuated. Cut it at its comma and its “and”, and the names that are left are exactly the heirs. Rose is always one.
- No scene changes who inherited, or makes an heir a guest.

### Moving a comma

Drag the comma, or use the arrow keys. A clerk who slips moves the comma one or two places on from where he found it, going round, and does so whatever he's given. So a move carries along every descendant, even one past a slip or one whose comma you had moved yourself.

Proved:
- A move changes the comma, and so the heirs, in that copy and in every descendant. No other house's lamp changes or flares.
- A farm's life depends only on its number and its comma.
- The counts of changed lamps and of descendants are exact, and so is the list of copies that one came from.

Only tested:
- The ripple of light reaches every changed lamp.
- A key that moves the comma during a drag is part of the drag. Escape, an interrupted touch or putting another copy on the desk calls a drag off.

### Taking moves back

Proved:
- A move followed by the move back leaves every comma, and so every life, as it was.
- Taking several moves back **last first** always restores every comma, if each goes to where it was just before that move.
- **Ancestors first** always does too, if each moved comma goes to where it began. Copies that don't descend from one another can be taken in either order.
- **In any other order,** putting each moved comma once where it began restores them all just when each is put back while the comma of the copy that it was made from is where *it* began.
- The number on *Put back* is the fewest moves that lead from the clerks' commas to yours.

Only tested:
- *Put back* goes straight to the clerks' commas, so it needs no order. It can't itself be undone.

To see the order matter, move No. 21 and then its ancestor No. 7 to after Ann, which carries 21 on to after Mary. Put 21 back after Lee and then 7, and 21 is carried to after Mary again. The page then offers to *Put back 1 comma*.

### Getting around the orchard

None of this is proved, and neither is the layout or the camera.

- A press on a speck puts its copy on the desk. It reaches 11 pixels, or just past a farm's rim once that's further.
- Once specks are 5 pixels wide, a press picks the nearest lit farm within reach. From further away, it picks the lit one with the most descendants. If none there is lit, it picks a dimmed one in the same way.
- Zoom by wheel, pinch or buttons. A speck becomes a farmhouse as it stands in 1928, and then its film begins. Escape leaves the film.
- On the canvas, the arrows, +, - and 0 move the view, and Enter picks the farm in the middle. Keys that come with Alt, Ctrl or Cmd are left to the browser.
- The desk's beads lead back through the copies that this one came from. Point at a name there, or tab to it, to learn who that is.
- If the device asks for reduced motion, there are no flights, ripples or flicker.

### The films

Where there are two grown heirs, one is the steward and runs the farm, and the scheme's card says what the other thinks of it. A steward who dies keeps their lamp, since Rose goes on lighting it. The speaker button wakes the pianist.

Proved:
- Every scene is played, with its card, before the film ends.
- The first card lists just the heirs, the second counts those left out, and the scheme's card names both grown heirs if there are two.
- The cards say so when the scheme pays or fails, the pear tree stands or falls, or someone is given a room or turned away.
- The last card has the right tree, stump or sapling, and remembers just those who were given a room.

Only tested:
- The rest of the cards' words, whom they name, and the timing within a scene.
- No film has someone turned away after the steward's funeral.
- The puppets' names are at least 10 pixels high on any screen, and never overlap. In a low frame, the picture rises a little to make room for them above the controls.
- Each scene's weather fits its card, and each puppet has its own hat, but no test looks at how they're drawn. The piano's notes are tested, but nobody has listened to it.

### A film's place

A film keeps its place when its farm's comma changes, by a move or by *Put back*.

Proved:
- The new life shows the same part of the story, at the same moment of its card or its action. If it has no such part (no room given, or no replanting), it shows the start of the next scene that it has.
- It's at its end just when the old life was.
- Back in the first life, it's the very same frame.

Only tested:
- Scenes that stand in for one another are one part: the scheme paying or failing, the tree saved or lost, the funeral or the dance, and the three answers to the knock.
- A playing film plays on, and a paused one stays paused.
- Until the film plays on or you seek, further moves keep to the part that you were in at first.

### Filters and the search

The farms that pass the filters are lit, and the rest are dimmed. A pear tree that's replanted hasn't survived. A room counts as given to “someone left out” if any heir gives it to one of the family who didn't inherit. Rose takes in strangers too, whom only her own search finds.

Proved:
- Filters count the very stories that you can watch. A farm passes just when it has the reading and the scenes that you asked for, and the count is exact.
- The number beside a choice or a guest is what the count would be with that on.
- *Watch one* goes to the next farm that passes, and skips none.
- Everyone whom Rose takes in is on the search's list.

Only tested:
- The search finds a guest by name or description, whatever the articles and punctuation. An apostrophe may be left out, and an article may come last. A last “a” or “an” is taken for half a name, as in `Mary An`, if that finds anyone, and so is a lone “the”.
- Leaving the field with words typed and nobody picked picks the first guest that they match. If they match nobody, or have no letter in them, it's emptied.
- If you had moved to a guest with the arrows, leaving picks that one instead, even from an empty field or in place of an earlier pick. Typing on, or closing the list with Escape, forgets the arrows.
- The press that left the field still does its own job, with that guest counted. Zooming into a film leaves it too.

### The sheet of three lives

The sheet has a column for each reading, with the farm as it stands in 1928, and a row for each part of the story that any of the three lives has. Each of the other two columns has a forecast of moving the comma there. It covers this copy and all its descendants, as their commas now lie.

Proved:
- Each column has just the cards of that life's film, in their order and with their years. A card is shown once for all three just when its words are the same in each.
- A forecast counts exactly the houses whose lamps would change, and the farms that would gain and lose each of the four things under “In the next forty years”. Those numbers don't heed the filters. With a filter on, it also counts exactly the farms that would be lit and dimmed.

Only tested:
- Looking changes nothing. Opening and closing the sheet leaves every comma, filter and count, the view of the orchard and a film's place as they were. The test compares the address, the page's words and a strip of the picture.
- A film waits silently under the sheet, as if it were paused. No test listens for the piano stopping.
- Pressing a card of the present life plays the film from that card, even if it was paused.
- *Close*, Escape or a second press of *Its three lives* closes the sheet. So does whatever starts a film, seeks in one or leaves one. A bead starts its farm's film if another is under the sheet, so it closes the sheet then, and not otherwise.
- The focus goes to the sheet when you open it, back to *Its three lives* when it's closed from within, and to *Pause* when a card is pressed.
- On a narrow screen a row's cards are stacked, each under its sentence.

### Sending an address

An address that the page writes shows the same lives to whoever opens it. It holds the chosen farm, your moved commas, and whether its film or the sheet is open. It doesn't hold the filters, the zoom or the place in a film, so a reload loses those.

Proved:
- The farm's number and the moves read back as they were written, and those moves rebuild every comma.
- What's remembered is never read at an address that names a copy.
- No address crashes the code that reads it, or gives a copy that doesn't exist.

Only tested:
- The page writes the copy and the moves into every address.
- A new version of the page has the same copies and lives (see *The code*).

### What's remembered

The browser remembers your commas until you come back. It keeps nothing else, and no other browser has them.

Proved:
- However your commas lie, the text that's written for them rebuilds all 100,000, with the same number on *Put back*. If any part of a text can't be read, none of it is used.
- Only the code for a move, for letting go of a drag and for *Put back* can change what's remembered. Reading the address, bringing your commas back, dragging and calling a drag off never do.

Only tested:
- Nothing sets off those three while the page opens or you look around, even at an address that someone sent. A comma that's moved to where it already is, or let go where it began, is no change.
- Each change replaces what was remembered with all the commas as they then lie. So a change at an address that someone sent keeps their moves in place of yours, and *Put back* leaves nothing to bring back.
- Your commas come back just when the address names no copy and has no moves. A copy or a move that can't be read doesn't count. Any other address shows the clerks' commas with just its own moves.
- When they come back, the line that would count the changed lamps says how many, as *Put back* counts them. The address then holds them, so a reload opens it like any other.
- A tab that's already open doesn't follow another, even if it's reloaded. The last change is the one remembered, whichever tab made it.
- If the browser won't keep a change, the earlier commas are forgotten too, since they aren't where you left them. Neither that nor a text that can't be read shows an error.

### Double presses

A press is the second half of a double press if it comes within half a second of the last one's release, and within 24 pixels of where that went down. The half second starts when the page is next drawn, so a slow device doesn't use it up. A mouse and a finger are alike, and keys never count.

None of this is proved. The tests try cards, lines and *Watch its forty years* all the way down a phone's screen and a narrow window, the other controls that go away, and farms that the desk or a button comes to cover.

- If the first half picked a farm, the second plays that farm, wherever it lands. If it turns into a drag, it plays nothing.
- If the first half's control has gone, moved or become another, the second half does nothing, unless it still lands on that same control. Nor does a third or a fourth, until you pause or press elsewhere. So a double press on a card, a line of the program or *Watch its forty years* does what one press does.
- If that control has stayed where it is, every press counts, on it or on a neighbor such as the next bead or line. That includes +, *Pause* and *Play*, *Its three lives*, and *Watch one* and *Watch another*, which are one button. *Watch its forty years* and *See the whole orchard* are two.
- On a film's picture, a double press pauses or plays once.

## Known limits

- Stet's pages are experimental, and this one has been tried only in Chromium.
- After the browser's graphics restart, the farms lose their houses until a reload.
- In a light high-contrast theme, the program's current card and the film's icon buttons can hardly be seen.
- A swipe that starts on the sentence moves the comma, and a drag whose release never reaches the page goes on with no button held.
- The page puts no limit on your moves, but a server may refuse a very long address. Each move in an address, or remembered, takes about 5 ms to make as the page opens.

## The code

| In site/src | What's there |
|-|-|
| rules/ | The will, the lineage of copies, each farm's fate and scenes, the filters, the search and the forecast. Its proofs/ has the lemmas |
| orchard/ | Where each copy hangs, which one a press picks, the camera, and the painting of branches, specks and cameos |
| film/ | The title cards, the staging, the puppets and scenery, the projector and the score, and the sheet's rows and stills |
| state/ | The page's vars, and what changes them |
| views/ | The markup and its styles |

The claims about answers are in rules/, film/cards.stet, film/lives.stet, film/reel.stet and orchard/ripple.stet. Those about what's remembered are in app.stet and state/. A subject's tests are beside its code, and the page tests share the helpers in driving.tests, clerks.tests and slow_counts.tests.

**Reshaping a tree changes who descends from whom,** since the sources come out of the layout's floating-point sums. sent_addresses.tests has fingerprints of all 100,000 sources and commas and all 300,000 lives. It fails if a change would give a sent address, or someone's remembered commas, another meaning, and it leaves the cards' wording free.

The page uses Stet's look, icons, combobox, tooltips, gestures and zoom buttons. The search is made of the combobox's pieces, since a whole `Combobox` doesn't say where its arrows are. These parts were left:
- `data_table` has a label over each column and a cell for each field. The sheet has pictures and forecasts in its head, cards that span three columns, and nothing to sort, filter or select.
- `dialog.Sheet` is modal, and the desk and the side panel have to go on working beside this one.
- `storage.slot` keeps a value the same in every tab, and here an open tab mustn't follow another.
- The gestures' `Taps` hears only taps that are over, and a second half has to be stopped as it goes down. Stet's own guard against double presses lets one through to the sentence, the canvas, and a button whose job has changed.
- `Zoomable` scales a finished picture, and this one has to be painted afresh at each zoom.
- Toasts would pile up during a drag, so one line on the canvas says how many lamps changed.
- Shortcuts would have only Escape to list, since the other keys belong to the control that has the focus.
- Tabs aren't needed for the side panel, which follows whether a film is showing.
