# And Rose

A will leaves Pear Tree Farm “to Mary Ann Lee and Rose”, with one comma somewhere. Clerks have copied the copies until there are 100,000, and now and then the comma has slipped. This page draws them all as a silver orchard. Every speck is a farm, and every farm has a silhouette film of its next forty years.

It's written in Stet, whose pages are experimental, and has been tried only in Chromium.

    stet run --watch    # serves it locally, and needs Node 22.15 or later
    stet test           # needs Chromium too
    stet prove

## Using it

- **Press a speck** to put its copy on the desk. A press reaches 11 pixels, or just past a farm's rim once that's further. Once specks are 5 pixels wide, it picks the nearest lit farm within reach. From further away, it picks the lit one with the most descendants. If none there is lit, it picks a dimmed one in the same way. The beads lead back through the copies that it came from.
- **Drag the comma,** or move it with the arrow keys, and the lamps change in every house descended from that copy. *Put back* undoes all your moves, and can't itself be undone. If you take them back by hand, the order can matter (see *Taking back several moves*).
- **Zoom in** by wheel, pinch or buttons. A speck becomes a farmhouse as it stands in 1928, and then its film begins. *Watch its forty years* flies straight there, and Escape leaves. The speaker button wakes the pianist.
- **Move the comma during a film,** or press *Put back*, to see the same moment of another life (see *A film's place*).
- ***Its three lives*** opens a sheet with all that the comma could make of this farm, and what moving it would cost (see *The sheet*).
- **Filter** by what happened, or search for whom Rose took in, by name or description, whatever the articles and punctuation. An apostrophe may be left out, and an article may come last. A last “a” or “an” is taken for half a name, as in `Mary An`, if that finds anyone. Each number is how many farms would be lit with that choice on, and *Watch one* goes to the next of them.
- **Leave the search field** with words typed and nobody picked, and it picks the first guest that they match. If they match nobody, or have no letter in them, it's emptied. If you had moved to a guest with the arrows, it picks that one instead, even from an empty field or in place of an earlier pick. Typing on, or closing the list with Escape, forgets the arrows. The press that left it still does its own job, with that guest counted. Zooming into a film leaves it too.
- **A double press** on a card, a line of the program or *Watch its forty years* does what one press does, and one on a farm plays the farm that it first picked (see *Double presses*).
- On the canvas, the arrows, +, - and 0 move the view, and Enter picks the farm in the middle. Keys that come with Alt, Ctrl or Cmd are left to the browser.
- Point at a name on the desk, or tab to it, to learn who that is.
- The address holds the chosen farm, your moved commas and whether the sheet is open, so you can send it to someone. It doesn't hold the filters, the zoom or the place in a film, so a reload loses those. The page puts no limit on its moves, but a server may refuse a very long address. Opening one takes about 5 ms for each move.
- The browser remembers your commas until you come back (see *What's remembered*).

## The rules that it keeps

The proofs cover how the answers are worked out, for every farm and every move. **That the page asks the right question, and shows the answer that it gets, is only tested,** on a few farms. So are the drags, keys and buttons, and all the pictures. That goes for every rule here, and the last column has only the other gaps.

| Rule | Proved | Also only tested |
|-|-|-|
| The heirs follow the sentence as punctuated. | Cut the sentence at its comma and its “and”, and the names that are left are exactly the heirs. Rose is always one. No scene changes who inherited, or makes an heir a guest. The first card lists just the heirs, the second counts those left out, and the scheme's card names both grown heirs if there are two. | Whom the other cards name. |
| Moving a comma changes only that copy and its descendants. | A move changes the comma, and so the heirs, in that copy and in every descendant. No other house's lamp changes or flares. A farm's life depends only on its number and its comma. The counts of changed lamps and of descendants are exact, and so is the list of copies that one came from. | That the ripple of light reaches every changed lamp. |
| Moving it back restores the same lives. | A move followed by the move back leaves every comma, and so every life, as it was. For more than one, see *Taking back several moves*. The number on *Put back* is the fewest moves that lead from the clerks' commas to yours. | That *Put back* restores every comma. |
| Filters count the very stories that you can watch. | A farm passes just when it has the reading and the scenes that you asked for, and the count is exact. The number beside a choice or a guest is what the count would be with that on. *Watch one* skips no farm that passes. Everyone whom Rose takes in is on the search's list. | Matching what you type to a guest, and what leaving the field does. |
| A film tells the farm's story. | Every scene is played, with its card, before the film ends. The cards say so when the scheme pays or fails, the pear tree stands or falls, or someone is given a room or turned away. The last card has the right tree, stump or sapling, and remembers just those who were given a room. | The rest of the cards' words. That no film has someone turned away after the steward's funeral. |
| Moving the comma keeps a film's place. | The new life shows the same moment of the same part of the story, or the start of its next scene if it has no such part. It's at its end just when the old one was. Back in the first life, it's the very same frame. | Which scenes make one part. Keeping the place through several moves, and staying playing or paused. |
| The sheet's cards tell the truth. | Each column has just the cards of that life's film, in their order and with their years. A card is shown once for all three just when its words are the same in each. | |
| The sheet's forecast tells the truth. | It counts exactly the houses whose lamps would change, and the farms that would gain and lose each of the four things. With a filter on, it counts exactly the farms that would be lit and dimmed. | |
| Looking at the sheet changes nothing. | Nothing. | That the address, the page's words and a strip of the picture are the same after it's closed, and that a film waits under it. No test listens for the piano stopping. |
| An address that the page writes shows the same lives to whoever opens it. | The farm's number and the moves read back as they were written, and those moves rebuild every comma. What's remembered is never read at an address that names a copy. No address crashes the code that reads it, or gives a copy that doesn't exist. | That the page writes the copy and the moves into every address. That a new version of the page has the same copies and lives (see *Reshaping a tree*). |
| The second half of a double press never acts on what has taken the first one's place. | Nothing. | Cards, lines and *Watch its forty years* all the way down a phone's screen and a narrow window, the other controls that go away, and farms that the desk or a button comes to cover. |
| Your commas come back just where you left them. | However they lie, the text that's written for them rebuilds every comma, with the same number on *Put back*. If any part of a text can't be read, none of it is used. | That the browser is given that text at each change, and that it's used just when the address has no copy and no moves. Several tabs, a storage that's full or garbled, and a new version of the page. |
| Only a change that you make and don't call off changes what's remembered. | Only the code for a move, for letting go of a drag and for *Put back* can change what's remembered. Reading the address, bringing your commas back, dragging and calling a drag off never do. | That nothing else sets off those three while the page opens or you look around. That a comma that's moved to where it already is, or let go where it began, doesn't count. |

The proofs about reading and changing what's remembered rest on Stet's experimental model of a page. The others are about the plain functions in site/src/rules, film/cards.stet, film/lives.stet, film/reel.stet and orchard/ripple.stet. They say what an answer is, but only the address's reader is proved never to crash instead. That the page passes a real copy's number, and a comma for every copy, is checked as it runs wherever the compiler can't show it.

The orchard's layout, the camera, which farm a press picks, the size and spacing of the puppets' names and the timing within a scene are only tested. Each scene's weather is tested against its card, and each puppet has its own hat, but no test looks at how they're drawn. The piano's notes are tested, but nobody has listened to it.

**Reshaping a tree changes who descends from whom,** since the sources come out of the layout's floating-point sums. site/src/sent_addresses.tests has fingerprints of all 100,000 sources and commas and all 300,000 lives, and fails if a change would give a sent address, or your remembered commas, another meaning. It leaves the cards' wording free.

### Double presses

**A press is the second half of a double press if it comes within half a second of the last one's release, and within 24 pixels of where that went down.** The half second starts when the page is next drawn, so a slow device doesn't use it up. A mouse and a finger are alike, and keys never count.

- If the first half's control has gone, moved or become another, the second half does nothing, unless it still lands on that same control. Nor does a third or a fourth, until you pause or press elsewhere.
- If the first half picked a farm, the second plays that farm, wherever it lands. If it turns into a drag, it plays nothing.
- A button that stays where it is counts every press. That includes +, *Pause* and *Play*, *Its three lives*, and *Watch one* and *Watch another*, which are one button. *Watch its forty years* and *See the whole orchard* are two.
- If the first half's control hasn't moved, a quick press on its neighbor, such as the next bead or line, counts too.
- On a film's picture, a double press pauses or plays once.

### What's remembered

Only the commas are remembered, in this browser alone. The chosen farm, the filters, the zoom, the film and the sheet aren't.

- **When your commas come back, all 100,000 are just where you left them.**
- **Only a change that you make and don't call off changes what's remembered.** Opening the page and looking around never does, even at an address that someone sent.
- Each change, by any means, replaces what was remembered with all the commas as they then lie. So a change at an address that someone sent you keeps their moves in place of yours, and *Put back* leaves nothing to bring back.
- A drag is a change only once it's let go somewhere new, and a key that moves the comma meanwhile is part of it. Escape, an interrupted touch or putting another copy on the desk calls it off. That leaves what's remembered as it was, and so does letting go where it began.
- They come back only when the address names no copy and has no moves. A copy or a move that can't be read doesn't count. Any other address shows the clerks' commas with just its own moves, and the page always writes a copy into its address.
- When they come back, the line that would count the changed lamps says how many, as *Put back* counts them. The address then holds them, so a reload opens it like any other. Like an address's, they take about 5 ms each to make.
- A tab that's already open doesn't follow another, even if it's reloaded. The last change is the one remembered, whichever tab made it.
- If the browser won't keep a change, the earlier commas are forgotten too, since they aren't where you left them. If any part of what it kept can't be read, none comes back. Neither shows an error.

### The sheet

It has a column for each reading, with the farm as it stands in 1928, and a row for each part of the story that any of the three lives has. A card that's the same in all three is shown once. On a narrow screen a row's cards are stacked, each under its sentence.

- **It tells the truth.** Once you move the comma to a column, the film has just that column's cards, and just as many farms have gained and lost each thing as its forecast said.
- **Looking changes nothing.** Opening and closing it leaves every comma, filter and count, the view of the orchard and a film's place as they were.
- A forecast covers this copy and all its descendants, as their commas now lie. Every number counts farms, and only the line about farms lit and dimmed heeds the filters.
- Pressing a card of the present life plays the film from that card, even if it was paused.
- A film waits silently under the sheet, and moves meanwhile keep its place, as in a paused film.
- The focus goes to the sheet when you open it, back to *Its three lives* when it's closed from within, and to *Pause* when a card is pressed.
- *Close*, Escape or a second press of *Its three lives* closes it. So does whatever starts a film, seeks in one or leaves one. A bead starts its farm's film if another is under the sheet, so it closes the sheet then, and not otherwise.

### A film's place

When the watched farm's comma changes, its film stays in the same part of the story, at the same moment of its card or its action. Scenes that stand in for one another are one part: the scheme paying or failing, the tree saved or lost, the funeral or the dance, and the three answers to the knock.

- If the new life has no such part (no room given, or no replanting), the film shows the start of the next scene that it has.
- A playing film plays on, a paused one stays paused, and one that has ended stays at its end.
- Until the film plays on or you seek, further moves keep to the part that you were in at first. So in a paused film, moving back shows the very same frame.

### Taking back several moves

A move carries every descendant's comma along, so the order can matter. This much is promised, and proved for any moves:

- **Last first** always restores every comma, if each goes to where it was just before that move.
- **Ancestors first** always does too, if each moved comma goes to where it began. Copies that don't descend from one another can be taken in either order.
- **In any other order,** putting each moved comma once where it began restores them all just when each is put back while the comma of the copy that it was made from is where *it* began.

For instance, move No. 21 and then its ancestor No. 7 to after Ann, which carries 21 on to after Mary. Put 21 back after Lee and then 7, and 21 is carried to after Mary again. The page then offers to *Put back 1 comma*. That button needs no order, since it goes straight back to the clerks' commas.

## Where the brief was silent

- The comma has three places: after Mary, after Ann and after Lee. One after “to” or “and” would name the same heirs as one after Lee, so those are left out.
- A clerk who slips moves the comma one or two places on from where he found it, going round, and does so whatever he's given. That's why a move changes *every* descendant, even one past a slip or one whose comma you had moved yourself.
- A room counts as given to “someone left out” if any heir gives it to one of the family who didn't inherit. Rose takes in strangers too, whom only her own search finds.
- A pear tree that's replanted hasn't survived. A steward who dies keeps their lamp, since Rose goes on lighting it.
- Where there are two grown heirs, one runs the farm, and the card that announces the scheme says what the other thinks of it.
- The puppets' names are at least 10 pixels high on any screen, and never overlap. In a low frame, the picture rises a little to make room for them above the controls.
- If the device asks for reduced motion, there are no flights, ripples or flicker.

## The code

| In site/src | What's there |
|-|-|
| rules/ | The will, the lineage of copies, each farm's fate and scenes, the filters and the forecast. Its proofs/ has the lemmas |
| orchard/ | Where each copy hangs, the camera, and the painting of branches, specks and cameos |
| film/ | The title cards, the staging, the puppets and scenery, the projector and the score, and the sheet's rows and stills |
| state/ | The page's vars, and what changes them |
| views/ | The markup and its styles |

It uses Stet's look, icons, combobox, tooltips, gestures and zoom buttons. The search is made of the combobox's pieces, since a whole `Combobox` doesn't say where its arrows are. These parts were left:
- `data_table` has a label over each column and a cell for each field. The sheet has pictures and forecasts in its head, cards that span three columns, and nothing to sort, filter or select.
- `dialog.Sheet` is modal, and the desk and the side panel have to go on working beside this one.
- `storage.slot` keeps a value the same in every tab, and here an open tab mustn't follow another.
- The gestures' `Taps` hears only taps that are over, and a second half has to be stopped as it goes down. Stet's own guard against double presses lets one through to the sentence, the canvas, and a button whose job has changed.
- `Zoomable` scales a finished picture, and this one has to be painted afresh at each zoom.
- Toasts would pile up during a drag, so one line on the canvas says how many lamps changed.
- Shortcuts would have only Escape to list, since the other keys belong to the control that has the focus.
- Tabs aren't needed for the side panel, which follows whether a film is showing.
