# Left a Bit

A puzzle in a web page. It's the night of the big match, every television in the street shows snow,
and there's a helper on every roof. Pick an open window and shout left or right. Everyone who hears
turns his aerial one notch, by his own idea of left. Get every screen clear at once, in as few
shouts as you can.

There are twelve streets, and a new one for every night. Click a house and then a shout, or press
its door number and then ← or →. "Keep going", or Shift with an arrow, shouts until the picture
comes. Undo and hints cost nothing. Your best results and your games in progress are kept in the
browser. To share a street, send its address. An address that names no street changes to that of the
first one you haven't won, or of tonight's once you've won all twelve. You can also build a street
of your own, and send its link to a friend.

    stet run --watch       # serves it at http://127.0.0.1:8080
    stet test --scripts    # needs Node 22.15 or later, and Chromium
    stet release           # writes the site to site/dist, which works from any folder

It's written in Stet, whose pages are experimental. It has been tried only in Chromium.

## The rules

From the brief:

- Every helper who hears a shout turns exactly one notch, however many times it reaches him.
- A household with a clear picture shuts its window, and its helper repeats shouts to the next roof.
- Who relays is decided by the pictures before the shout.
- A screen is clear only when its aerial points at an unblocked transmitter.

Where the brief is silent:

- Left is anticlockwise for a helper with his back to you, and clockwise for one who faces you.
- A shout reaches its own roof and next door. Gran's reaches only her own, and the megaphone carries
  two doors. A relay goes one roof each way, and repeats the word that was shouted.
- Nobody can shout from a shut window. Its helper still obeys, so the picture can be lost again, and
  the window then opens.
- An aerial has eight notches, and points at a transmitter when it's on the notch nearest to that
  bearing. The dial is drawn with that notch on the true bearing, unless that would bring two
  transmitters' notches within 25 degrees. Those two are then drawn that far apart. A third notch
  between two transmitters' can be about 23 degrees from each.
- Where two transmitters share a roof's notch, it's green if either is unblocked, and the aerial and
  the beam are drawn to an unblocked one.
- A transmitter is blocked if the straight line to it touches a landmark's rectangle.
- Par is the fewest shouts that win. It earns three stars, up to three more shouts earn two, and any
  other win earns one. A win by hints earns its stars like any other.
- Any night can be played, even a future one, and its win counts.
- Undo goes back as far as 1,000 steps, and a Restart is one of them.
- A saved result that's damaged, or under par, counts as no result, and the others are kept. If a
  name is repeated, its last entry counts. If the saved text can't be read at all, the page starts
  afresh and the next win puts that text aside, under `left-a-bit.progress.unread`. Text that isn't
  JSON is only put aside, and never searched for results.
- Of two wins in two tabs at the same instant, one may be lost.

Keep going:

- "Keep going left!" and "Keep going right!" turn the picked house's aerial by that word as far as
  the first notch that gives it a picture, past any blocked one. With no window picked, or a shut
  one, they do nothing.
- A press is the ordinary shout, made once for each notch, so it counts from one to seven. It's
  saved, lists a built street and wins as those shouts would.
- Who hears is decided afresh at each notch. A neighbour relays only while he has a picture, so a
  helper beyond him may turn for just part of the press.
- One Undo takes back the whole press, and one Redo makes it again. It's one of Undo's 1,000 steps.
  After a break, Undo takes its shouts back one at a time.
- The aerials are seen to go round the way that they were turned, even the long way, and the speech
  bubbles have the new words. That's over within two seconds, and the next move needn't wait. A
  win's fanfare and fireworks go on as they do after any shout.
- A hint never suggests it, and a held key makes just one press.

A game in progress:

- Every street and every night keeps its own game, as it stands after each shout, Undo, Redo or
  Restart. Just opening a street saves nothing.
- However you come back to it, the count of shouts and every aerial are as you left them. No window
  is picked, no hint shows, and nothing is acted out or sounded.
- Undo then takes those shouts back one at a time. What Redo held, and a game that Restart dropped,
  aren't kept.
- A game that's won, or has no shouts, isn't in progress, so its street opens afresh. A win counts
  the shouts from before and after a break.
- Streets says how many shouts in each game is, tonight's included. For the street on show, that's
  this tab's own game.
- A saved game that's damaged, has a shout that its street would refuse, or is already won is
  ignored whole, and nothing else is lost. No saved game gives you a star or costs you one.
- A tab's game never changes because of another tab. If two play the same street, the one that moved
  last is kept.
- If the browser won't store anything, the game still plays. After a move that can't be saved, its
  street opens afresh, and not at an earlier position.
- If the storage is too full for a win, saved games are dropped until it fits, the oldest night's
  first. If it never does, they all stay as they were, and the page says that it couldn't save. A
  built street's win includes its entry in Streets.

Building:

- There's one draft, at first a copy of street 1 named "My street". "Build a street", in Streets,
  opens it. "Change this street" copies the puzzle on show over it, at its start and with its name.
- That first asks "Replace your draft “NAME”?", about the draft as it is now, whichever tab made it.
  Cancel has the focus, and it, Escape and Back change nothing. If another tab renames the draft
  meanwhile, the question is asked afresh with the new name.
- There's no question if the draft has the name, houses and sky of the first one, or of the puzzle
  on show. Names are compared as they're shown, and landmarks in any order.
- Houses are added and removed at the right. A new one faces away, with an ordinary voice and its
  aerial up. Removing one moves whatever is then past the limits back to the nearest place inside.
- Transmitters and landmarks are dragged, or moved by their arrow buttons or the arrow keys, which
  go 10 units at a time, or 1 with Shift. A new one goes where it's furthest from the others.
- Undo and Redo cover this visit's edits, copying included. A drag is one step, and so is a spell of
  typing, or a held key that moves a piece. On a list such as "Aerial starts", each change is a step.
- The draft is saved after each edit, playable or not. A damaged one starts afresh. If another tab
  changes it, this tab follows and forgets its Undo, which would erase the other's work.
- The verdict is the first of these that's true: a house can't get a picture (it names the lowest),
  every screen is clear already, the street can't be cleared, or its par. Only a par allows Play and
  Copy link. While the par is being worked out, there's no verdict.
- Building changes no game or result. Coming back from the builder is like coming back from another
  street. If the browser won't store anything, the builder says so, and building and links still
  work.

The limits allow all twelve streets and every night. They're in the picture's units, in which a
street is 170 wide for each house and 60 more, and the hillside is 316 from the top.

| What | Limits |
|-|-|
| The name | Up to 30 characters (Unicode code points), and no control characters. It's shown as plain text, and a blank one is "My street" |
| Houses | One to six. An aerial is 392, 404 or 416 from the top. A copied house keeps its height, and a new one has 404 |
| Transmitters | Crow Moor, Beacon Hill or both. A lamp is at least 60 from each end of the street, and from 70 to 180 from the top, so its mast stands on a hill and its name is in the picture |
| Landmarks | Up to three, of any kinds, and wholly between the street's ends. Buildings stand on the hillside. A blimp's top is from 60 to 240, which keeps it off the dials |

Pieces may overlap, since three gasholders have to fit behind one house. The narrower landmark is
drawn in front, and the transmitters' names move apart.

A built street:

- It plays like any other, but never counts toward the 36 stars. Its result offers "Change this
  street" in place of a next street.
- Its address holds the whole street and its name, and no par. If that part is cut short, has a
  character wrong, breaks the limits or gives a street with no par, the page says "That link doesn't
  hold a playable street", and goes where an address with no street does.
- Its best and its game go by its houses and sky, whatever its name, and whatever order its
  landmarks were added in. Any other change makes another puzzle.
- Streets lists each one on which you've shouted, the latest shout first, with the name and the par
  that it had then. An entry that's damaged is left out until the next shout there.
- Forget asks first, and removes that street's entry, best and game. If it's on show, it starts
  afresh. Another tab that has it open keeps its own game, and lists it again if it saves that.

For its first 0.6 seconds, Forget's or Replace's question ignores a tap or a click on its yes, and
stays open. Cancel and the keyboard work at once.

The window:

- From 320 pixels wide and 256 high, nothing scrolls sideways, and each house of street 12 is at
  least 36 pixels wide.
- One that's under 568 pixels both ways, or under 320 high, may have to be scrolled down.
- With the browser's text at up to 24 pixels, every screen and dialog still fits across. The text
  stays larger, and any window may then have to be scrolled down.

Sound:

- Nothing that the sound does can stop or change a game, and a muted page is silent.
- If the browser refuses to start the sound, or suspends it, the game goes on in silence. Each shout
  asks for it again, and is heard if the browser agrees within half a second, and before the next
  shout. Otherwise it's never played.
- Mute, in any tab, cuts off a shout that's still sounding, and so do a suspension and leaving the
  page.

Known limits:

- A game that can't be saved gives no warning.
- Streets doesn't list an earlier night's game.
- A browser that's killed may lose its last saves.
- No speech bubbles show with reduced motion.

## What's proved

These hold for every street and every position. They're about the game's rules, and the text that it
gives the browser to save. The buttons and keys, the drawing, and what the browser really keeps are
only tested.

**Shouts and screens**

- A shout is taken from any open window, and from no other. One that's refused changes nothing.
- Just those helpers hear who are in earshot, or at the end of an unbroken chain of houses that were
  clear before the shout. Each of them turns one notch, and no other aerial moves.
- Earshot is the same roof for Gran, one door for an ordinary voice and two for the megaphone.
- Left is anticlockwise from behind. The other word, or the other way of facing, reverses that.
- A screen is clear just when its aerial is on the notch nearest to a transmitter that nothing
  blocks, and the game is won just when every screen is clear.
- The transmitter that a clear screen is said to receive is at that notch, and unblocked.
- A line of sight is blocked just when some point of it is in a landmark's rectangle.

**Keep going**

- A press is taken just when an open window is picked, and otherwise changes nothing.
- It always ends, after one to seven shouts of that word from that window, and the picked aerial
  turns a notch for each. Those are ordinary shouts, so all of the above holds for each one.
- It ends at the first notch that gives the picked house a picture.
- One Undo straight after a press puts back the count and every aerial, and one Redo then makes the
  whole press again.

**Pars and hints**

- Every street, a night's or a built one included, can be cleared in par, and in no fewer shouts. A
  night's par is from 5 to 8, and a built street's is at least 1, whatever its link says.
- A hint is the first shout of a shortest win from the game as it stands, and its count is that
  win's length. Its window stays picked for as long as it stands. It says that there's no way just
  when there's none.
- The solver always ends, and can't panic unless the browser runs out of memory or stack.

**Undo, Restart and saving**

- A new or restarted game has no shouts, and every aerial at its start.
- After any Undo, Redo, Restart or change of street, the game belongs to the street that's open, and
  its aerials are where its shouts put them.
- Undo straight after a shout takes it back, and Redo then makes it again. Undo straight after a
  Restart brings back any shouts that it dropped.
- Only a shout, Undo, Redo or Restart saves a game or lists a street, and only a shout records a
  win. Keep going counts as a shout here.
- Otherwise, the game changes what's saved only for the draft, for Mute and for Forget, which only
  follows a yes.
- A win can't be recorded unless its shouts really clear its street.
- Each puzzle's best and game are saved under a key of its own. Two built streets share a key only
  if they have the same houses and sky, and renaming one keeps its key.

**Games in progress**

- A saved game opens with the same shouts and aerials. A game that's won, or has no shouts, isn't
  saved, and its street opens afresh.
- However a saved game is damaged, its street opens with all the shouts that it lists, or with none.
  They're taken just when they can all be made there and don't win.
- A street opens with no window picked and no hint.
- Saving a game can't touch the results or another puzzle's game. Saving a win can drop other games,
  and it's only tested that it does so just when the storage is full and the win is then saved.

**Results**

- Stars follow par as above.
- A saved number that's under par is never given as a best. The proof leaves out the list of built
  streets.
- Recording a win leaves the better of it and the old best, and changes no other puzzle's result.
- Saved results all read back. If some are damaged the others are kept, as long as the whole is
  still a JSON table with no name repeated.
- Forgetting a built street removes its result, and no other puzzle's.
- A street's number or a night's date, once written out, reads back as that puzzle.

**Building and links**

- No edit, link or saved text can give a draft whose houses or sky break the limits. A name's limits
  are checked each time that one is set.
- A copy replaces the draft only after a yes, or when the draft has the name, houses and sky of the
  first one or of that copy. That this is the latest draft of any tab, and that the question names
  it, are only tested.
- A verdict is the first of the four that's true of the draft as it stands, and never an earlier
  draft's. A draft that has a par can be played, at that par.
- A link's code, the part after `?built=`, reads back as the very draft that it was made from, name
  included. No other code reads as that draft.
- A code that's cut short, or has any one byte changed, is refused.

The proofs about a night assume that the search for its street ends. Those about a code assume that
writing and reading it don't panic.

## What's only tested

- Where a longer run of Undo and Redo goes, and Undo after a break. They're compared with a plain
  list of positions.
- That the page saves a game after every move and at no other time, reads the right one however you
  come back, and lists it in Streets. So are two tabs, and a storage that's full or refuses. A save
  that has been changed into another playable game can't be told from one that was played.
- That a win which can't be saved costs no game, and says so. A script tries a real storage with
  more and more room. A game could still be lost if another tab took its room in that same instant.
- That a question ignores a hasty yes, and that Cancel changes nothing.
- That Keep going's buttons and keys make a press, and how it's acted out. A script winds the real
  animations through the longest press with the longest relay, and checks the way that each aerial
  goes and when it's all over.
- The sound. Page tests answer for the browser, with refusals, suspensions, late answers and Mute in
  any order. A script has each call of the real Web Audio throw, and measures what comes out.
- Reading saved results in which a name is repeated.
- That the page records every win, and that the few lines in saved.stet keep and read the results as
  above, over a reload, in a second tab and with a damaged entry.
- That links name the right street, that the page follows its address, and that the result and the
  speech bubbles go when their position does.
- That a night's street is the same for everybody, and doesn't change. One night is pinned house by
  house, in the page too, and all of 2027 by a checksum.
- That the search for a night's street ends. It tries streets until one has a par from 5 to 8.
- What each edit does within the limits, that the limits allow every existing street, the builder's
  Undo and Redo, and that the draft is saved, over a reload and in two tabs.
- That the page puts the code in its link and its address, says when one is refused, and offers Play
  only with a par. One code is pinned, so that links which have been sent keep their meaning.
- That the order of a street's landmarks doesn't change its key.
- The list of built streets, and that Forget removes the right entry and game. The list shows the
  par that was saved with an entry. A checksum catches damage to that, but not a forgery, which
  would be put right by the next shout there.
- That markers keep off faces, notches and each other, and beams off names, on generated streets.
- Dragging, by mouse and finger. A script drags on the slowest street to solve, and opens Streets
  with fifty of those.
- Where each aerial stands in the picture, which the claims about sight take from the code.
- The page: that it draws the game as it stands, and its words, buttons and keys.
- That it fits its window. Scripts measure every screen and dialog at over a hundred sizes, and
  again with text of 18, 20 and 24 pixels.

The claims could share a mistake with the code, so model.tests has the game over again, with none of
the program's rules. It's compared with lines of sight, shouts, Keep going, the twelve pars, a month
of nights, and the solver on generated streets of up to six houses.

Other animations were checked by hand. A test counts the notes that a shout makes, but nobody has
listened to them. Tests read what a screen reader is given, but nobody has tried one.

## The code

It's all in site/src. The scripts in test/ drive the built site in Chromium, for what a page test
can't make a browser do.

| Files | What they hold |
|-|-|
| sight, street, shouting, game, progress | The rules, and their claims |
| plans | What a list of shouts does, as the claims put it |
| position, solver, hint | The search for the fewest shouts |
| level, levels, nightly, puzzle | The puzzles |
| play | The puzzle on show, and what a player can do to it |
| unfinished | A game in progress, as it's saved |
| limits, draft, workshop, verdict | A street that's being built, its Undo, and what's said of it |
| seal, link, built, listing | A built street's code, its puzzle, and its entry in Streets |
| drafting, builder/ | The builder's state, and its screen |
| session, saved, keys | The page's state, and what changes it |
| proofs/ | The longer proofs |
| app, controls, result, directory, help, popup, question, stars, wording | The page around the picture |
| scene/ | The picture |
| echo, tune, sound, speaker | When each part of a shout is shown, and how it sounds |

A night's street is built from its date and the five-house streets in levels.stet. Changing those
changes every night, including ones that people have saved, begun or shared, and fails
nightly.tests.

A built street's link and key are made in link.stet, from the order of the cases of Facing, Voice
and Landmark. Changing that order, or narrowing a limit, breaks links that people have sent.

Of Stet's parts, it uses the look, icons, widgets/dialog, widgets/shortcuts, widgets/tabs and
extra/undo. It leaves extra/zoomable, because a shout affects the whole street, which has to stay in
view, and because its arrow keys are the shouts here. It leaves toasts and tooltips, because one
line of advice stays above the buttons, and works on a touch screen too, and a refused link's notice
has to last as long as the street that stands in for it. It leaves extra/sortable's dragging and
extra/gestures, because a finger has to move a piece at once, and nothing is reordered, panned or
zoomed.
