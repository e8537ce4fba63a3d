# Left a Bit

Left a Bit is a puzzle that you play in a web page. It's the night of the big match, the televisions
in the street show snow, and there's a helper on every roof. You pick an open window and shout left
or right. Every helper who hears turns his aerial one notch, by his own idea of left. You win when
every screen is clear at once, and the fewer shouts that takes, the more stars you earn.

There are twelve streets, and a new one for every night. You can also build a street of your own.
To share any street, send its address. Your results and games are kept in your browser.

## Run it, and win street 1

You need Stet, the language that it's written in, and Node 22.15 or later. Run this in the project's
folder:

    stet run --watch

1. Open http://127.0.0.1:8080/?street=1. Each roof has a dial, whose green notch gives a picture.
2. Click the middle house, No. 2. The page says "No. 2 will be heard on roofs 1 to 3."
3. Click "Left a bit!" twice. All three aerials reach their green notches, and the page says "In
   time for kick-off!" and gives you three stars.

On a keyboard, that's 2 and then ← twice. "Keep going", or Shift with an arrow, shouts until the
picture comes. Undo and hints cost nothing.

## What's proved, and what's only tested

**The game's logic is proved,** for every street and every position. That covers what a shout does,
what counts as a win, the pars and hints, the limits on a built street, and the text that's saved or
put in a link. The proofs about a night assume that the search for its street ends. Those about a
link's code assume that writing and reading it don't panic.

**The page is only tested.** That covers its buttons, keys, words, drawing, layout and sound, and
what the browser really keeps. So it's only tested that the page draws the game as it stands,
records every win, and saves and reads the right things, over a reload, in two tabs and in a storage
that's full or refuses. Each rule below is listed as one or the other.

The claims could share a mistake with the code, so model.tests has the game over again, with none of
the program's rules. It's compared with lines of sight, shouts, Keep going, the twelve pars, a month
of nights, and the solver on generated streets of up to six houses.

**Some things are neither.** Stet's pages are experimental, and this one has been tried only in
Chromium. Nobody has listened to the sound or tried a screen reader, though tests read what each is
given. Only Keep going's animations are tested, and the others were checked by hand.

    stet prove             # proves the claims
    stet test --scripts    # runs the tests, which need Chromium
    stet release           # writes the site to site/dist, which works from any folder

## The rules

### Shouts and screens

These are proved:

- A shout is taken from any open window, and from no other. One that's refused changes nothing.
- A shout carries to its own roof and next door. Gran's reaches only her own roof, and the megaphone
  carries two doors.
- A household with a clear picture shuts its window, and its helper relays the word that he hears
  one roof each way. Who relays is decided by the pictures before the shout.
- Every helper who hears turns exactly one notch, however many times the shout reaches him, and no
  other aerial moves. A relay obeys too, so he can lose the picture, and his window then opens.
- Left is anticlockwise for a helper with his back to you, and clockwise for one who faces you.
  Right is the other way.
- An aerial has eight notches. A screen is clear just when its aerial is on the notch nearest to the
  bearing of an unblocked transmitter, and it's such a transmitter that the screen is said to
  receive. The game is won just when every screen is clear.
- A transmitter is blocked just when the straight line to it touches a landmark's rectangle.

These are only tested:

- Each aerial is drawn where the rules have it. The claims about sight take its place from the code.
- A transmitter's notch is drawn on its true bearing, unless that would bring it within 25 degrees
  of the other transmitter's. Those two are then drawn that far apart. A third notch between two
  transmitters' can be about 23 degrees from each.
- Where two transmitters share a notch, it's green if either is unblocked, and the aerial and the
  beam are drawn to an unblocked one.
- The L and R markers keep off faces, notches and each other, and beams keep off names.
- The result and the speech bubbles go when their position does.

### Keep going

These are proved:

- "Keep going left!" and "Keep going right!" repeat that shout from the picked window, as far as the
  first notch that gives its house a picture, past any blocked one. With no window picked, or a shut
  one, they do nothing.
- A press counts as from one to seven ordinary shouts, one for each notch. So a neighbour relays
  only while he has a picture, and a helper beyond him may turn for just part of the press.

These are only tested:

- A press is saved, lists a built street and wins as those shouts would, with the same fanfare and
  fireworks.
- The aerials are seen to go round the way that they were turned, even the long way, and the speech
  bubbles say to keep going. That's over within two seconds, and the next move needn't wait.
- A hint never suggests it, and a held key makes just one press.

### Pars, hints and Undo

These are proved:

- Par is the fewest shouts that win, and every street can be cleared in par. A night's is from 5 to
  8, and a built street's is at least 1.
- Par earns three stars, up to three more shouts earn two, and any other win earns one.
- A hint is the first shout of a shortest win from the game as it stands, and gives that win's
  length. Its window stays picked while it shows. It says that there's no way just when there's none.
- The solver always ends, and can't panic unless the browser runs out of memory or stack.
- A new or restarted game has no shouts, and every aerial at its start.
- Undo straight after a shout or a press of Keep going takes all of it back, and one Redo makes it
  again. Undo straight after a Restart brings back the shouts that it dropped.
- After any Undo, Redo, Restart or change of street, the game belongs to the street that's open, and
  its aerials are where its shouts put them.

These are only tested:

- A win by hints earns its stars like any other.
- Undo goes back as far as 1,000 steps, where a shout, a press and a Restart are one each. Longer
  runs of Undo and Redo are compared with a plain list of positions.

### Addresses and nights

It's proved that a street's number or a night's date, once written out, reads back as that puzzle.
These are only tested:

- The page follows its address, and its links name the right street. An address that names no street
  changes to that of the first one you haven't won, or of tonight's once you've won all twelve.
- Any night can be played, even a future one, and its win counts.
- A night's street is the same for everybody, and doesn't change. One night is pinned house by
  house, and all of 2027 by a checksum. The search for it tries streets until one has a fitting par.

### What's saved

These are proved:

- Only a shout, Undo, Redo or Restart saves a game or lists a street, so just opening one saves
  nothing. Only a shout records a win, and only if the shouts really clear the street. Nothing else
  changes what's saved, apart from the draft, Mute and Forget.
- Every puzzle has its own best and its own game. Saving a game can't touch the results or another
  puzzle's game.
- Recording a win leaves the better of it and the old best, and changes no other puzzle's result.
- Saved results all read back. One that's damaged, or under par, counts as no result, and the others
  are kept. The proof needs the whole to be a JSON table with no name repeated, and leaves out the
  bests in the list of built streets.
- A saved game opens with the same shouts and aerials, no window picked and no hint. A game that's
  won, or has no shouts, isn't in progress, so its street opens afresh.
- A saved game that's damaged, has a shout that its street would refuse, or is already won is
  ignored whole. One that has been changed into another playable game can't be told from a real one.

These are only tested:

- A game is saved after every move, and is as you left it however you come back. Nothing is then
  acted out or sounded, and a win counts the shouts from before and after the break.
- After a break, Undo takes the shouts back one at a time, even those of a press. What Redo held,
  and a game that Restart dropped, aren't kept.
- No saved game gives you a star or costs you one, and a damaged one loses nothing else.
- Streets says how many shouts in each game is, tonight's included. For the street on show, that's
  this tab's own game.
- A tab's game never changes because of another tab. If two play the same street, the one that moved
  last is kept.
- If a name is repeated in the results, its last entry counts. If their text can't be read at all,
  it's never searched for results. The page starts afresh, and the next win puts that text aside,
  under `left-a-bit.progress.unread`.
- If the browser won't store anything, the game still plays, and building and links still work. The
  builder says that it can't keep the draft. After a move that can't be saved, its street opens
  afresh, and not at an earlier position.
- If the storage is too full for a win, saved games are dropped until it fits, the oldest night's
  first. If it never does, they all stay as they were, and the page says that it couldn't save. A
  built street's win includes its entry in Streets.

### Building

These are proved:

- No edit, link or saved text can give a draft whose houses or sky break the limits below. A name's
  limits are checked each time that one is set.
- The verdict is the first of these that's true of the draft as it stands: a house can't get a
  picture (it names the lowest), every screen is clear already, the street can't be cleared, or its
  par. A draft that has a par can be played, at that par.
- A copy replaces the draft only after a yes, or when the draft has the name, houses and sky of the
  first one or of that copy.

These are only tested:

- There's one draft, at first a copy of street 1 named "My street". "Build a street", in Streets,
  opens it. "Change this street" copies the puzzle on show over it, at its start and with its name.
- The question is "Replace your draft “NAME”?", and is about the latest draft of any tab. Cancel has
  the focus, and it, Escape and Back change nothing. If another tab renames the draft meanwhile,
  it's asked afresh. It's never asked with nothing to lose, for which names are compared as they're
  shown, and landmarks in any order.
- For its first 0.6 seconds, that question or Forget's ignores a tap or a click on its yes, and stays
  open. Cancel and the keyboard work at once.
- Houses are added and removed at the right. A new one faces away, with an ordinary voice and its
  aerial up. Removing one moves whatever is then past the limits back to the nearest place inside.
- Transmitters and landmarks are dragged, by mouse or finger, or moved by their arrow buttons or the
  arrow keys, which go 10 units at a time, or 1 with Shift. A new one goes where it's furthest from
  the others.
- Pieces may overlap, since three gasholders have to fit behind one house. The narrower landmark is
  drawn in front, and the transmitters' names move apart.
- Undo and Redo cover this visit's edits, copying included. A drag is one step, and so is a spell of
  typing, or a held key that moves a piece. On a list such as "Aerial starts", each change is a
  step.
- The draft is saved after each edit, playable or not. A damaged one starts afresh. If another tab
  changes it, this tab follows and forgets its Undo, which would erase the other's work.
- Only a par allows Play and Copy link. While it's being worked out, there's no verdict.
- Building changes no game or result. Coming back from the builder is like coming back from another
  street.
- The limits allow all twelve streets and every night.

The limits are in the picture's units, in which a street is 170 wide for each house and 60 more, and
the hillside is 316 from the top.

| What | Limits |
|-|-|
| The name | Up to 30 characters (Unicode code points), and no control characters. It's shown as plain text, and a blank one is "My street" |
| Houses | One to six. An aerial is 392, 404 or 416 from the top. A copied house keeps its height, and a new one has 404 |
| Transmitters | Crow Moor, Beacon Hill or both. A lamp is at least 60 from each end of the street, and from 70 to 180 from the top, so its mast stands on a hill and its name is in the picture |
| Landmarks | Up to three, of any kinds, and wholly between the street's ends. Buildings stand on the hillside. A blimp's top is from 60 to 240, which keeps it off the dials |

### A built street

These are proved:

- Its code, the part of its address after `?built=`, holds the whole street and its name, and no par.
  It reads back as the very draft that it was made from, and no other code does. A code that's cut
  short, has any one byte changed or breaks the limits is refused.
- Its best and its game go by its houses and sky. Renaming it keeps them, and any change to its
  houses or sky makes another puzzle.
- Forget acts only after a yes, and removes that street's best and no other.

These are only tested:

- It plays like any other, but never counts toward the 36 stars. Its result offers "Change this
  street" in place of a next street.
- If its code is refused, or gives a street with no par, the page says "That link doesn't hold a
  playable street", and goes where an address with no street does. One code is pinned, so that links
  which have been sent keep their meaning.
- It's the same puzzle whatever order its landmarks were added in.
- Streets lists each one on which you've shouted, the latest shout first, with the name and the par
  that it had then. A damaged entry is left out until the next shout there. A forged one isn't
  caught, but that shout puts it right too.
- Forget also removes its entry and its game. If it's on show, it starts afresh. Another tab that
  has it open keeps its own game, and lists it again if it saves that.

### The window and the sound

These are only tested. Scripts measure every screen and dialog at over a hundred sizes, and have
each call of the real Web Audio throw.

- From 320 pixels wide and 256 high, nothing scrolls sideways, and each house of street 12 is at
  least 36 pixels wide.
- A window that's under 568 pixels both ways, or under 320 high, may have to be scrolled down.
- With the browser's text at up to 24 pixels, every screen and dialog still fits across. The text
  stays larger, and any window may then have to be scrolled down.
- Nothing that the sound does can stop or change a game, and a muted page is silent.
- If the browser refuses to start the sound, or suspends it, the game goes on in silence. Each shout
  asks for it again, and is heard if the browser agrees within half a second, and before the next
  shout. Otherwise it's never played.
- Mute, in any tab, cuts off a shout that's still sounding, and so do a suspension and leaving the
  page.

## Known limits

- A game that can't be saved gives no warning.
- Streets doesn't list an earlier night's game.
- A browser that's killed may lose its last saves.
- No speech bubbles show with reduced motion.
- In a full storage, results that are put aside replace any that were put aside before.
- Of two wins in two tabs at the same instant, one may be lost. So may a game that was dropped for a
  win, if another tab takes its room in the instant before it's put back.

## The code

The program is in site/src, and each file's tests are beside it. site/layout.css says which layouts
there are, and which window gets which. The scripts in test/ drive the built site in Chromium, for
what a page test can't make a browser do.

| Files | What they hold |
|-|-|
| sight, street, shouting, game, progress | The rules, and their claims |
| plans, proofs/ | What a list of shouts does, as the claims put it, and the longer proofs |
| position, solver, hint | The search for the fewest shouts |
| level, levels, nightly, puzzle | The puzzles |
| play, unfinished | The puzzle on show, what a player can do to it, and its game as it's saved |
| limits, draft, workshop, verdict | A street that's being built, its Undo, and what's said of it |
| seal, link, built, listing | A built street's code, its puzzle, and its entry in Streets |
| drafting, builder/ | The builder's state, and its screen |
| session, keys | The page's state, and what changes it |
| saved/ | The results, games and entries in the browser's storage, and making room for a win |
| app, controls, result, directory, help, popup, question, stars, wording | The page around the picture |
| scene/ | The picture |
| echo, tune, sound, speaker | When each part of a shout is shown, and how it sounds |
| driving, samples, storage_keys, model (all .tests) | What the tests share |

A night's street is built from its date and the five-house streets in levels.stet. Changing those
changes every night, including ones that people have saved, begun or shared, and fails
nightly.tests.

A built street's link and key are made in link.stet, from the order of the cases of Facing, Voice
and Landmark. Changing that order, or narrowing a limit, breaks links that people have sent.

Of Stet's parts, it uses the look, icons, widgets/dialog, widgets/shortcuts, widgets/tabs and
extra/undo. It leaves extra/zoomable, because a shout affects the whole street, which has to stay in
view, and because its arrow keys are the shouts here. It leaves toasts and tooltips, because one
line of advice stays above the buttons, and works on a touch screen too, and a refused link's notice
has to last as long as the street that stands in for it. It leaves extra/sortable's dragging and
extra/gestures, because a finger has to move a piece at once, and nothing is reordered, panned or
zoomed.
