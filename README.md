# Left a Bit

A puzzle in a web page. It's the night of the big match, every television in the street shows snow,
and there's a helper on every roof. Pick an open window and shout left or right. Everyone who hears
turns his aerial one notch, by his own idea of left. Get every screen clear at once, in as few
shouts as you can.

There are twelve streets, and a new one for every night. Click a house and then a shout, or press
its door number and then ← or →. Undo and hints cost nothing. Your best results are kept in the
browser, and a game in progress isn't. To share a street, send its address.

    stet run --watch    # serves it at http://127.0.0.1:8080
    stet test           # needs Node 22.15 or later, and Chromium
    stet release        # writes the site to site/dist, which works from any folder

It's written in Stet, whose pages are experimental. It has been tried only in Chromium.

## The rules

From the brief:

- Every helper who hears a shout turns exactly one notch, however many times it reaches him.
- A household with a clear picture shuts its window, and its helper repeats shouts to the next roof.
- Who relays is decided by the pictures before the shout.
- A screen is clear only when its aerial points at an unblocked transmitter.

Where the brief is silent:

- Left is anticlockwise for a helper with his back to you, and clockwise for one who faces you.
- A shout reaches its own roof and next door. Gran's reaches only her own, and the megaphone carries
  two doors. A relay goes one roof each way, and repeats the word that was shouted.
- Nobody can shout from a shut window. Its helper still obeys, so the picture can be lost again, and
  the window then opens.
- An aerial has eight notches, and points at a transmitter when it's on the notch nearest to that
  bearing. The dial is drawn with that notch on the true bearing.
- A transmitter is blocked if the straight line to it touches a landmark's rectangle.
- Par is the fewest shouts that win. It earns three stars, up to three more shouts earn two, and any
  other win earns one.

## What's proved

These hold for every street and every position:

- A shout is taken from any open window, and from no other. One that's refused changes nothing.
- Just those helpers hear who are in earshot, or at the end of an unbroken chain of houses that were
  clear before the shout. Each of them turns one notch, and no other aerial moves.
- The other word, or the other way of facing, turns an aerial the other way. That left is
  anticlockwise from behind is only tested, and so is how far each voice carries.
- A screen is clear just when its aerial is on the notch nearest to a transmitter that nothing
  blocks, and the game is won just when every screen is clear.
- A line of sight that's counted as free passes through no landmark. That a blocked one really does
  touch a landmark is only tested.
- Stars follow par as above, and recording a win never loses or worsens a best result.

## What's only tested

- The solver, and so every par and hint. It's compared with a slow search that plays the real game,
  on generated streets of three houses. It confirms each of the twelve pars, and a month of nights.
- That the search for a night's street ends. It tries streets until one has a par from 5 to 8.
- The page: that it draws the game as it stands, and its buttons, keys, Undo, addresses, saving, and
  fit on five sizes of screen.

Animations were checked by eye. A test counts the notes that a shout makes, but nobody has listened
to them, or tried the houses' descriptions with a screen reader.

## The code

It's all in site/src.

| Files | What they hold |
|-|-|
| sight, street, shouting, game, progress | The rules, and their claims |
| solver, levels, nightly, puzzle | The puzzles |
| session, saved, keys | The page's state, and what changes it |
| app, controls, result, directory, help, popup, stars, wording | The page around the picture |
| scene/ | The picture |
| echo, tune, sound | When each part of a shout is shown, and how it sounds |

A night's street is built from its date and the five-house streets in levels.stet. Changing those
changes every night, including ones that people have saved or shared.

Of Stet's parts, it uses the look, icons, widgets/dialog, widgets/shortcuts and extra/undo. It leaves
extra/zoomable, because a shout affects the whole street, which has to stay in view, and because its
arrow keys are the shouts here. It leaves toasts and tooltips, because one line of advice stays
above the buttons, and works on a touch screen too.
