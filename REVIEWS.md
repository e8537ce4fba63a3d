# Reviews

## 2027-01-09, at 3f7e0e4

I found two small faults in the drawing, and none in the rules, the scores or what's saved. "2L" is
"Left a bit!" from No. 2. A small letter keeps going, so "5r" is "Keep going right!" from No. 5.

### What I tried

All of it was on the built site in Chromium. I didn't listen to the sound or try a screen reader.

- About 10,000 random picks, shouts, Keep goings, Undos, Redos, Restarts, hints and reloads, on 201
  random built streets. The aerials, windows, count, par, hint and best always matched a model that
  I wrote separately. Another 104 links to streets with no par were all refused.
- The presses of the ticket's cases 1, 2, 4, 5 and 6, a double tap, held keys, keys behind a dialog,
  and 1,100 moves followed by Undo to its limit. I also filmed presses, and moves made during one.
- Two tabs, Back to a page that the browser kept, and a storage that's full or refuses.
- Odd addresses, the ends of the calendar, names with markup, emoji and right-to-left text, Undo in
  the middle of a drag, and replacing the draft and getting it back.
- Sixteen pages at twenty sizes of window, from 320 by 568 and 568 by 320.

### Bugs

1. **After a refused link, the Keep going buttons don't fit a short window.**
   - Input: with nothing saved, open `?built=x` in a window of 568 by 320.
   - Right: all the controls are in view. The ticket says that they fit a short window, and
     README.md allows scrolling only in one that's under 568 pixels both ways.
   - Seen: the bottom 8 pixels of both buttons are out of view, and the page scrolls by 16. At 568
     by 512 it's 4 and 13. The buttons can still be pressed, and `?street=1` fits both windows.

2. **Two notches can be drawn less than 25 degrees apart.**
   - Input: look at No. 2's dial at
     `?built=003c0445fcf7WyJEaWFsIixbWzQwNCw0MDQsNDA0XSxbMTUwMDkwLDEwNDIwMDkwXSxbXV1d`. It has
     three houses, and lamps at 150, 90 and 420, 90.
   - Right: README.md says that notches which would come within 25 degrees are drawn that far apart.
   - Seen: the up notch is 23.2 degrees from the green one on each side. Play isn't affected.

### For the owner to decide

I saw each of these. No rule forbids them, but they could hurt or puzzle a player.

1. **Should "Change this street" ask before it replaces the draft?** Build a five-house draft, open
   a friend's link and win it. "Change this street" has the focus, where "Next street" usually is,
   so Enter replaces the draft with no warning. Undo brings it back, but after a reload it's gone
   for good.
2. **Should games be dropped for a win that still won't fit?** Shout 1R on street 3 and 1L on
   street 4, fill the rest of the storage with other data, and win the first draft by 2l. Both games
   are deleted, and the win isn't saved either. The page says only that changes couldn't be saved.
3. **Should the page say when a game can't be saved?** On street 12, shout 2R 1L, fill the storage
   and shout 4L. Nothing is said, and a reload gives Shouts 0. A win or a draft gets a warning.
4. **Should Streets list an earlier night's game?** Shout once on yesterday's night. The game is
   kept, but Streets doesn't show it. So a game that's left over midnight is found only by its
   address, or by winning tonight's and choosing "The night before".
5. **May the drawn aerial swing past its picture?** On street 12, make 5r, Undo and Redo. The Redo
   draws it 28 degrees past the green notch, which is over half a notch, before it settles.
6. **Should a quick second press show both turns?** On street 12, make 5r and, half a second later,
   6l. No. 5 is turned six notches clockwise and three back, but is seen only to go clockwise.
7. **Should speech bubbles show with reduced motion?** With that setting, 5r on street 12 shows
   none.

## 2027-01-09, a second review, at d2d6947

I looked where the review above didn't, and didn't repeat its findings. I found one bug that stops
play in a small window, and two slight ones. None is in the rules, the scores or what's saved.

### What I tried

All of it was on the built site in Chromium. I didn't try a real phone or a screen reader.

- About 2,000 random edits, Undos, Redos and reloads in the builder. The saved draft, settings,
  green notches and verdict always matched a model that I wrote separately.
- Emulated touch: drags with one finger and two, a cancelled drag, and double taps. Also typing in
  a full name, Japanese input, held Enter, Caps Lock, and French and Russian keyboards.
- Going offline, a site in a subfolder, a new release under an open tab, Back to a draft that
  another tab had changed, a full storage that's then freed, and a browser that's killed.
- Four time zones and languages, over 1,400 nights, and the slowest street on a slowed processor.
- Windows under 568 pixels both ways, large text, forced colors, and the accessibility tree.
- About 5,500 L and R markers on the twelve streets. Each was nearest to its own dial and notch.
- The sound, measured but not heard. The longest press and a burst of presses don't clip.

### Bugs

1. **In a narrow window that's wider than it's tall, the street is too small to play.**
   - Input: open `?street=12` in a window of 360 by 340, about half of a phone's split screen. Or
     try 320 by 256, which is a screen of 1280 by 1024 at 400% zoom.
   - Right: the street can be read and its houses tapped. README.md says that the page fits windows
     from 320 pixels wide, and that one this small may only have to be scrolled down. At 360 by 361
     it does that, and the street is 360 pixels wide.
   - Seen: the whole street is 48 pixels wide, in the bottom left corner, with houses of 8 and
     dials of 5. At 320 by 256 the whole street is 8 pixels wide, and at 412 by 400 it's 100.
     No scrolling helps.
   - Also: `?builder` at 320 by 300 scrolls sideways, with Play running off the right edge.

2. **In the builder, a key that's held on a list makes several steps of Undo.**
   - Input: in the first draft, focus "Aerial starts" and hold ↓ until it goes from "Pointing down
     and right" to "Pointing up and left". Press Undo.
   - Right: "Pointing down and right". README.md says that a held key is one step.
   - Seen: "Pointing left". It takes four Undos to get back.

3. **Forget's question cuts off a long name.**
   - Input: at 320 pixels wide, name the first draft "Llanfairpwllgwyngyllgogerychwy". Play it,
     shout 2L, and choose Forget in Streets.
   - Right: the name wraps, as it does in Streets. It's within the 30 characters, and README.md says
     that the page fits from 320 pixels.
   - Seen: the name's end is out of view, and the question scrolls sideways by 68 pixels. Its
     buttons still work.

### For the owner to decide

I saw each of these. No rule forbids them, but they could hurt a player.

1. **Should a win outlast a browser that's killed?** Shout 2R on street 12, and seven seconds later
   win street 1. Twenty seconds after that, kill Chromium and start it again. The win is gone.
   Stet's guide says that a minute of saves can go this way, and README.md doesn't mention it.
2. **Should another tab be able to wipe out the draft that's on show?** Add two houses and a blimp
   in the builder. In a second tab, choose "Change this street" on street 3, and close that tab. The
   first now shows Earshot Terrace with Undo disabled, so the draft is gone for good. README.md
   gives this rule, and it's another way to the loss in the first review's question 1.
3. **Should a slow double tap get past Forget's question?** At 390 by 664, the red Forget can come
   up under the finger that tapped Forget in Streets. A second tap 0.35 seconds later removes the
   street, its best and its game. One after 0.2 seconds is ignored.
4. **Should the controls fit with larger text?** With the browser's text at 24 pixels and a window
   390 wide, most of Hint is off the right edge, and the page scrolls sideways. So it does with text
   of 20 pixels in a window 320 wide.
