# Reviews

## 2027-01-09, of 0d4e9c4

I played the release build in Chromium, with real keys and clicks, at desktop and phone sizes.

- I rode 400 random phrases of up to 32 letters, for about 200 riders, and compared the page with a
  model written apart from it: the verdict, the letter that stops the car, the drops, the speeds,
  the wishes, and both of the mechanic's lists in order. Of those, 165 got home, 79 were single
  words that stall, and 83 needed several changes. Nothing differed. The slowest lists that I found,
  for 32 tiny words, took 0.15 s.
- I tried two tabs saving answers, full and forbidden storage, answers that were cut short or edited
  by hand, damaged links, odd punctuation, a change of rider during a ride, Back, undo, the copied
  links and the pictures.

I found three bugs, all in the page and none in the rules of the ride. No saved answer was lost.

### Bugs, worst first

1. **After Back, a reload changes the rider and loses the phrase.**
   - Input: choose rider 7, Vix, and type "weird robot dance". In the same tab, open a link such as
     `/?ride=zebra` or `/?dare=7a65627261`. Type "yard", and choose rider 3, Nan. Press Back, and
     the page shows Vix and "weird robot dance". Ride it, which pleases her, and reload.
   - Right answer: Vix and "weird robot dance", as just before the reload. README.md says that each
     tab keeps its phrase through a reload, and that a reload never changes a rider whom the player
     chose.
   - What it did: showed Nan and "yard". It does the same without the ride.

2. **Ctrl+Z after choosing a repair loses the player's own phrase.**
   - Input: type "fish and chips" on the keyboard, ride it, ask the mechanic and choose "wish and
     chips". Press Ctrl+Z, with the focus on that row or in the field.
   - Right answer: either "fish and chips" comes back, or nothing happens. README.md says that the
     lists stay until the player closes them, rides, changes the phrase in another way, changes
     rider or reloads.
   - What it did: left "wish and chips" in the field, and closed the lists, so **Put mine back** was
     gone. Pressing Ctrl+Z again brings nothing back.

3. **After the caret moves, the suggestions are for another word, and picking one overwrites it.**
   - Input: type "wild goos chase", click inside "goos", and then click the suggestion "chased".
   - Right answer: ways to finish "goos", or no list. README.md says that suggestions are for the
     word at the caret.
   - What it did: went on offering "chase", "chased" and "chases", and the click made
     "wild goos chased ". Keys do it too: type "wild goose chase" and press Left six times. The
     caret is at the end of "goose", and the list is still for "chase".

### For the owner to decide

Each of these looks deliberate, and could still hurt a player.

- **Some single words are still replaced.** For Pip, "happy" gets home by "ha", "had" and "ramp",
  and "pizza" by "idea", "panda" and "pea". The ticket leaves out such rows, but no added word gets
  these home. I also count 726 such words. This is the open question in README.md.
- **A phone hides the tags on big drops.** At 390 pixels wide, "wild hens" has its tag, but "wild
  geese", "wild horses" and the opening "wild goose chase" have none while the whole track is in
  view. The count is right, but the player can't see which drops it means.
- **Damage to one saved answer costs all of them.** With the saved text cut short in its third
  answer, the page starts at 0 happy riders, and says why. The old text is set aside, but the page
  has no way to get the two whole answers back.
- **An answer that was edited by hand is believed.** With "maze" saved, Pip counts as happy,
  and offers to rebuild a ride that stalls, in place of a hint.
- **Replaced work can't be got back.** **Rebuild** overwrites the phrase in the field, and Ctrl+Z
  doesn't restore it. A second answer for a rider replaces the first.
- **Single quotation marks make a phrase unrideable.** `'wild horses'` is refused with "“'wild”
  isn't in the word list.", though double ones are ignored.
