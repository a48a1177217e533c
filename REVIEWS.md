# Reviews

## 2027-01-09, of 0d4e9c4

I played the release build in Chromium, with real keys and clicks, at desktop and phone sizes.

- I rode 400 random phrases of up to 32 letters, for about 200 riders, and compared the page with a
  model written apart from it: the verdict, the letter that stops the car, the drops, the speeds,
  the wishes, and both of the mechanic's lists in order. Of those, 165 got home, 79 were single
  words that stall, and 83 needed several changes. Nothing differed. The slowest lists that I found,
  for 32 tiny words, took 0.15 s.
- I tried two tabs saving answers, full and forbidden storage, answers that were cut short or edited
  by hand, damaged links, odd punctuation, a change of rider during a ride, Back, undo, the copied
  links and the pictures.

I found three bugs, all in the page and none in the rules of the ride. No saved answer was lost.

### Bugs, worst first

1. **After Back, a reload changes the rider and loses the phrase.**
   - Input: choose rider 7, Vix, and type "weird robot dance". In the same tab, open a link such as
     `/?ride=zebra` or `/?dare=7a65627261`. Type "yard", and choose rider 3, Nan. Press Back, and
     the page shows Vix and "weird robot dance". Ride it, which pleases her, and reload.
   - Right answer: Vix and "weird robot dance", as just before the reload. README.md says that each
     tab keeps its phrase through a reload, and that a reload never changes a rider whom the player
     chose.
   - What it did: showed Nan and "yard". It does the same without the ride.

2. **Ctrl+Z after choosing a repair loses the player's own phrase.**
   - Input: type "fish and chips" on the keyboard, ride it, ask the mechanic and choose "wish and
     chips". Press Ctrl+Z, with the focus on that row or in the field.
   - Right answer: either "fish and chips" comes back, or nothing happens. README.md says that the
     lists stay until the player closes them, rides, changes the phrase in another way, changes
     rider or reloads.
   - What it did: left "wish and chips" in the field, and closed the lists, so **Put mine back** was
     gone. Pressing Ctrl+Z again brings nothing back.

3. **After the caret moves, the suggestions are for another word, and picking one overwrites it.**
   - Input: type "wild goos chase", click inside "goos", and then click the suggestion "chased".
   - Right answer: ways to finish "goos", or no list. README.md says that suggestions are for the
     word at the caret.
   - What it did: went on offering "chase", "chased" and "chases", and the click made
     "wild goos chased ". Keys do it too: type "wild goose chase" and press Left six times. The
     caret is at the end of "goose", and the list is still for "chase".

### For the owner to decide

Each of these looks deliberate, and could still hurt a player.

- **Some single words are still replaced.** For Pip, "happy" gets home by "ha", "had" and "ramp",
  and "pizza" by "idea", "panda" and "pea". The ticket leaves out such rows, but no added word gets
  these home. I also count 726 such words. This is the open question in README.md.
- **A phone hides the tags on big drops.** At 390 pixels wide, "wild hens" has its tag, but "wild
  geese", "wild horses" and the opening "wild goose chase" have none while the whole track is in
  view. The count is right, but the player can't see which drops it means.
- **Damage to one saved answer costs all of them.** With the saved text cut short in its third
  answer, the page starts at 0 happy riders, and says why. The old text is set aside, but the page
  has no way to get the two whole answers back.
- **An answer that was edited by hand is believed.** With "maze" saved, Pip counts as happy,
  and offers to rebuild a ride that stalls, in place of a hint.
- **Replaced work can't be got back.** **Rebuild** overwrites the phrase in the field, and Ctrl+Z
  doesn't restore it. A second answer for a rider replaces the first.
- **Single quotation marks make a phrase unrideable.** `'wild horses'` is refused with "“'wild”
  isn't in the word list.", though double ones are ignored.

## 2027-01-09, a second review, of 5a0d860

The code is as it was for the review above, so its three bugs are still open. I played the release
build in Chromium, and looked where that review didn't.

- I tried the word list's search, sorting, narrowing and keys, touch, composed typing as on a
  phone's keyboard, pasted spaces and dashes, double clicks, windows from 320 pixels wide to a phone
  on its side, a refused clipboard, the real sound output, and pictures of the oddest rides.
- I made about 2,400 random clicks, keys and reloads. There was no error. The track's letters, the
  verdict, the picture's rider, the marked repair and the count of happy riders kept in step, and
  every reload kept the phrase and the rider.
- I rolled back about 20,000 stalled rides in a copy of the rules, and not in the page. No car was
  left on a slope steeper than 2 degrees, and the longest took about 24 seconds to settle.

I found one small bug. Nothing was lost, and no ride was misjudged.

### Bugs

1. **If the browser won't copy a dare, its link runs off the screen, and so does the button that
   closes the notice.**
   - Input: deny the page the clipboard. Ride "young pirates sail far from home", and press **Dare a
     friend**, in a window 390 or 1,280 pixels wide.
   - Right answer: the whole link in view, in a notice that can be closed. The notice says "so here
     it is", and it's the only way left to get the link.
   - What it did: the text ran 260 pixels past the phone's edge and 222 past the desktop's, and the
     notice doesn't scroll. Its × was beyond that. It doesn't time out, a swipe didn't remove it on
     the phone, and Escape didn't on the desktop, where it covered the faces of riders 4 to 12. Tab
     does reach the unseen ×, and a triple click selects all the text. "yellow banana boat" is long
     enough to lose the × at both widths. "wild horses" is fine, and so is **Copy link**.

### For the owner to decide

- **A dare's link that's cut short can become another dare, with no notice.** The link for "wild
  goose chases" is `/?dare=77696c6420676f6f736520636861736573`. Without its last two digits, the
  friend asks for a drop of 16 levels in place of a gentle finish. It happens whenever what's left
  is a phrase that gets home.
- **Ride doesn't bring the track into view.** On a phone on its side, 844 by 340, scroll down to
  **Rebuild**, press it, and press **Ride**. The car runs above the top of the window.
- **Mute doesn't stop the closing tune.** Ride "wax", and press Mute as the car stalls. All four
  notes still begin after that, and sound for over a second.
- **The narrowed word list can be empty without saying why.** With 32 letters that get home, or with
  just "a", it says "Pick from 0 words" and "Nothing here yet". It only explains after a stall. With
  an empty field, its first offer is "a", though no ride that starts there gets home.
- **Some punctuation is refused.** "wild & horses" gets "“&” isn't in the word list." A pasted
  typographic or non-breaking hyphen (U+2010, U+2011) makes "wild-horses" one unlisted word, though
  it looks just like the plain hyphen that's ignored.
