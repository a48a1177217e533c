# The Alphabet Coaster

This is a word game in which your phrase becomes a roller coaster. Each letter sets the track's
height: A is on the ground, and Z is the highest peak. Heights are counted in **levels**, and a
level is one step of the alphabet, so E is 10 levels below O. The car is hauled up to the first
letter, pauses, and then has only gravity. Your aim is to get it home, on a ride that grants its
rider's wishes.

## Start it

The game is a web page written in Stet, and has only been tried in Chromium. With Node 22.15 or
later, run this and open http://127.0.0.1:8080.

    stet run --watch

`stet prove` proves the claims, `stet test` runs the tests, which need Chromium, and `stet release`
writes the site to site/dist.

## A first ride

The first rider, Pip, asks for exactly two big drops, which are falls of 10 levels or more.

1. Replace the phrase with `wild zebra`, and press **Ride**. The car starts at W, so it can't climb
   to Z, and the page says "The car stalled before the Z in “zebra”."
2. Press **Ask the mechanic**, and choose `wild bear` under **To grant more wishes**.
3. Press **Ride** again. The car falls 14 levels from W to I and 10 from L to B, and gets home. Pip
   says "Perfect. My knees are still wobbling."
4. Press **Next rider** to meet Zed.

## How to play

Start high, and make the second letter lower than the first. **Show the car's reach** draws how high
the car can still climb. Words come from a built-in list of about 7,000. They're suggested as you
type, and **Word list** lets you search and sort them.

There are twelve regular riders, and then passers-by without end. **Hint** spells out an answer a
word at a time. Your answers are kept in the browser, and **Rebuild** brings one back.

Every ride ends with a picture to save and a link to copy. If it got home, **Dare a friend** makes a
link that asks them to match it.

## The rules

### These must always hold

- The track passes through every letter's height in order, without overshooting.
- The car never gains energy after its release.
- Drops are counted from the letters' whole-number heights.
- Each request comes from a phrase that has completed the ride.
- Only a ride pleases a rider or saves an answer.
- Every repair on offer gets home, and grants the current rider just as many wishes as its row says.
- After any stall a repair is offered, and no phrase that gets home is fewer changes away.
- A word is shown as fitting only if the car would clear every letter up to that word's end.
- Picking a suggestion only changes the word that the caret is at.
- Undo is for your own typing. Just after a repair, **Put mine back**, **Rebuild**, the word list or
  a suggestion has changed the field, it does nothing, and leaves the mechanic's lists open.
- A reload keeps the phrase and the rider whom you chose, whatever another tab has done.
- Every notice can be read whole and closed, in any window from 320 pixels wide.

### The ride

- A phrase has 2 to 32 letters. Case, spaces and `, . ! ? ; : … - – — / " “ ” ( ) [ ]` are ignored.
  Any other sign, even an apostrophe or a single quotation mark, makes a word that isn't listed.
- Friction takes one level from the car's reach for every four letters. The car only gets over a
  letter that's below its reach, so a tie is a stall.
- Home is a platform just past the last letter, at its height. Brakes stop the car there, and settle
  one that has rolled back once. A car is never pushed, so friction may hold it by a gentle hilltop,
  as in "piano".
- A drop lasts while each letter is lower than the one before, so a doubled letter ends it. It's big
  if it falls 10 levels or more, and a rider who asks for three wants exactly three.
- A hilltop is a letter that's higher than both its neighbors, so a doubled letter isn't one.
- A level is 2 m. A hilltop crawl is under 25 km/h, a gentle finish is under 40, and a flying finish
  is 90 or more. Riders judge the rounded speeds that the page shows.
- A ride plays at twice its real speed. As it starts, the page scrolls just far enough to show the
  whole track, and then leaves the scrolling to you.
- Every picture bears its phrase and a line about its ride. Its close-up is below the ride, and
  covers none of it.

### Suggestions

- Suggestions follow the caret, and there are none while a selection spans several words.
- A word is never blamed for a stall that comes after it. After a stall no new word is offered, the
  ways to finish one are marked "stalls earlier", and the narrowed word list is empty and says why.

### The mechanic

- You can ask the mechanic after a ride that stalls or misses a wish.
- A change swaps a word for a listed one, adds a listed word anywhere, or removes a word. A repair
  is a changed phrase of 2 to 32 letters that gets home.
- The nearest repair has the fewest changes, then the fewest letter edits, and then comes first
  alphabetically, word by word. A swap's edits are the fewest letters put in, taken out or replaced,
  and an added or removed word counts its length.
- **To get home** is only shown after a stall. It has up to three of the nearest repairs of one
  change, or else the nearest repair, however many changes that takes.
- For a single word, that list only has repairs that add a word, as in "so dog", unless no added
  word gets it home, as with "happy". "Cat!" is one word, and "hot-dog" is two.
- **To grant more wishes** has the three nearest of the one-change repairs that grant the most
  wishes, if that's more than the ride did. A stalled ride granted none. This list may swap a single
  word.
- Choosing a row puts its phrase in the field, clears the ride's result, and marks only that row.
  **Put mine back** restores the ridden text exactly, but not its result.
- The lists stay until you close them, ride, change the phrase in another way, change to another
  rider or reload.

### Links, and what's remembered

- A tab remembers your phrase and your chosen rider until it's closed, but not your hints. Back and
  Forward show those that each page last had.
- An arrow, **Next rider** or any face, even the current one, chooses a rider. With no readable
  choice, a tab starts at the first waiting rider.
- A link that's opened in the tab carries on with your phrase and rider, unless it brings a phrase
  or a dare. A link's phrase that you haven't changed isn't carried on to the next link.
- A link's phrase stays in the address until you change it. A dare puts the friend first, and stays
  until you choose another rider. After a dare, **Next rider** goes on from your earlier choice.
- If the browser won't copy a link, a notice shows it and is brought into view. Notices scroll if
  they outgrow the window.
- Each rider has one saved answer, the latest, and a dare's isn't kept. A readable answer is
  believed even if it was edited by hand, but can't break the page, as **Rebuild** cuts it at 80
  bytes.
- If any part of the saved answers can't be read, the page starts with none, keeps your chosen
  rider, and says so at each load, in a notice that stays until it's dismissed. The next answer
  that's saved moves the old text to the key "alphabet-coaster.unread".

## Limits

- Undoing back past a picked suggestion can bring back text that was deleted earlier. Clear the
  opening phrase, type "wild goo", pick "goose", type "chase" and press Ctrl+Z five times, and you
  get "wild goose wild goose chase".
- In a browser without the Navigation API, a Back that loads the page afresh shows the tab's latest
  phrase and rider.
- A dare's link that's cut short reads as another dare, with no notice, if what's left gets home.
- **Mute** lets a closing tune finish, if it has already begun.
- The tags that give each big drop's depth aren't drawn on a squeezed track, as on a phone with nine
  letters or more.

## What's proved

The proofs cover what's worked out, for every phrase, and not the page that passes on your typing
and shows or stores the answers. They say that an answer is right, and not that the page can't crash
or hang first. Most of the claims are in site/src/rules.

- **The track** has one height for each typed letter, passes through them in order, and never
  overshoots. The track that's laid out for drawing is the one that's ridden.
- **A phrase** of 2 to 32 letters is accepted just when its words are found in the list.
- **The car** starts from rest, loses energy at every point, is never higher than its energy could
  lift it, and ends at rest. It gets home just when every later letter is below its reach.
- **The car on screen** stays on the rail after its release, and gains no energy from one half point
  to the next, of which a letter has 64. Its height and its speedometer add up to that energy.
- **A word is judged to fit** just when the car would clear every letter up to its end and the
  phrase has room. It "stalls earlier" just when the letters before it stall the car.
- **Each drop** is a whole unbroken fall with the right depth, and none is missed or counted twice.
  The rider, the note under the phrase and the tags all go by the same big drops.
- **A rider is pleased** by every ride that gets home and grants all their wishes, and by no other.
  That includes the rounded speeds at the finish and over the hilltops.
- **Each request** is met by the phrase that it came from. That's checked whenever one is made, and
  the proof is that there's no other way to make one. Every passer-by and dare asks for something,
  and the search for a passer-by's request ends, with a fixed phrase after 1,000 tries.
- **An answer** is only added for a rider whom it pleases, and leaves the others alone. Only a ride,
  a change of phrase, a choice of rider, **Mute** or the page's coming on show can save anything.
- **Every repair** is made from the ridden phrase, gets home, and grants as many wishes as it says.
  That its words are listed is checked on every call.
- **To get home** has a row just when the ride stalled, and no phrase that gets home is fewer
  changes away. If adding a listed word gets a single word home, every row keeps that word and adds
  one. Each row of **To grant more wishes** takes one change, and grants more than the ride did.
- **While the lists are open,** the field has the marked row or else the ridden text. Choosing a row
  never sends the car, and a ride is only judged as the car moves or is skipped to the end.
- **Every picture** is told to write its phrase and its line, and every sound goes through one
  function. That this function obeys **Mute** is only tested.

## What's only tested

The other rules are only tested, mostly by page tests that press the controls and read back text,
positions and a few pixels. These are the ones that the proofs rely on, or that are easy to mistake
for proved:

- Tests check splitting a phrase into words, finding every listed word, finding the word at the
  caret, choosing the suggestions, narrowing the word list and reading a dare's link.
- They check all the wording, which letter stopped a car, the top speed, and that the track never
  wiggles and the car stays on it.
- The car's timing is measured at 60 frames a second, and it gains no energy to within 0.1 mm.
- The regulars' phrases and the fixed one are ridden, and that's checked on every call too. The
  requests of the first 1,000 riders and two later ones are pinned, since answers are saved by
  number. Keep those requests, or save under a new name.
- The mechanic's rows and their order are compared with a slow mechanic's, for up to three changes
  with eleven words, and one change with the whole list.
- Tests check that the right rider is judged and saved for, and all that's loaded, damaged or not.

The tests use stand-ins for the speaker, a refused clipboard and a return from the browser's cache.
The real cache was tried by hand, and nobody has listened to the notes. The mechanic's speed was
measured by hand: under a tenth of a second for ordinary phrases, and about a third at worst.

## The code

site/src/rules has the rules, with no page in them, and site/src/drawing paints the canvas.
park.stet, queue.stet and tab_memory.stet hold the state, address.stet writes and reads links, and
speaker.stet has the browser's audio. caret_tracker.stet and undo.stet help the phrase's field, and
the other files in site/src are views.

Tests sit beside their code, and share visitor.tests, edits.tests, colors.tests and
rules/samples.tests. Keep every spec function, and rules/slow_mechanic.tests, apart from the code
that it checks.

The page uses Stet's look, icons, dialog, toasts, combobox and data_table. It leaves zoomable,
because the camera follows the ride by itself, and tabs, because the queue has no end. It leaves
shortcuts and tooltips, because its only keys are Enter and Escape and its bare icons are familiar.
The mechanic's few plain rows need neither data_table nor list_keys, and diff_view would mix the old
words into them. The field leaves extra/undo, since the browser already undoes typing.
