# The Alphabet Coaster

Type a phrase and it becomes a roller coaster: A is on the ground, and Z is the highest peak. The
car is hauled up to the first letter, pauses, and then has only gravity to get it home.

It's a web page that draws on a 2D canvas, written in Stet. Stet's pages are experimental, and this
one has only been tried in Chromium.

    stet run --watch    # serves it at http://127.0.0.1:8080, and needs Node 22.15 or later
    stet prove          # proves the claims
    stet test           # runs the tests, for which the page needs Chromium
    stet release        # writes the site to site/dist

## How to play

- Type a phrase and press **Ride**. Start high, and make the second letter lower than the first.
  Each tab keeps its phrase through a reload, until the tab is closed.
- Words come from a built-in list of about 7,000. They're suggested as you type, for the word at
  the caret, and **Word list** lets you search and sort them by shape. **Show the car's reach**
  draws how high it can climb.
- Give each rider what they ask for, such as three big drops and a gentle finish. There are twelve
  regulars, and then passers-by without end. **Hint** spells out an answer a word at a time. Your
  answers are kept in the browser, and each tab keeps the rider whom you chose through a reload.
- If a ride stalls or misses a wish, **Ask the mechanic** lists the nearest repairs of your own
  phrase. Choose one to see its track, and ride it if you like it, or press **Put mine back**.
- Every ride ends with a picture to save and a link to copy. If it got home, **Dare a friend** makes
  a link that asks them to match it. If the browser won't copy a link, a notice shows it instead.

## The rules of the ride

The brief leaves these open, so they were decided here or by a later ticket.

- A phrase has 2 to 32 letters. Case, spaces and the punctuation that's listed under Limits make no
  difference. An apostrophe or a single quotation mark counts as part of its word, and no listed
  word has one.
- Friction takes one level from the car's reach for every four letters. The car only gets over a
  letter that's below its reach, so a tie is a stall.
- Home is a platform just past the last letter, at its height. Brakes stop the car there. They also
  settle a car that has rolled back once, and they only ever take energy away.
- Friction may hold a stalled car by a gentle crest, as in "piano". It's never pushed.
- A drop lasts while each letter is lower than the one before, so a doubled letter ends it. It's big
  if it falls 10 levels or more. A rider who asks for three wants exactly three.
- A hilltop is a letter that's higher than those on both sides, and a crawl over one is under
  25 km/h. A doubled letter isn't a hilltop.
- A level is 2 m. A finish is gentle under 40 km/h, and flying at 90 or more. Riders judge the same
  rounded speeds that the page shows. The ride is played at twice its real speed.
- A word is shown as fitting only if the car would clear every letter from the start of the phrase
  to the end of that word. It's never blamed for a stall that comes after it. After a stall no new
  word is offered, the ways to finish one are marked "stalls earlier", and the narrowed word list is
  empty and says why.
- Picking a suggestion only ever changes the word that the caret is at. An open list follows the
  caret, however it's moved, and nothing is offered while a selection spans more than one word.
- When a ride starts, the page scrolls just far enough to show all of the track, and then leaves the
  scrolling to the player.
- Every picture bears its phrase and a line about its ride. Its close-up is on the card below the
  ride, so it never covers the track, a letter, a station or its sign.
- Every notice can be read whole and closed, in any window from 320 pixels wide. If they outgrow the
  window they scroll, and a link's new notice is brought into view.

## The rules of the queue

- A reload never changes a rider whom the player chose, and one tab's choice never changes
  another's. A face, an arrow and **Next rider** all make a choice, even the face of the rider whose
  turn it is. A tab with no choice, or an unreadable one, starts at the first waiting rider. Hints
  start over.
- Back and Forward show the phrase and the chosen rider that each page last had, and a reload keeps
  those. A link that's opened in the tab carries on with them, unless it brings a phrase or a dare.
- A dare's link puts the friend first, until the player chooses another rider. That takes the dare
  out of the address. After a dare, **Next rider** goes on from the rider who was chosen before it.
- Each rider has one saved answer, the latest, and a dare's isn't kept.
- Saved answers that can be read are believed, so long as none can break the page. **Rebuild** cuts
  one short at 80 bytes, which only an answer that was edited by hand can reach.
- If any part of the saved answers can't be read, the page starts with none, and says so at each
  load, in a notice that stays until it's dismissed. A rider who was chosen stays. The next answer
  that's saved moves the old text to the key "alphabet-coaster.unread".

## The mechanic's rules

These must always hold:

- Every repair on offer gets home when it's ridden, and grants just as many wishes as its row says,
  for the rider whose turn it is.
- After any stall a repair is offered, and no phrase that gets home is fewer changes away.
- Only a ride pleases a rider or saves an answer. Asking and choosing never do.

And these say what's offered:

- A change swaps a word for another listed word, adds a listed word anywhere, or removes a word. A
  repair is a changed phrase of 2 to 32 letters that gets home.
- The nearest repair has the fewest changes, then the fewest letter edits, and then comes first in
  alphabetical order, word by word. A swap's edits are the fewest letters put in, taken out or
  replaced, and an added or removed word counts its length.
- **To get home** is only shown after a stall. It has the three nearest repairs of one change, or as
  many as there are. If there are none, it has the nearest repair, however many changes that takes.
- For a single word, **To get home** only has repairs that keep it and add a listed word, as in
  "so dog". One that no added word gets home, such as "happy", keeps its swaps. Words are counted as
  they are for a ride, so "Cat!" is one and "hot-dog" is two. **To grant more wishes** may still
  swap a single word.
- **To grant more wishes** has the three nearest of the one-change repairs that grant the most
  wishes, if that's more than the ride did. A stalled ride granted none.
- Choosing a row puts its phrase in the field as if it were typed, so the ride's result goes. Only
  that row is marked, even if the other list has the same phrase. **Put mine back** restores the
  ridden text exactly, but not its result.
- While a repair is in the field, undo changes nothing and leaves the lists open, so **Put mine
  back** is the way back. Undo is for the player's own typing, and it also does nothing just after
  **Put mine back**, **Rebuild**, the word list or a suggestion has changed the field.
- The lists stay until the player closes them, rides, changes the phrase in another way, changes
  rider or reloads. The face of the rider whose turn it is changes nothing, so it leaves them open.

## Limits

- **Mute** lets a closing tune finish, if it has already begun.
- A dare's link that's cut short can read as another dare, with no notice. That happens when what's
  left is a phrase that gets home.
- Only this punctuation is ignored: `, . ! ? ; : … - – — / " “ ” ( ) [ ]`. Any other sign, such as
  "&" or a typographic hyphen, counts as a word or a part of one, so the phrase is refused.

## What's proved

These rules are proved for every phrase. Most of their claims are in site/src/rules. They all share
two gaps:

- The proofs cover what's worked out, and not the page around it. Passing on what you type, using
  the rider whose turn it is, and all that's shown, painted or stored are only tested.
- They say that an answer is right, and not that the page can't crash or hang before it has one.

The ride:

- **A ride has one height for each letter that was typed, in order,** from A at 0 to Z at 25, and
  all its words are in the list. A phrase of 2 to 32 letters is never refused if its words are found
  there (letters.stet, phrase.stet, words.stet, plot.stet). Splitting it into words is only tested,
  and so is that every listed word is found.
- **The track passes through every letter's height in order,** and between two letters it's never
  above the higher or below the lower (track.stet).
- **The track that's laid out for drawing is the one that's ridden,** on the stage and in the
  picture, at each of its 32 points a letter (layout.stet, plot.stet).
- **The car never gains energy after its release.** It starts from rest at the first letter, loses
  energy at every point, is never higher than its energy could lift it, and ends at rest (run.stet).
- **The car on screen follows that run.** After its release it stays on the rail, it has no more
  energy at each half point than at the one before, and its height and the speedometer's speed add
  up to that energy (waypoints.stet, playback.stet). Its timing is only tested: the haul, the pause,
  how fast it crosses the screen, and that it gains no energy between two half points.
- **The car gets home if every later letter is below its reach, and stalls otherwise,** so nothing
  between the letters can stop it (run.stet).
- **A word is only judged to fit if the car would clear every letter up to its end,** and the phrase
  has room for it. Any such word fits. It "stalls earlier" if the letters before it stall the car,
  and only then (suggestions.stet). Finding the word at the caret, picking the suggestions and
  narrowing the word list are only tested.
- **Drops are counted from the letters' whole-number heights.** Each is a whole unbroken fall with
  the right depth, none is counted twice, and none is missed. The rider and the note under the
  phrase both count those of 10 levels or more, and a tag with its depth is made for each
  (drops.stet, layout.stet). The tags aren't drawn when the track is squeezed, as it is on a phone
  for nine letters or more.
- **Every picture is told to write its phrase and the line about its ride,** whether or not the car
  got home (drawing/postcard.stet). What that line says is only tested.

The riders:

- **A rider is pleased by every ride that gets home and grants all their wishes, and by no other.**
  That includes the rounded speeds at the finish and over the hilltops (request.stet, ride.stet).
  That a wish's wording matches what's judged is only tested.
- **Each request comes from a phrase that has completed the ride,** and that phrase meets all of its
  wishes. This is checked on every call that makes a request, a friend's dare included, and the
  proof is that there's no other way to make one (request.stet, riders.stet). Reading the phrase out
  of a dare's link is only tested.
- **Every passer-by and every dare asks for something,** and the search for a passer-by's request
  ends (riders.stet). After 1,000 tries it takes a fixed phrase. That this phrase and the regulars'
  get home is tested, and checked on every call.
- **An answer is only added for a rider whom it gets home and pleases,** and adding it leaves the
  other riders' answers alone (progress.stet). Only a ride, a change of phrase, a choice of rider,
  the mute button or the page's coming on show can save anything (app.stet). What's loaded isn't
  covered: an answer that was edited by hand is believed, and if one can't be read, the page starts
  with none.

The mechanic:

- **Every repair on offer gets home, and grants just as many wishes as it says.** Its changes lead
  from the phrase that was ridden to its own (mechanic.stet). That its words are all listed is
  checked on every call.
- **After any stall a repair is offered, and no phrase that gets home is fewer changes away.** A
  ride that got home has no **To get home**. Each row of **To grant more wishes** takes one change,
  and grants more than the ride did (mechanic.stet, nearest_proof.stet). How many rows there are,
  their order, and that they have the fewest letter edits or the most wishes are only tested.
- **If adding any listed word gets a single word home, every row of To get home keeps that word**
  and adds one other (mechanic.stet). That longer phrases and the other list may still swap a word
  is only tested.
- **While the lists are open, the field has the marked row's phrase, or else the text that was
  ridden.** Choosing a row never sends the car, and a ride is only judged as the car moves or is
  skipped to the end (plot.stet, app.stet). When the lists close is only tested.

## What's only tested

- That the car you watch gains no energy. At 60 frames a second, a test measures its height and its
  speed from where it is on the drawn rail and when. To within 0.1 mm of height, they never add up
  to more than before, and the speedometer agrees with them. The haul and the pause are tested too.
- That a rider's request doesn't change under a saved answer. The first 1,000 riders and two later
  ones are pinned. A change to the passers-by's words, the seed or the rules of the ride fails those
  tests if it alters what one of them asks for. Keep the requests, or save under a new name.
- That the page adds an answer to those it has, for the rider whose turn it is, that it's read back
  and can be rebuilt, and that a ride for a friend's dare isn't saved. That damaged answers get
  their notice, and are set aside, and that odd or enormous answers don't break the page.
- That a reload keeps the phrase, however it was made, and the rider, however they were chosen,
  also after Back and Forward. A return from the browser's cache is acted out in a test, and the
  real one was only tried by hand.
- That the suggestions follow the caret, and that a pick changes only its word, after keys, clicks
  and drags that are drawn at random.
- That undo and redo change nothing after the page has rewritten the field, in any of its five ways.
- That a ride starts with the track in view, in windows of six sizes.
- That notices fit the window and close, with the longest links and eight at once. The test refuses
  the clipboard through a stand-in, and no test selects the link to copy it.
- The regulars' wishes, the top speed, which letter stopped a car, and the advice.
- That the track never wiggles between two letters, and that the car stays within its ends.
- That the mechanic's lists have the right rows in the right order. They're compared with a slow
  mechanic's, who makes every change in turn: up to three changes with eleven words, and one with
  the whole list. When the lists close, the keyboard and their place on the screen are tested too.
  Their speed was only measured by hand, in Chromium on a server. Ordinary phrases took under a
  tenth of a second, and the slowest found, of 20 to 32 tiny words, about a third.
- That Mute silences the page. A test hears each tone that's started through a stand-in for the
  speaker, and the compiler checks that no sound goes around it (app.stet, package.stet). No test
  hears the real one.
- The page: its figures, its messages, links and the picture. The drawings are read back at a few
  pixels, which include a clear strip between the close-up and the ride, for five phrases. The order
  of the notes is tested, but nobody has listened to them.

## The code

site/src/rules has the rules, with no page in them, and site/src/drawing paints the canvas.
park.stet, queue.stet, tab_memory.stet and address.stet hold the state, speaker.stet has the
browser's audio, and the other files in site/src are views.

The page uses Stet's look, icons, dialog, toasts, combobox and data_table. It leaves zoomable,
because the camera frames and follows the ride by itself. It leaves tabs for the queue of riders,
which has no end, and shortcuts and tooltips, because Enter and Escape are its only keys and its
only bare icons are the usual ones for sound, help and paging. The mechanic's rows are at most six
plain buttons, with nothing to sort, so they leave data_table and list_keys. They leave diff_view
because it finds changes of its own and mixes the old words in, where a row has to read as its
repair. The field leaves extra/undo, since the browser already undoes typing, and nothing else is
undone.
