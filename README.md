# The Alphabet Coaster

Type a phrase and it becomes a roller coaster: A is on the ground, and Z is the highest peak. The
car is hauled up to the first letter, pauses, and then has only gravity to get it home.

It's a web page that draws on a 2D canvas, written in Stet. Stet's pages are experimental, and this
one has only been tried in Chromium.

    stet run --watch    # serves it at http://127.0.0.1:8080, and needs Node 22.15 or later
    stet prove          # proves the claims
    stet test           # runs the tests, for which the page needs Chromium
    stet release        # writes the site to site/dist

## How to play

- Type a phrase and press **Ride**. Start high, and make the second letter lower than the first.
- Words come from a built-in list of about 7,000. They're suggested as you type, and **Word list**
  lets you search and sort them by shape. **Show the car's reach** draws how high it can climb.
- Give each rider what they ask for, such as three big drops and a gentle finish. There are twelve
  regulars, and then passers-by without end. **Hint** spells out an answer a word at a time. Your
  answers are kept in the browser.
- Every ride ends with a picture to save and a link to copy. If it got home, **Dare a friend** makes
  a link that asks them to match it.

## The rules of the ride

The brief leaves these open, so they were decided here.

- A phrase has 2 to 32 letters. Case, spaces and common punctuation make no difference.
- Friction takes one level from the car's reach for every four letters. The car only gets over a
  letter that's below its reach, so a tie is a stall.
- Home is a platform just past the last letter, at its height. Brakes stop the car there. They also
  settle a car that has rolled back once, and they only ever take energy away.
- A drop lasts while each letter is lower than the one before, so a doubled letter ends it. It's big
  if it falls 10 levels or more. A rider who asks for three wants exactly three.
- A level is 2 m. A finish is gentle under 40 km/h, and flying at 90 or more. Riders judge the same
  rounded speeds that the page shows. The ride is played at twice its real speed.

## What's proved

The track and the car are worked out in whole numbers, at 32 points a letter. These hold for every
phrase, in any call that returns. The claims are in site/src/rules.

- **The track passes through every letter's height in order,** and between two letters it's never
  above the higher or below the lower (track.stet).
- **The car never gains energy after its release.** It starts from rest at the first letter, has
  less energy at each point than at the one before, is never higher than that energy could lift it,
  and ends at rest (run.stet).
- **The car gets home just when every later letter is below its reach,** so nothing between the
  letters can stop it (run.stet).
- **Drops are found from the letters' whole-number heights.** Each is a whole unbroken fall with the
  right depth, none is listed twice, and none is missed (drops.stet). Counting the big ones among
  them is only tested.
- **Each request comes from a phrase that has completed the ride,** and that phrase meets all of its
  wishes. This is checked on every call that makes a request, a friend's dare included, and the
  proof is that there's no other way to make one. A ride that stalls never meets a request
  (request.stet). What each wish measures, such as a speed, is only tested.

## What's only tested

- Splitting text into words, looking them up, and suggesting them.
- That the track never wiggles between two letters, that the car stays within its ends, and that
  every rider has at least one wish.
- The animation between points, which uses floats: the haul, the pause, and that the car gains no
  energy from one frame to the next.
- The page: its figures, its messages, saved progress, links and the picture. The drawings are read
  back at a few pixels. The order of the notes is tested, but nobody has listened to them.

## The code

site/src/rules has the rules, with no page in them, and site/src/drawing paints the canvas.
park.stet and queue.stet hold the state, and the other files in site/src are views.

The page uses Stet's look, icons, dialog, toasts, combobox and data_table. It leaves zoomable,
because the camera frames and follows the ride by itself. It leaves tabs for the queue of riders,
which has no end, and shortcuts and tooltips, because Enter is its only key and its only bare icons
are the usual ones for sound, help and paging.
