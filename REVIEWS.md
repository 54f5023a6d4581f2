# Reviews

## 2027-01-09, of commit 24cbc33

I read the code and claims, and played the built page in headless Chromium, in real time, with a
mouse, keys and emulated touch, in windows from 360×640 to 1920×950. I had no real phone, and
didn't listen to the sounds. Points are in the picture's units unless they're called pixels.

These were right: a season of 17 hunts and its report after a reload, the table's figures and
sorting, plain double clicks and taps on the trunk, two tabs on one season, full and blocked
storage, damaged and cut-off saves, mangled links and the largest seed, and a pinch that zooms in.

### Bugs, worst first

**1. A killed browser loses a finished hunt.**
- Input: in a fresh profile, play three hunts, giving up on each after 20 s and staying 2 s in its
  review. Wait 8 s more, kill the browser (SIGKILL, as in a crash), and open the page again.
- Right: "Continue: Generation 4". README.md says that a saved hunt is never lost unless you
  replace its season, and no known limit covers this.
- Seen: "Continue: Generation 3", in both of two runs, though the page's storage held three hunts
  before the kill. After a normal quit all three were kept, and a lone first hunt survived a kill.

**2. Since double clicks became free, blind pecking can catch more than careful looking.**
- Input: the tests' own blind bird (`hunt_by_odds` in blanket.tests), with a whole brood on a tall
  oak's moss, but imagining 300 broods for its odds, where the test lets it imagine 60. I ran 1,000
  hunts: five on each of the trunks 1000 to 1199, with `random.new(2)`.
- Right: an average under the careful bird's 7. SPEC.md says that blanket clicking never beats
  careful looking, and README.md that blind pecking catches fewer on average.
- Seen: 7.3, and 5.7 with its double clicks turned off. It averages 8.1 if, within half a second of
  a catch, it also pecks the eaten larva's rim and then just beyond, which are both free. That bird
  catches more than 7 in 57% of hunts, and holds the brood to 17.9 s against 21.8. These are model
  birds, run on the rules at five pecks a second, and they aim better than a person could.

**3. A double tap on the way to the report skips it, and starts a hunt.**
- Input: on a 390×844 touch screen, have a saved tall oak season, tree 7, of seven hunts that each
  have the times 1 to 11 s and one larva missed. Tap the middle of "See your last family tree"
  twice, 0.2 s apart.
- Right: the report, as after one tap. The owner double-clicks out of habit (TICKET.md).
- Seen: generation 7's hunt starts. Left alone for 30 s, such a hunt is saved for good with 12
  missed, and chooses the next parents. With six such hunts saved, give up the rematch at 375×560
  and double-tap "See the family tree": that skips the verdict in the same way. It depends on the
  window and the season, and I saw it in five phone-sized windows and no desktop one.

**4. After the browser resets its graphics, the hunt runs on a blank trunk.**
- Input: with GPU drawing on, start `?wood=oak&tree=7` and pause. Reset the graphics (I used
  DevTools' `Browser.crashGpuProcess`, and the canvas was lost and then restored). Go on hunting.
- Right: the trunk and its larvae, or a clock that waits. SPEC.md has each larva fully on screen.
- Seen: the clock runs with no trunk and no larvae. After a blind catch at (614, 338), the other 11
  appear with no bark behind them, in plain view.

**5. A pinch inward can cost 6 seconds.**
- Input: in the first hunt of `?wood=oak&tree=7` on a 390×760 touch screen, put a finger down at
  pixel (90, 600) and slide it 16 pixels or more to the right. Then put a second down at
  (330, 600), bring each 72 pixels toward the other, and lift both.
- Right: no charge. README.md says that a pinch on the trunk costs nothing.
- Seen: "2 wrong, −6 s". It's free if the first finger has slid 12 pixels or less.

**6. After a click beside the trunk, the keys stop aiming and pecking.**
- Input: in the first hunt of `?wood=oak&tree=7`, press Space to show the ring, which starts on a
  larva. Click the panel's background, or the dark strip beside the trunk. Press Space or an arrow.
- Right: a catch, or a moving ring, as the panel still says.
- Seen: the ring stays on show and the clock runs, but those keys do nothing. Pausing and going on
  brings them back.

**7. In practice, a double click on the twelfth larva catches it twice.**
- Input: on the first screen of `?wood=oak&tree=7`, catch 11, and double-click the last, such as
  the one at (492, 679).
- Right: all 12 come back, as after a single click. TICKET.md has a peck on a larva that you've only
  just caught ignored, in practice too.
- Seen: that larva is caught again, and is missing when the others come back.

### Named gaps, for the owner to decide

- **A double click on bare bark can still cost more than a single,** though the ticket says that it
  must not. Peck (700, 600), and 0.3 s later double-click at (710, 600) and (715, 600). That makes
  "2 wrong, −6 s", where a single click at (710, 600) leaves "1 wrong, −2 s". A thumb that bounces
  from (700, 600) to (707, 600) to (714, 600) also pays 6 s. This is the price of README.md's open
  question, and bug 2 shows that it doesn't keep blind pecking behind.
- **Two tabs that end a hunt in the same millisecond both act as if they'd saved,** and one hunt is
  lost. That happened in four tries of four, with the moment set by a script.
- **An older version of the page saves over a longer season without asking.** The build of 1079a3d
  replaced one of 12 hunts, leaving a copy only under the storage key `season.unread`.
- **The window's size can sway the verdict.** A wide season's trunk is 903 pixels across at
  1280×800, and 390 on an upright phone. The rematch can be hunted at either size, with no warning.

## 2027-01-09, a second look, at commit 35c6a58

The code is the same as above, so bugs 1 to 7 stand, and I didn't try them again. I played the
released build in headless Chromium, in real time, with a mouse, keys and emulated touch. I had no
real phone.

These were right:
- The reports of 12 made-up seasons of 7 to 17 hunts, on all three woods, with many ties, all times
  zero or all larvae missed. A separate model agreed with every larva's line, fate and ring, the
  blind spots, and the averages of size and raggedness. No child drifted too far in those two.
- The hunt, the review and picking from a tree of 14 generations, in 29 windows from 568×320 and
  320×568 to 1920×950.
- Coming back by Back or to a frozen tab after the save had changed, turning the phone during a
  hunt, a long press, copying the link, muting, and the number of notes that a double click plays.
- Each of 480,000 broods that all liked one place found room there, over every wood and shape.

### Bugs, worst first

**8. While a thumb that has slid rests beside the trunk, no tap catches anything.**
- Input: in the first hunt of `?wood=oak&tree=7` on a 390×760 touch screen, put a thumb on the strip
  under the trunk at pixel (30, 750), or on the panel at (150, 70). Slide it up 20 pixels, as when
  shifting your grip, and leave it there. With another finger, tap the larvae at (439, 360),
  (499, 238) and (256, 772).
- Right: "3 of 12 caught", as when the thumb on the panel is still or has slid 8 pixels. TICKET.md
  says that while a hunt is running, a peck on a hiding larva always catches it.
- Seen: "0 of 12 caught", with the clock running and no message. Taps work again once the thumb
  lifts, but the lost time counts toward the survival that chooses the parents.

**9. A slow double click on "Keep hunting" costs 2 seconds.**
- Input: pause the first hunt of `?wood=oak&tree=7` at 1280×800. Double-click the middle of "Keep
  hunting", with 0.48 s between the presses, each held for 60 ms.
- Right: the hunt goes on with no charge, as after one click. TICKET.md counts anything under half a
  second as a double click, and game.tests has "a double click on Keep hunting isn't a wrong peck".
- Seen: "1 wrong, −2 s", every time. So it is at 0.45 s with presses of 30 ms. At 0.40 s it's free.

**10. After a wrong peck, a peck on a larva that you've only just caught is charged.**
- Input: in the same hunt, peck (634, 338), which catches larva 2, then (650, 338), and then
  (634, 338) again, all within 0.35 s, as a thumb might bounce on the larva's rim.
- Right: "1 wrong, −2 s", for the middle peck. README.md says that a peck on a larva that you caught
  under half a second ago is ignored, and lists that as proved.
- Seen: "2 wrong, −6 s".

**11. In practice, a peck where a larva was eaten can be free long afterward.**
- Input: on the first screen of `?wood=oak&tree=7` at 1280×800, catch the larva at (631, 446). Wait
  3 s, and peck there again.
- Right: a "−2 s" mark, as the same two pecks on a larva give in a hunt. By README.md, the peck is
  ignored for only half a second, and in practice that's real time.
- Seen: no mark. After a wrong peck elsewhere, the same spot is charged.

### Gaps, for the owner to decide

- **On a phone, "Replace it" opens under the thumb that pressed "Start hunting".** With a season of
  17 hunts saved, open `?wood=pine&tree=42` at 390×760, and tap pixel (296, 450) twice, 0.6 s apart.
  The hunt starts, and 30 s later the old season is replaced, with no way back on the page. A copy
  is left under the storage key `season.replaced`. A second tap within half a second is dropped, as
  it should be, unless it lands about 30 pixels away. The two buttons also overlap at 390×844,
  412×780 and 430×740.
- **A browser that can't save gives the answers away.** README.md allows it to repeat a stretch.
  With three hunts saved and the storage full, continue, give up and reload. Generation 4 comes back
  with its larvae just where the review ringed them.
- **A very short press of an arrow key doesn't move the ring.** Ten presses of 15 ms left it where
  it was, and ten of 30 ms moved it 37 units. A finger is slower than that, but a keyboard on the
  screen may not be. I didn't try one.
