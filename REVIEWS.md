# Reviews

The owner has since decided everything that these two reviews raised. Gaps 1, 6 and 9 are mended,
and `cross none` cures the retake in 7. The rest stays as it is, and README.md or NOTES.md says so.

## 2027-01-09, after `ease` (186ab8d)

No bug was found. Some gaps that could hurt a crew are below, for the owner to decide.

### What was tried
- **The built server, over UDP:** README.md's two sessions, odd words, numbers and lens settings,
  junk and oversized datagrams, and senders that had gone. Three callers at once, with repeated and
  stale numbers. 25,000 senders (31 MB), a restart, and a second server on the same port. It caught
  up in 54 ms after a 20 s pause, with 100,000 steps, 40 marks, 32 cues and 1,000 people crossing.
- **The same code, a millisecond at a time,** through a caller that isn't committed: the ticket's
  seven cases, and the edges of following and of cues. 3,200 drawn moves, even and eased, with up to
  700 steps of slack, matched a separate model at every millisecond. 1,500 drawn sessions on odd
  lenses gave no panic, no stall after calibration, and no `soft` at odds with `near` and `far`.

### For the owner to decide
Each starts with `mount focal=100`, `calibrate`, `move focus 1500`, `mark cup`, `move focus 4500`
and `mark door`, letting the motors finish. So focus is at 2,457 mm. Times are milliseconds.

1. **A brief passer-by can take focus off a sharp actor who walked through them earlier.** Send
   `actor 700`, and wait 3,000. Send `cross 800 2500` and `actor 2450 1500`, and wait 1,600. The actor
   is now standing still, and sharp. Send `follow 3000`. Focus goes straight to the passer-by
   (`subject=800`), and the actor is soft for about 1,150. From `actor 900`, they're never soft.

   That goes against SPEC.md's last promise and rule 5, as they're worded. NOTES.md names the gap,
   but says only that focus *waits* where the two met. It isn't listed as a bug because the readings
   are just those of an actor who stopped at 800, whom `follow` has to pick up at once. Should rule 5
   allow it, or should the actor be kept from walking through people?
2. **A brief passer-by can leave a moving actor soft for longer than the crossing.** Send
   `actor 2450` and `follow 500`, and wait 1,000. Send `take`, `cross 800 400` and `actor 2250 300`.
   The actor is soft for about 870, since they stopped while hidden and have to wait out the delay.
   README.md's own cued scene is soft for 243, while the walking actor is hidden.
3. **`action` accepts a cue that's too fast, and the take then runs without it.** Send
   `cue r 100 pull cup 500 ease` and `action`. Focus never moves, and only `cues` says `too_fast`.
   Without `ease` that pull plays, so adding the word to a working cue can lose it. Whether such a
   pull should be refused at all is NOTES.md's open question.
4. **A distance can be far out with no warning, if there are few marks.** After `unmark cup` and
   `unmark door`, `pull 3000` is accepted, and focuses at 3,789 mm.
5. **Anyone who can reach the port can erase the marks,** with one `mount`. So does a restart, which
   loses the cues too.

These were settled in an earlier ticket, and still do what README.md's Limits says:
- **A late copy.** `1 mount focal=100` that arrives again after 10 s erases the marks made since. And
  a controller that restarts on the same port has `1 stop` refused as `stale`, for up to 10 s.
- **A busy foreground.** After `actor 1500` and `follow 500`, a `cross 800 50` every 400 kept the
  actor soft for all of the 8,000 that it lasted.
- **An exit.** Follow `actor 2450`, and send `cross 8000 300` and then `actor none`. Focus goes to
  the passer-by and stays there. It also does if they only begin after the exit, while someone else
  is still crossing.
- **Slack.** This now undoes `ease` too. With `slack=1000`, `pull cup 600 ease` waits for 100, and
  then starts at full speed. From there, `move focus 1800 130 ease` lands at full speed as well.

## 2027-01-09, a second look at the same code (fa7f980)

No bug was found. This review looked where the one above didn't, and adds four gaps to its list.

### What was tried
- **The built server, over UDP:** IPv6 and bad addresses. 7,200 commands timed to arrive just as the
  100 ms wait runs out, and none was lost. A million numbered commands, with memory steady at 2 MB
  and the clock within 1 ms. SIGTERM during a flood of oversized datagrams. README.md's cued scene
  had the same soft moment when left alone, polled by four callers, and paused for 2.5 s. With
  `track` and `extra` left out, a controller that sent `pull` every 10 ms kept the actor sharp.
- **The same code, a millisecond at a time,** through a caller that isn't committed:
  - 18,000 pulls to a distance, on 1,500 drawn lenses with up to 40 marks, some at the stops. The
    position, `estimate`, `near`, `far`, `focal` and `aperture` all matched separate arithmetic.
  - 2,500 drawn scenes of following among brief passers-by (2.7 million ms). A passer-by became the
    subject only in the ways that README.md gives, an actor in view for the delay was always
    followed, and the soft counts matched a count of every millisecond.
  - A whole day's run, with an eased pull over 100,000 steps and a cue at its last millisecond.
    Also 32 cues with ties, marks erased during a pull or a run, and the edge of the 10 seconds.

### For the owner to decide
Each was seen on the built server, after the same setup as above.

6. **Nothing removes a passer-by, so one slip can block the rangefinder for up to a day.** After
   `actor 2450` and `follow 500`, send `cross 800 400000` in place of `cross 800 400`. It still reads
   800 after `cut`, `stop`, `take`, `actor none` and `mount`. The only way out is a restart, which
   loses the marks and the cues. README.md's Limits says only that no *cue* can remove one.
7. **A take can lose its passer-by, and only `cues` says so.** With `cue x 1200 cross 800 3000`, send
   `action`, and at 1,500 send `cut` and `action`. That's accepted, but `x` is then `occupied`, by
   the last take's passer-by. Limits warns of that one. But with `cue a 0 cross 800 400` and
   `cue b 400 cross 800 400`, `b` is `occupied` in every take, though `a`'s time is up. At 401 it plays.
8. **With few marks, `follow` takes a sharp actor out of focus, and leaves them there.** Send
   `move focus 3000` and `actor 1142`, and let the ring finish, so that they're sharp. `follow 500`
   turns focus to 1,184 mm, and they stay soft, though that is flagged. A mark at position 3000 cures
   it. README.md says that a pull depends on the marks, but not how many a long lens needs. On this
   one, an actor who walks from 0.5 m to 20 m and back in 40 s is soft for 21 s with 3 evenly spaced
   marks, and for 0.1 s with 10 (measured through the caller).
9. **A `stop` that's overtaken by a mere poll doesn't stop anything.** Send `1 pull cup 2000`, then
   `3 status`, and then `2 stop`, as a network that lost the first `2 stop` would deliver them. It's
   `stale`, and the ring runs on to `cup`. That's rule 7, but a controller has to know to send `stop`
   again with a new number.
