# Reviews

## 2027-01-09, after `ease` (186ab8d)

No bug was found. Some gaps that could hurt a crew are below, for the owner to decide.

### What was tried
- **The built server, over UDP:** README.md's two sessions, odd words, numbers and lens settings,
  junk and oversized datagrams, and senders that had gone. Three callers at once, with repeated and
  stale numbers. 25,000 senders (31 MB), a restart, and a second server on the same port. It caught
  up in 54 ms after a 20 s pause, with 100,000 steps, 40 marks, 32 cues and 1,000 people crossing.
- **The same code, a millisecond at a time,** through a caller that isn't committed: the ticket's
  seven cases, and the edges of following and of cues. 3,200 drawn moves, even and eased, with up to
  700 steps of slack, matched a separate model at every millisecond. 1,500 drawn sessions on odd
  lenses gave no panic, no stall after calibration, and no `soft` at odds with `near` and `far`.

### For the owner to decide
Each starts with `mount focal=100`, `calibrate`, `move focus 1500`, `mark cup`, `move focus 4500`
and `mark door`, letting the motors finish. So focus is at 2,457 mm. Times are milliseconds.

1. **A brief passer-by can take focus off a sharp actor who walked through them earlier.** Send
   `actor 700`, and wait 3,000. Send `cross 800 2500` and `actor 2450 1500`, and wait 1,600. The actor
   is now standing still, and sharp. Send `follow 3000`. Focus goes straight to the passer-by
   (`subject=800`), and the actor is soft for about 1,150. From `actor 900`, they're never soft.

   That goes against SPEC.md's last promise and rule 5, as they're worded. NOTES.md names the gap,
   but says only that focus *waits* where the two met. It isn't listed as a bug because the readings
   are just those of an actor who stopped at 800, whom `follow` has to pick up at once. Should rule 5
   allow it, or should the actor be kept from walking through people?
2. **A brief passer-by can leave a moving actor soft for longer than the crossing.** Send
   `actor 2450` and `follow 500`, and wait 1,000. Send `take`, `cross 800 400` and `actor 2250 300`.
   The actor is soft for about 870, since they stopped while hidden and have to wait out the delay.
   README.md's own cued scene is soft for 243, while the walking actor is hidden.
3. **`action` accepts a cue that's too fast, and the take then runs without it.** Send
   `cue r 100 pull cup 500 ease` and `action`. Focus never moves, and only `cues` says `too_fast`.
   Without `ease` that pull plays, so adding the word to a working cue can lose it. Whether such a
   pull should be refused at all is NOTES.md's open question.
4. **A distance can be far out with no warning, if there are few marks.** After `unmark cup` and
   `unmark door`, `pull 3000` is accepted, and focuses at 3,789 mm.
5. **Anyone who can reach the port can erase the marks,** with one `mount`. So does a restart, which
   loses the cues too.

These were settled in an earlier ticket, and still do what README.md's Limits says:
- **A late copy.** `1 mount focal=100` that arrives again after 10 s erases the marks made since. And
  a controller that restarts on the same port has `1 stop` refused as `stale`, for up to 10 s.
- **A busy foreground.** After `actor 1500` and `follow 500`, a `cross 800 50` every 400 kept the
  actor soft for all of the 8,000 that it lasted.
- **An exit.** Follow `actor 2450`, and send `cross 8000 300` and then `actor none`. Focus goes to
  the passer-by and stays there. It also does if they only begin after the exit, while someone else
  is still crossing.
- **Slack.** This now undoes `ease` too. With `slack=1000`, `pull cup 600 ease` waits for 100, and
  then starts at full speed. From there, `move focus 1800 130 ease` lands at full speed as well.
