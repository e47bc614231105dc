# Notes

## Open questions about the spec
- **What should focus do while the actor is hidden?** It holds still. Guessing where they have gone
  could pull focus off an actor who has stopped, which the spec forbids. So an actor who keeps
  walking behind someone can go soft until they're seen again.
- **Should a passer-by restart the wait for an actor who came nearer while hidden, and stopped?**
  They do, so a busy foreground keeps that actor soft for as long as it lasts, even with 20 ms
  crossings. Adding up the glimpses would end that, but then a run of brief passers-by at one
  distance could take focus, against rule 5.
- **Does anything come at the camera faster than 10 m/s?** We assume not. A car that does isn't
  followed, and stays soft until it slows down, or has stood for the delay.
- **How long can the network hold a datagram?** Under 10 seconds, we assume. A copy that comes more
  than that after its sender's latest numbered command is carried out, despite rule 7, since it
  looks just like the first command of a controller that has restarted. Polling without a number
  doesn't prevent that, so a late `mount` could cancel a calibration.
- **Should a pull keep an even speed, or keep to its schedule?** To its schedule. The ring waits
  while the slack is taken up, and then hurries to where it should be by then. That's a pause of
  4 ms on the default lens, but with `slack=1000` it's 100 ms and then a jump.
- **Can people cross at a slant?** Not on this stage, where they keep their distance. So anyone
  who's coming or going is taken for the actor, unless they stepped in front somewhere that the
  actor couldn't have reached. A real rangefinder, with noise and slanting paths, would need more.
- **Is the rangefinder simulated too?** Yes. Commands place an actor and send people across, and the
  rangefinder reads whoever is nearest. That way the server knows when the actor is really soft.
- **Which motors make up the set?** Focus, iris and zoom. Only focus has marks.

## Rules that must always hold
1. A calibrated motor never drives past its end stops.
2. Changing the lens cancels the calibration, and no move is accepted until it's done again.
3. A mark lands on the same lens position from either direction.
4. A pull that's accepted takes the time that was set.
5. An obstruction shorter than the chosen delay never pulls focus off the actor. While a followed
   actor stands still, no brief passer-by moves focus, at any distance.
6. No soft moment goes unreported, even if it falls between two replies, until `take` clears it.
7. A numbered command that the network repeats or delays isn't carried out twice or out of order.
8. Once the stage has been empty, no brief passer-by moves focus before the actor enters. Anyone who
   stays for the delay counts as the actor, since the rangefinder can't tell them apart.
9. After `stop`, no ring turns until it gets another order.

## Other rules
- Calibrating again first forgets the old calibration, so that motor touches its stops. The marks
  are kept. But a calibration that's still under way, or is putting its ring back, just carries on.
  `stop` before it has found both stops leaves the motor uncalibrated.
- A position beyond a stop, or a distance nearer than the lens can focus, is refused. But a followed
  actor who comes too close leaves the ring at its stop, and is flagged soft.
- A timed move is refused if the motor couldn't make it with all of the slack in its way. The ring
  turns at an even speed, once it has made up for the slack.
- A new move or pull replaces that motor's last one. Moving, pulling or calibrating focus ends
  following, and so does changing the lens.
- Focus counts as moving for the whole of `pull FROM TO TIME`, even at the moment that it's at FROM.
  While it's following, it counts as moving until its ring has been still for 100 ms.
- A mark is refused while focus is moving, or if it contradicts another mark. Distances are
  whole millimeters, so two positions that read the same can't both be marks. Using a name again
  replaces that mark. A name is up to 12 letters, digits, `-` and `_`, and begins with a letter.
- Beyond the outermost marks, the scale runs to the lens's close focus and to infinity at the stops.
- A reading within 10 mm of the one a millisecond before is taken to be the same person. So when the
  actor walks right through a passer-by and behind them, focus waits where the two met.
- Following starts with the subject where the marks suggest that focus is. A change to the marks
  turns the ring only once someone is being followed and is in view.
- An `actor none` that empties the stage leaves nobody to follow at once, even if someone enters in
  the same millisecond.
- An actor who came nearer while hidden is picked up as soon as they're seen to move, even if they
  walked out in front of the passer-by. One who stands still looks like a second passer-by, and has
  to be in view for the delay. One who jumps nearer in plain view, at over 10 m/s, waits too, until
  they're seen to move somewhere that they could have reached at that speed.
- At most 1,000 people can be crossing. A `cross` beyond that is `too_many_people`, even if its place
  is occupied too.
- An actor is sharp or soft even while hidden. An empty stage is never soft.
- Changing the lens leaves the stage and the take's soft moments alone.
- All three rings have the same travel, of up to 100,000 steps, and the same slack. A prime's zoom
  ring turns, but does nothing.
- A datagram that's blank, too long, not ASCII text, or itself a reply gets no answer.
- A numbered command that's refused uses up its number. A stale one doesn't renew the 10 seconds.
- A sender's latest number may be forgotten early if 10,000 other senders have numbered commands
  since.
