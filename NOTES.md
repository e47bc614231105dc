# Notes

## Open questions about the spec
None.

## Rules that must always hold
1. A calibrated motor never drives past its end stops.
2. Changing the lens cancels the calibration, and no move is accepted until it's done again.
3. A mark lands on the same lens position from either direction.
4. A pull that's accepted takes the time that was set.
5. An obstruction shorter than the chosen delay never pulls focus off the actor. No brief passer-by
   moves focus while a followed actor stands still, at any distance, or before the actor enters a
   stage that has been empty. Nor does starting to follow take focus to one whom the actor walked
   past earlier. README.md's Following gives the exceptions, such as taking another's place.
6. No soft moment goes unreported, even if it falls between two replies, until `take` clears it.
7. For its 10 seconds, a numbered command that the network repeats or delays isn't carried out twice
   or out of order. That leaves out questions, which change nothing. A question never overtakes
   another command, or lets one be carried out twice or out of order.
8. After `stop`, no ring turns until it gets another order. A cue of a later run is such an order.
9. In a run, every cue is tried just once, at its exact millisecond and in order, or else is
   reported as skipped.
10. Once a ring has been ordered or stopped by hand during a run, no later cue of that run orders it.
11. An eased ring never turns back, and never overshoots where it was sent. In `pull FROM TO TIME
    ease`, that goes for the hurry to FROM and for the timed part, each by itself.
12. After `cross none`, nobody is crossing until the next `cross`.

## Other rules
- Calibrating again first forgets the old calibration, so that motor touches its stops. The marks
  are kept. But a calibration that's still under way, or is putting its ring back, just carries on.
  `stop` before it has found both stops leaves the motor uncalibrated.
- All three rings have the same travel, of up to 100,000 steps, and the same slack. A prime's zoom
  ring turns, but does nothing.
- Changing the lens leaves the stage and the take's soft moments alone.
- A position beyond a stop, or a distance nearer than the lens can focus, is refused.
- A new move or pull replaces that motor's last one.
- In `pull A B ease`, B is always read as a TIME, so anything else there is `bad_time`.
- Focus counts as moving for the whole of `pull FROM TO TIME`, even at the moment that it's at FROM.
- Distances are whole millimeters, so two positions that read the same can't both be marks. Using a
  name again replaces that mark. A name is up to 12 letters, digits, `-` and `_`, and begins with a
  letter.
- Beyond the outermost marks, the scale runs to the lens's close focus and to infinity at the stops.
- At most 1,000 people can be crossing. A `cross` beyond that is `too_many_people`, even if its place
  is occupied too.
- An actor is sharp or soft even while hidden. An empty stage is never soft.
- A `cue` is read from left to right, so a bad name is refused before a bad time, and both before
  anything that's wrong with its command. A first word that can't be cued is `bad_cue`, even if it's
  no command at all, and whatever follows it.
- A replaced cue keeps its turn among ties even if its time changes.
- `action` checks each cue by itself, and not as earlier cues will leave the rig.
- A hand order skips cues even if it changes nothing, as a `follow` with the same delay does. A
  repeat of a numbered one isn't carried out, so it skips none.
- A cue for `actor` or `cross` orders no ring, though a ring that's following still reacts to it.
- A datagram that's blank, too long, not ASCII text, or itself a reply gets no answer.
- A numbered command that's refused uses up its number. A stale one doesn't renew the 10 seconds.
- A sender's latest number may be forgotten early if 10,000 other senders have started their 10
  seconds since, and then no question brings it back. Senders who only ask questions don't count.
