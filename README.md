# Remote lens focus motors

This is a UDP server that simulates a lens with focus, iris and zoom motors, so that a film crew can
try a focus controller without the lens. It finds the end stops, takes up gear slack, maps positions
to distances from your marks, pulls focus over a set time and follows a rangefinder. Replies say
what's sharp, and when the actor wasn't. A scene can be stored as a list of cues, and replayed
exactly.

## Try it

Build the server and start it:

    stet build
    tmp/main --listen 127.0.0.1:9000

Then, in another bash, calibrate the lens, take three marks, pull between them and follow an actor:

```bash
exec 3<>/dev/udp/127.0.0.1/9000
say() { echo "$*" >&3; head -n 1 <&3; }

say calibrate; sleep 2
say move focus 1500; sleep 1; say mark cup
say move focus 3000; sleep 1; say mark door
say move focus 4500; sleep 1; say mark gate
say pull cup gate 2000; sleep 3
say pull door gate 2000 ease; sleep 3   # It starts and lands gently.

say actor 2450; say follow 500; say take
say actor 1500 2000; sleep 3   # The actor walks toward the camera.
say cross 800 400; sleep 1     # Someone hides them for 400 ms.
say moments
```

The last reply shows that the actor was never soft (its time will differ):

    ok time=16042 focus=1518 near=1475 far=1563 eta=0 actor=1500 soft=no soft_moments=0 soft_ms=0 moments=none

To get the same take every time, store the scene. Its first cues take any passers-by off and put
the actor and the lens back, and `take` is cued for when they've settled:

```bash
say cue clear 0 cross none
say cue place 0 actor 2450
say cue open 0 move iris 0
say cue wide 0 move zoom 0
say cue preset 0 pull door gate 200   # Always from the same side, so the slack is the same too.
say cue roll 1000 take
say cue track 1000 follow 500
say cue walk 2000 actor 1500 2000
say cue extra 2500 cross 800 400

say action; sleep 5; say cues; say moments
say action; sleep 5; say cues; say moments   # Only the times differ.
```

Leave out `track` to have your own controller keep the actor sharp.

Anyone who can reach the port can command the rig, and replies are larger than requests, so listen
only on this machine or on the crew's own network. Nothing is saved.

## Commands

A datagram holds one command in ASCII, of up to 1,024 bytes, and gets one line back. Distances are
whole millimeters, or `inf`, which is 1 km. Times are milliseconds, up to a day. Positions are motor
steps from the low end stop. A motor takes up to 10 steps a millisecond.

| Command | What it does |
|-|-|
| `mount [SETTING…]` | Changes the lens, which cancels every calibration and erases the marks. The defaults, and the lens at the start, are `focal=50-100 aperture=2-22 close=500 travel=6000 slack=40`. For a prime, write `focal=35`. |
| `calibrate [MOTOR]` | Finds the end stops and the slack of `focus`, `iris` or `zoom`, or all three. Then it puts the ring back. |
| `move MOTOR POSITION [TIME [ease]]` | Turns a ring. With no time, it goes as fast as it can. |
| `mark NAME [DISTANCE]` | Names where focus is now. With no distance, it reads the lens's true one. A lens has up to 40 marks. |
| `unmark NAME` | Erases a mark. |
| `marks` | Adds `marks=NAME:POSITION:DISTANCE,…` to the reply. |
| `pull TO [TIME [ease]]` | Pulls focus to a mark or a distance. A distance is interpolated between the marks, so more marks make it more exact. |
| `pull FROM TO TIME [ease]` | Hurries to FROM, and then takes TIME to reach TO. Only that part is eased. |
| `follow DELAY` | Follows the rangefinder, and waits out people who cross for less than DELAY. See [Following](#following). |
| `stop` | Halts every motor, and ends following. |
| `actor DISTANCE [TIME]` | Places the actor, or has them walk there. `actor none` takes them off. |
| `cross DISTANCE TIME` | Has someone cross the shot at that distance, for that long. It's refused as `occupied` less than 100 mm from another passer-by, or from where the actor is now. The actor may still walk or be placed anywhere. |
| `cross none` | Takes every passer-by off at once, if there are any. |
| `take` | Starts a new take, which clears the soft moments, so ask for the old ones first. |
| `moments` | Adds `moments=FIRST-LAST,…`, the times of the take's latest 40 soft moments. |
| `status` | Adds the state of the rangefinder, the lens and the motors. |
| `cue NAME AT COMMAND` | Stores a `move`, `pull`, `follow`, `actor`, `cross` or `take` for AT after `action`, in place of any cue with that name. Only its wording is checked now. There's room for 32. |
| `uncue NAME` | Erases a cue, and `uncue *` erases them all. Nothing else does. |
| `action` | Starts a run of the cues. |
| `cut` | Skips every waiting cue. Whatever is turning, following, walking or crossing carries on. |
| `cues` | Adds `running=yes\|no started=TIME cues=NAME:AT:OUTCOME,…`, in playing order. |

### Timing and easing

A timed move or pull turns at an even speed, unless `ease` follows its TIME. Then the ring gathers
speed for the first half of TIME, and loses it in the second. When a fraction u of TIME has passed,
it has covered 2u² of its way, and from halfway on it has 2(1 − u)² left. Either way, the steps
covered are rounded down, and the slack is taken up first. An eased turn that replaces another
starts its curve afresh, and `stop` still halts it at once. It can be cued, and a mark may be called
`ease`.

Unless the ring is there already, a turn is `too_fast` with less than 1 ms for every 10 steps of its
way and all of the slack together. An eased ring reaches twice its average speed, so it also needs
1 ms for every 5 steps of its way. On the default lens, 3,000 steps take at least 304 ms even, and
600 ms eased.

### Numbers and questions

A command may begin with a number, as in `17 pull door 500`, and then its reply does too. Count
upward, and if no reply comes, send the same datagram again. A repeat of your latest command gets
the first reply and isn't carried out again, and an older one gets `error stale`. The server
remembers that for each address and port, until 10 seconds after the latest command last arrived.

`status`, `marks`, `moments` and `cues` are *questions* when nothing follows the word, and those
rules leave them out. A numbered question is always answered afresh, with its number. It's never
`stale`, uses up no number and overtakes nothing. If it's numbered higher than your latest other
command, it starts that command's 10 seconds again, even if they had run out. So polling with
higher numbers protects you from late copies.

## Following

After `follow DELAY`, focus follows a simulated rangefinder, which reads whoever is nearest once a
millisecond, with no noise. The *subject* is the distance that's being followed, and a passer-by is
*brief* until they've been there for the delay. Sent while following, `follow` only changes the
delay. Moving, pulling or calibrating focus ends following, and so do `stop` and `mount`.

**Telling people apart.** Two readings in a row that are within 10 mm count as one person, who is
*seen to move* if they differ. So someone who *takes another's place* is taken for them. If a
followed actor walks through a passer-by and on behind them, focus waits on that passer-by, however
brief they are. But anyone who crosses after `cross none` is someone new, even at the same distance
in the same millisecond, and an actor who's exactly where that newcomer is isn't seen to move just
then. For the actor, `cross none` is otherwise just as if the crossings had run out, and restarts no
wait.

**Picking someone up.** Following begins by halting the ring, with the subject where the marks
suggest that focus is. There's nobody to follow then, or from the moment that the stage is empty,
even if someone enters in the same millisecond. With nobody to follow, the subject stays as it was
until someone, nearer or farther, is seen to move or the reading has stood still for the delay. Time
before `follow` counts, but only from when the reading last changed, so an actor who has just
stopped waits out the rest of the delay.

**Once someone is being followed,** the subject goes to:
- anyone who's no nearer than the subject, at once;
- anyone who has been in view for the delay without a break, so a passer-by who stays is followed
  just as the actor would be;
- anyone nearer who's seen to move, since passers-by keep their distance. That leaves out someone
  who stepped in front where the subject couldn't have got to at 10 m/s.

So an actor who came nearer while hidden is picked up as soon as they're seen to move, even if they
walked out in front of the passer-by. One who stands still looks like a second passer-by, and has to
wait out the delay. So does one who jumps nearer in plain view, unless they're then seen to move
somewhere that they could have reached.

**The ring** turns to where the marks put the subject, but only while someone is being followed and
is in view. Otherwise it just finishes the turn that it was making, even if the marks change. Focus
counts as `moving` until the ring has been still for 100 ms.

**Following has these limits:**
- Focus doesn't guess where a hidden actor has gone, so one who keeps walking can go soft until
  they're seen again.
- Each passer-by restarts the wait for an actor who's standing still and hasn't been picked up. So a
  busy foreground can keep that actor soft for as long as it lasts.
- While someone is being followed, a farther reading is taken at once even if it's a brief
  passer-by. That includes one who's behind the actor when the actor leaves, or is new after
  `cross none`.
- Nothing is followed toward the camera at over 10 m/s, unless the delay is under 2 ms, which
  ignores nobody.
- An actor who comes too close leaves the ring at its stop, and is flagged soft.
- With too few marks, `follow` can turn focus off a sharp actor and leave them soft. Add marks near
  where the actor will be.

## Runs

Each cue is carried out when exactly AT milliseconds have passed, as if it had arrived first in that
millisecond, so those at 0 come before the reply to `action`. Ties go in the order that they were
added, and a replaced cue keeps its turn. Marks are looked up when the cue is played. A cue that's
refused changes nothing, and the run goes on. It lasts while any cue is waiting, and until then
`cue`, `uncue` and `action` are refused as `running`.

`action` is `no_cues` on an empty list. It's also refused if a cue would now be `uncalibrated`,
`no_such_mark`, `too_close` or `past_stop`, or is a `pull FROM TO TIME` that's `too_fast`. The reply
names the first such cue, as in `error no_such_mark preset: this lens has no mark with that name`.

The hand wins. A `move`, `pull`, `follow` or `calibrate` that's sent and accepted during a run skips
every waiting cue for the rings that it orders, and `stop` and `mount` do so for all three. Cues for
`actor`, `cross` and `take` still play.

In the reply to `cues`, `started` is the `time` of the latest accepted `action`, so `moments` can be
matched to cues. It and the list may be `none`. An outcome is `unplayed` for a new or replaced cue,
`waiting`, `done`, `skipped`, or the code that refused it, and stays until the next accepted
`action`.

## Replies

A refusal is `error CODE MESSAGE`, and changes nothing. src/refusal.stet lists the codes. Any other
reply is `ok` and these fields. It comes at once, without waiting for a motor.

| Field | Meaning |
|-|-|
| `time` | The time since the server started. |
| `focus`, `near`, `far` | Where the lens is really focused, and the nearest and farthest sharp distances, for a blur of 0.025 mm. |
| `eta` | The time that's left of the focus motor's move or pull. |
| `actor`, `soft` | Where the actor is, and whether that's outside `near` to `far`. |
| `soft_moments`, `soft_ms` | How many times the actor has gone soft in this take, and for how long in all. |

`status` adds these:

| Field | Meaning |
|-|-|
| `range`, `subject` | What the rangefinder reads, and the distance that's being followed. Either may be `none`. |
| `estimate` | Where the marks suggest that focus is, or `none` before calibration. |
| `focal`, `aperture` | The focal length and the f-number. |
| `MOTOR.state` | `uncalibrated`, `calibrating`, `moving` or `ready`. |
| `MOTOR.position`, `MOTOR.stalls` | Where the ring really is, and how often it has been driven against a stop. A calibration does that twice. |
| `MOTOR.travel`, `MOTOR.slack` | What calibration measured, once it has. |

## Limits

[Following](#following) lists its own limits. These are the others.

- With too few marks, a pull to a distance lands wide. With none, `pull 3000` focuses the default
  lens at 3.8 m.
- A numbered command is protected only for its 10 seconds. A copy that comes later is carried out,
  even if its sender has been polling without numbers, or with none higher than its latest
  command's.
- A pull keeps to its schedule, so with a lot of slack it starts unevenly. With `slack=1000`, the
  ring can wait for 100 ms, and then hurries to where it should be. An eased one does the same, so
  it may not start gently, or even land gently if it has barely the time.
- `action` puts nothing back, so two takes are alike only if the first cues do. Begin with
  `cross none`, or the last take's passers-by may still be there.
- A cued `move` or `pull TO` may be `too_fast` when it's played, though `action` was accepted. The
  take then runs without it, so read `cues` after a take.
- A passer-by's place is still `occupied` in their last millisecond. After `cue a 0 cross 800 400`,
  the next can cross there at 401, and not at 400.
- F-numbers are in tenths, so `mount aperture=0.95-16` is refused as `bad_lens`.

## What's proved

Of the three promises in SPEC.md, the first two are proved, and the third only in part.

1. **A calibrated motor never drives past its end stops, and changing the lens cancels the
   calibration.** This is proved.
2. **A mark lands on the same lens position from either direction.** This is proved.
3. **An obstruction shorter than the delay never pulls focus off the actor.** This is proved for as
   long as an actor who has been picked up stands still, and every passer-by is brief. It isn't true
   of every scene. If the actor moves or leaves, it's proved that a brief passer-by can move the
   subject in just two ways, which [Following](#following) describes. One is to within 10 mm of
   where the actor was last seen. The other is farther off, though never past an actor on stage.

The proofs are about the simulated rig, with any travel and slack. Most say what one command or one
millisecond does, whatever came before. None covers the socket, the clock, reading a datagram or
wording a reply, which are only tested. So is handing most commands, with their values, to the right
part of the rig or the cue list.

These are proved too:
- **Calibration.** Left alone, it finishes, measures the travel and the slack exactly, and puts the
  ring back. An uncalibrated motor stays still, and refuses to move, pull, mark or follow.
- **Moves and pulls.** One is accepted just when the motor is calibrated, its ends are on the lens,
  and it has the time. Left alone, it ends exactly on its goal when its time is up, and not before.
  The ring keeps to its curve as the slack allows, and never turns back or overshoots within a leg.
  After `stop`, no ring turns until it gets another order.
- **Marks.** One is accepted just when focus is calibrated and still, there's room, and its distance
  is possible and agrees with the other marks. The position for a distance is between the marks
  around it.
- **Following.** While every passer-by is brief, nobody is picked up on a stage that has been empty
  until the actor is seen. Wherever the actor walked before, a brief passer-by isn't picked up
  except by taking someone's place just then, unless someone has begun to cross exactly at the last
  reading. Once someone is being followed, an actor in view is followed at once if they're no
  nearer, or are seen to move and have kept to 10 m/s. The ring closes on a followed subject who's
  in view.
- **The scene.** A `cross` is accepted just when there's room, and nobody is less than 100 mm from
  it. After `cross none`, nobody is crossing until the next `cross`.
- **Soft moments.** `near` to `far` is exactly the distances that a thin lens blurs by at most
  0.025 mm. `soft_ms` counts just the milliseconds that end with the actor outside them.
- **Cues.** In a run, every cue is tried just once, at its millisecond and with ties in their turns,
  or else is skipped. It does what the same command would if it were sent. A hand order skips just
  the waiting cues for its rings.
- **Commands.** A refusal or a question leaves the rig and the cue list as they were. A question is
  always answered afresh, and uses up no number. Any other numbered command is tried just once, or
  not at all if that number or a higher one is remembered from its sender.

These are only tested:
- how near a pull to a distance lands, and that the ring is quick enough for a walking actor;
- the subject that following starts with, and counting how long someone has stood still;
- that people stand, walk and stay as they're told, and how a hidden actor reappears after
  `cross none`;
- working out the focus, the focal length and the aperture from the rings, and counting and listing
  a whole take's soft moments;
- that `uncue` erases the right cue, which cue a refused `action` names, and the order of `cues`;
- that a repeat gets the first reply, and that it takes 10,000 other senders to push a number out.

The lens's curves use floats, and their range is checked at run time. `stet prove` checks the
proofs, and `stet test --scripts` runs the tests.

## The code

| In src/ | |
|-|-|
| main, protocol, senders, command, reply, refusal | The socket, the clock and the protocol. |
| shoot, cue_list, playable | The rig with its cue list, and the commands that can be cued. |
| rig | The whole simulation, a millisecond at a time. `Rig.tick` lists what's claimed of each. |
| rig/ | The rig's parts: calibration, moves, pulls, marks, scene, following and softness. Each has its commands and the wording of its claims. |
| motor, scale, follower, soft_log | The controller, which works from motor loads, marks and sightings, and its log. |
| rangefinder | What the rangefinder reads, and what it remembers of who that is. |
| lens, gear, stage, optics, ramp | The simulated world. |

Tests are in the .tests file beside their module or part, and helpers.tests has what they share. But
easing's are in rig/easing.tests, the scene's in stage.tests, softness's in soft_log.tests, and
those of `cross none` with following's. cue_list.tests compares drawn runs with a slow model, and
test/shoot.py runs the built server in real time.
