# esd

`esd` tests how a product stands up to electrostatic discharge. You write a plan that lists its pins
and the voltages to try, and `esd` steps a discharge gun through that plan over the HTTP API of the
gun's controller. For each discharge it sets the level, arms the gun, waits a second, fires, and
reads back whether the device passed, glitched or reset. It prints a report for each pin, and a run
that stops can be resumed.

## Try it

This runs demo/plan.json on a simulated gun, and takes about 15 seconds. The simulated device
glitches at its second discharge and resets at its third.

    stet build -o tmp/esd
    python3 demo/simulated_gun.py 8077 --glitch 2 --reset 3 &
    export GUN_URL=http://127.0.0.1:8077
    tmp/esd check demo/plan.json               # describes the plan, without firing
    tmp/esd run demo/plan.json tmp/unit1       # stops when the device resets
    tmp/esd resume demo/plan.json tmp/unit1    # fires the rest
    tmp/esd report tmp/unit1                   # prints the report again
    kill $!

`resume` and `report` both print this:

    Pin VBUS (maximum 8000 V): reset
     level  polarity   fired  passed  glitched  reset
    4000 V  positive  2 of 2       1         0      1
    4000 V  negative  2 of 2       1         1      0
    8000 V  positive  2 of 2       2         0      0
    8000 V  negative  2 of 2       2         0      0
    Criterion A: failed at 4000 V. Withstood no level.

    Pin D+ (maximum 2000 V): passed
     level  polarity   fired  passed  glitched  reset
    2000 V  negative  2 of 2       2         0      0
    2000 V  positive  2 of 2       2         0      0
    Criterion A: met. Withstood 2000 V.

Each run keeps its progress in a folder of its own, so remove tmp/unit1 before you try this again.

## At the bench

GUN_URL gives the controller's address. If the controller's limit isn't 10 requests a second, give
it with `--rate N`. A glitch is counted and the run goes on. A reset is counted and stops the run,
so that you can see to the device before you resume. Ctrl-C aborts the run.

### Staying safe

When a run ends, it disarms the gun or warns you that the gun may still be armed. That has limits.

- **Wait for an aborted run to end before you reach for the device.** An abort stops a fire command
  that hasn't been sent, but it can't call back one that's on its way. It's also missed if it comes
  between the runner's last look for it and the sending. That's normally a few microseconds, but
  it's longer if the run is suspended or stalled exactly there.
- **Don't pause a run with Ctrl-Z.** That can leave the gun armed, and `fg` then fires at once.
- **No warning doesn't mean that the gun is disarmed.** A kill or a second Ctrl-C skips both the
  disarm and the warning. The warning is lost if the output is gone, as when Ctrl-C also ends `tee`.
  A later `report` never gives that warning, even after a kill.
- **See to it that a gun serves one run at a time.** The runner can't tell that another is using the
  gun. Two runs would cancel each other's shots, each would use the whole request limit, and a reset
  would stop only one of them.
- **Don't resume a copy of a run's folder.** A copied or restored folder resumes as if it were the
  only one, which adds discharges.

### When a run stops

| Exit code | Meaning |
|-|-|
| 0 | Every pin met its criterion, or `check`, `settle`, `move` or `give-up` succeeded. |
| 1 | The run has ended, and some pin didn't meet its criterion. From `report`, it may also be unfinished. |
| 2 | There's a problem with the command, the plan, the folder or the address. Nothing was fired. |
| 3 | The device reset. Resume when it's ready. |
| 4 | The controller refused or didn't answer, or the run couldn't be saved. Resume when that's fixed. |
| 5 | A shot is in doubt. Settle it, and then resume. |
| 101 | It would have been 0, but the output couldn't be written. Or the program hit a bug. |

An aborted run normally ends by its signal. It may end with exit code 130 instead, so a shell loop
over several devices has to stop at that code too.

**A shot in doubt.** A shot is pending from just before it's fired until its result is saved. If the
controller restarts and forgets it in that time, the run stops and doesn't guess. Say what you saw
with `esd settle FOLDER RESULT`, where RESULT is `passed`, `glitched`, `reset` or `not-fired`, and
then resume. If the controller had refused to fire the shot, only the command that got the refusal
says so, since a refusal isn't saved. A `settle` that exits with 2 because it couldn't save may have
taken effect, so look at the report.

**A reset after an abort.** An abort can end whatever the run prints to, so you may not hear of a
reset that's counted after one. The next resume names that reset's setting, fires nothing, prints
the report and exits with 3. The resume after that goes on, unless this one was aborted too, or
couldn't write its message or save. Other resets need no extra resume.

**A save that fails.** If the save after a discharge fails, the run still asks for that shot's
result and prints its line. It then exits with 4, and the shot stays pending. If the controller
restarts before you resume, settle the shot as that line says.

### Giving up a pin

`esd give-up FOLDER PIN` skips all that pin's remaining discharges for good, whether or not it has
been started, and changes nothing else. It needs no GUN_URL, sends no request and prints nothing.
It's refused if the plan has no such pin, the pin has nothing left to fire, any shot is pending, or
the folder has no run or is in use. A pin's name may start with a dash, but one named `-h`, `-help`,
`--help` or `--` has to follow `--`, as in `esd give-up unit1 -- -help`.

### A run's bench

A run belongs to the address in GUN_URL from its first attempt to fire. Until then any address will
do. At another address, `resume` and `settle` send nothing, change nothing and exit with 2. If the
controller's address changes, `esd move FOLDER` is your word that GUN_URL now names the same bench.
It saves that address, changes nothing else and sends no request.

**The runner knows a bench only by its address,** which it compares as written, less any query and
final slash. It can't tell if another bench takes over that address, or if two benches differ only
in their queries. A run that an earlier version saved has no address until it next tries to fire,
has its pending shot read back or settled, or is moved, so check GUN_URL before you resume it.

A query may hold a key, so the runner never saves it, and prints `...` where the controller's reason
quotes all of it. **A key is printed if the controller quotes it without the rest of the query.**

### A run's folder

FOLDER may be a link. A command keeps to the folder that it opened, even if you rename that or point
the link elsewhere, though its messages still use the old name. If you delete the folder, the run
stops as one that can't be saved.

## The plan

    {"pins": [
      {"name": "VBUS", "max_volts": 8000, "levels": [4000, 8000],
       "polarities": ["positive", "negative"], "count": 10}
    ]}

Pins and levels are taken in the order given, and levels are in whole volts. Each polarity gets
`count` discharges at each level. They alternate (+ - + -), unless the pin has
`"sequence": "grouped"` (+ + - -). A plan with a level above its pin's `max_volts` is refused.
Pin names are compared exactly, so `A` and `a` are two pins.

A pin's `"criterion"` is `"A"`, the default, or `"B"`. Under A a glitch or a reset is a failure, and
under B only a reset is. Results entered by hand count alike. If the pin has
`"stop_on_failure": true`, a failure skips its remaining discharges at that level and any higher one,
in both polarities. Lower levels that come later in the plan are still fired.

To test harder than the levels say, put `"margin_percent"` beside `"pins"`. It's a whole number from
0, the default, to 100. Every level is raised by that percentage and rounded up to a whole volt, so
10 makes 4000 V into 4400 V, and 251 V into 277 V. The raised level is what's fired, and what's shown
everywhere. With a margin, `check` and every report begin with a line such as
`Levels include a margin of 10%.` **A margin doesn't raise `max_volts`,** so 8000 V with a margin of
10 is refused unless `max_volts` is at least 8800.

`resume` refuses a plan that has changed in any field, even a margin that rounds to the same levels.
Writing out a default is no change.

## The report

Each pin has a heading with the worst that happened to it, a row for each level and polarity, and a
last line with its verdict.

- A row marks the shots that you settled, as in `(1 entered by hand, 2 settled as not fired)`.
- A row with skipped discharges has `skipped` as its last mark. They're never counted, so that pin's
  heading still says "unfinished".
- The verdict gives the lowest level with a failure. With no failure, it's `met` if all the pin's
  planned discharges are counted, and otherwise `undecided`.
- The level withstood is the highest such that it, and every level of lower voltage, has had all its
  discharges with no failure.
- If you gave the pin up, the line ends with `Given up.`

## The controller's API

A setting is `{"pin": "VBUS", "volts": 4000, "polarity": "positive"}`. Success is status 200, and a
refusal is a 4xx, which may have `{"error": "why"}`. The controller switches to the setting's pin
itself, so a run doesn't pause between pins. A busy controller answers 429 or 503, and may ask for a
wait with Retry-After. A disarm doesn't wait, unless it was a disarm that got that answer.

| Request | Answer |
|-|-|
| `PUT /level`, with a setting | The setting that the gun now has |
| `POST /arm`, with a setting | `{"shot": ID}`, or a refusal if the gun isn't at that setting |
| `POST /shots/ID/fire` | 200 once it has fired, or a refusal if that shot isn't armed |
| `GET /shots/ID` | `{"state": …}`: `armed`, `canceled`, `passed`, `glitched` or `reset`. 404 if unknown |
| `POST /disarm` | 200 |

Only one shot is armed at a time, and it fires at most once. Setting a level, arming and disarming
each cancel it for good. An ID is made of ASCII letters, digits, `-` and `_`, and is never used
again, even after a restart.

## What's proved, and what's tested

`stet prove` checks the proofs, and `stet test --scripts` runs the tests. Both trust the controller
to keep to that API. The proofs are about one command at a time, which isn't aborted and can write
its output. They cover what the runner decides to ask of the gun, and the counts and verdicts that
it works out.

### Proved

- **Levels.** The runner never asks for a level, or arms the gun, above a pin's maximum in the plan
  that it has just read. A margin is added once and rounded up, and a run keeps to it. The runner
  fires only a shot that it armed after the controller confirmed that pin, level and polarity.
- **Firing.** It saves a shot's id first, asks for a second's pause between arming and firing, and
  sends at most one fire request for each arming. A run that has armed the gun asks to disarm it.
- **Order.** Pins and levels come in the plan's order. The counts never exceed the plan or break its
  order of polarities, and a run only finishes when every count is met, apart from what's skipped.
- **Skipping.** It never fires at a pin that's given up, or at or above a counted failure on a pin
  that stops on failure. It skips nothing else, and only `give-up` gives a pin up.
- **Resets.** Once a command has read back a reset, it fires nothing more. If a reset is saved as
  counted after an abort, a resume stops at it without arming or firing.
- **Counting.** A shot that was sent is counted as the controller read it back, on its own setting,
  unless it was canceled or stays pending. A resume loses no result or mark that it loaded.
- **Settling.** `settle` records your word for the pending shot alone, with a mark, and only if the
  controller can't account for it. It never takes `not-fired` once the controller has said that the
  shot fired. It goes by what was saved, so it misses an answer that a kill or a failed save lost.
- **Verdicts.** A pin has passed exactly when all its planned discharges are counted as passed. Its
  verdict and its level withstood are as "The report" describes. `report`, and a run that reaches
  its end, exit with 0 exactly when every pin met its criterion. A run that stops early never does.
- **The bench and the folder.** A command sends no request for a run that belongs to another
  address. It opens at most one folder to change, and saves only through that. `move` changes only
  the address, and `give-up` only gives up its pin.

A plan and a saved run are also checked against their rules each time that they're read.

### Only tested

- That a valid plan runs to its end, and that the gun's real discharges are a second apart and match
  the counts and skips, across lost, late and refused requests, kills, power cuts and clock changes.
- All that happens after an abort, or when two commands run at once.
- That the gun really ends up disarmed or you're warned, within the limits in "Staying safe".
- That you're told of a reset before a resume goes on from it, of each refusal to fire, and of a
  shot's result when its save fails.
- That each HTTP request goes to GUN_URL with the right setting or shot in it, keeps to the rate and
  to a busy controller's waits, is retried as it should be, and follows no redirect.
- How addresses are read and compared, and how a query is hidden.
- That a saved run reads back as it was, even from an earlier version, and that an open folder stays
  the same one when it's moved or relinked.
- The text of `check`, the messages and the report, and which of the exit codes 2 to 5 a stop gives.
  The report is compared with what a fake gun saw, and with a model of the plan.
