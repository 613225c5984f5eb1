# esd

Runs a contact discharge test plan on a discharge gun, through its controller's HTTP API. For each
discharge it sets the level, arms the gun, waits a second, fires, and reads back whether the device
passed, glitched or reset. It prints a report for each pin, and a run that stops can be resumed.

## Try it

    stet build -o tmp/esd
    python3 demo/simulated_gun.py 8077 --glitch 2 --reset 3 &
    export GUN_URL=http://127.0.0.1:8077
    tmp/esd check demo/plan.json            # describes the plan, without firing
    tmp/esd run demo/plan.json tmp/unit1    # stops when the device resets
    tmp/esd resume demo/plan.json tmp/unit1
    tmp/esd report tmp/unit1
    kill $!

Each run keeps its progress in a folder of its own. A glitch is counted and the run goes on. A reset
is counted and stops it. Ctrl-C aborts it. The gun is disarmed at the end, or you're warned that it
may still be armed. A kill or a second Ctrl-C skips that. `--rate N` gives the controller's limit in
requests a second, which is 10 by default.

An abort stops the fire command unless that has been sent, even if it comes during a save, while the
command is connecting, or while the run is suspended. **It can't call back a command that's on its
way,** so wait for the run to end before you reach for the device. The runner looks for an abort just
before it hands the command to the operating system. An abort between those two steps is missed.
That's normally a few microseconds, but lasts longer if the run is suspended or stalled exactly there.

An abort can also end whatever the run prints to, such as `tee`. So a reset that's counted after an
abort stops the next resume, which names its setting, fires nothing, prints the report and exits with
3. The resume after that goes on, unless this one was aborted too, or couldn't write its message or
save. Other resets need no extra resume.

If the save after a discharge fails, the run still asks for that shot's result and prints its line.
It then stops with 4, and the shot stays pending. If the controller restarts before you resume,
settle the shot as that line says.

FOLDER may be a link. A command keeps to the folder that it opened, even if you rename that or point
the link elsewhere, though its messages still use the old name. If you delete the folder, the run
stops as one that can't be saved.

**A gun serves one run at a time, and it's your duty to see to that.** The runner can't tell that
another is using the gun. Two runs would cancel each other's shots, each would use the whole request
limit, and a reset would stop only one of them.

If the controller restarts and forgets a shot before its result is saved, the run stops and doesn't
guess. Say what you saw with `esd settle FOLDER RESULT`, where RESULT is `passed`, `glitched`,
`reset` or `not-fired`, and then resume. The report marks each of these on its row, as in
`(1 entered by hand, 2 settled as not fired)`. If the controller had refused to fire the shot, the
command that got the refusal says so, with its reason. Only that command does: a refusal isn't saved,
so no later `resume`, `settle` or `report` repeats it.

`esd give-up FOLDER PIN` skips all that pin's remaining discharges for good, whether or not it has
been started. It needs no GUN_URL, sends no request and prints nothing. Counts, marks and the run's
address stay as they were. It's refused if the plan has no such pin, the pin has nothing left to
fire, any shot is pending, or the folder has no run or is in use.

| Exit code | Meaning |
|-|-|
| 0 | Every pin met its criterion, or `check`, `settle`, `move` or `give-up` succeeded |
| 1 | The run has ended, and some pin didn't meet its criterion. From `report`, it may also be unfinished |
| 2 | A problem with the command, the plan, the folder or the address. Nothing was fired |
| 3 | Stopped because the device reset |
| 4 | Stopped because the controller refused or didn't answer, or the run couldn't be saved |
| 5 | Stopped with a shot in doubt, which needs `settle` |
| 101 | It would have been 0, but the output couldn't be written. Or the program hit a bug |

## A run's bench

A run belongs to the address in GUN_URL from its first attempt to fire. Until then any address will
do. At another address, `resume` and `settle` send nothing, change nothing and exit with 2.
Addresses are compared as written, less any query and final slash. A query may hold a key, so it's
never saved or printed.

If the controller's address changes, `esd move FOLDER` is your word that GUN_URL now names the same
bench. It saves that address and sends no request. Counts and any pending shot stay as they were.

**The runner knows a bench only by its address.** It can't tell if another bench takes over that
address, or if two benches differ only in their queries. A run that an earlier version saved has no
address until it next tries to fire, settles a shot or is moved, so check GUN_URL before you
resume it.

## The plan

    {"pins": [
      {"name": "VBUS", "max_volts": 8000, "levels": [4000, 8000],
       "polarities": ["positive", "negative"], "count": 10}
    ]}

Pins and levels are taken in the order given, and levels are in whole volts. Each polarity gets
`count` discharges at each level. They alternate (+ - + -), unless the pin has
`"sequence": "grouped"` (+ + - -). A plan with a level above its pin's `max_volts` is refused.
Pin names are compared exactly, so `A` and `a` are two pins.

A pin's `"criterion"` is `"A"`, the default, or `"B"`. Under A a glitch or a reset is a failure, and
under B only a reset is. Results entered by hand count alike. If the pin has
`"stop_on_failure": true`, a failure skips its remaining discharges at that level and any higher one,
in both polarities. Lower levels that come later in the plan are still fired. Changing either field
changes the plan, so `resume` refuses it, but writing out a default is no change.

To test harder than the levels say, put `"margin_percent"` beside `"pins"`. It's a whole number from
0, the default, to 100. Every level is raised by that percentage and rounded up to a whole volt, so
10 makes 4000 V into 4400 V, and 251 V into 277 V. The raised level is what's fired, and what's shown
everywhere. With a margin, `check` and every report begin with a line such as
`Levels include a margin of 10%.` `resume` refuses a changed margin, but writing out 0 is no change.

**A margin doesn't raise `max_volts`.** A plan is refused if a raised level is above its pin's
maximum, so 8000 V with a margin of 10 needs a `max_volts` of at least 8800.

## The report

Each pin has a heading with the worst that happened to it, a row for each level and polarity, and a
line such as `Criterion B: failed at 6000 V. Withstood 4000 V.`

- A row with skipped discharges ends with `(skipped)`, after any other marks. They're never counted,
  so that pin's heading still says "unfinished".
- The verdict gives the lowest level with a failure. With no failure, it's `met` if all the pin's
  planned discharges are counted, and otherwise `undecided`.
- The level withstood is the highest such that it, and every level of lower voltage, has had all its
  discharges with no failure.
- If you gave the pin up, the line ends with `Given up.`

## The controller's API

A setting is `{"pin": "VBUS", "volts": 4000, "polarity": "positive"}`. Success is status 200, and a
refusal is a 4xx, which may have `{"error": "why"}`. The controller switches to the setting's pin
itself, so a run doesn't pause between pins. A busy controller answers 429 or 503, and may ask for a
wait with Retry-After. A disarm doesn't wait, unless it was a disarm that got that answer.

| Request | Answer |
|-|-|
| `PUT /level`, with a setting | The setting that the gun now has |
| `POST /arm`, with a setting | `{"shot": ID}`, or a refusal if the gun isn't at that setting |
| `POST /shots/ID/fire` | 200 once it has fired, or a refusal if that shot isn't armed |
| `GET /shots/ID` | `{"state": …}`: `armed`, `canceled`, `passed`, `glitched` or `reset`. 404 if unknown |
| `POST /disarm` | 200 |

Only one shot is armed at a time, and it fires at most once. Setting a level, arming and disarming
each cancel it for good. An ID is made of ASCII letters, digits, `-` and `_`, and is never used
again, even after a restart.

## What's proved, and what's tested

All of this trusts the controller to keep to that API. The proofs share these limits:
- They're about one command at a time, which isn't aborted and can write its output.
- They cover what the runner decides to ask of the gun. That each HTTP request then goes to GUN_URL,
  with the right pin, voltage, polarity or shot in it, is only tested.
- They cover the counts and verdicts that the runner works out. That the report prints them
  correctly, and that a saved run reads back as it was, is only tested.
- They say when the gun may fire. That a valid plan is started and run to its end is only tested.

**Proved, of firing**
- The runner never asks for a level, or arms the gun, above a pin's maximum. It keeps to the plan
  that the command has just read, even on a resume.
- It fires only a shot that it armed after the controller confirmed that same pin, level and polarity.
- It saves a shot's id before firing it, and sends at most one fire request for each arming.
- Discharges have to be a second apart. It's proved that the runner asks for a second's pause between
  arming and firing. That a second really passes is only tested.
- Pins and levels come in the plan's order. It fires only at a setting that the plan lists, once
  every earlier pin, and every earlier level of that pin, has all its discharges counted or skipped.
- Once a command has read back a reset, it fires nothing more.
- If a reset is saved as counted after an abort, a resume stops at it without arming or firing.
  That every such reset is saved so, and stays so until you're told, is only tested.
- Once the controller has said that a shot fired, it's asked for the result, even if a save fails.
  That the result is then printed is only tested.
- A run that has armed the gun asks to disarm it afterward, whether it finishes or stops. After
  each arming, it prints nothing of its own until it has fired or asked to disarm.
- It uses the network for nothing but the gun's operations.

**Proved, of the margin**
- Reading a plan raises each of its levels by its margin, once, rounded up to a whole volt, and
  changes nothing else. No level is lowered, or ends up above the maximum that the file gives.
- A plan that's otherwise valid is refused just when a raised level would be above its maximum.
- `run` and `resume` fire only if the run has exactly those raised levels and that margin. Counting a
  shot, `move` and `give-up` leave both as they were.

**Proved, of the bench**
- If a run belongs to an address other than GUN_URL's, a command on it sends no request. Reading the
  address from GUN_URL is only tested.
- The address is saved before each shot is fired, and when a shot is settled. Firing and settling
  never move a run to another address.
- `move` changes nothing but the address, and sends no request.

**Proved, of the folder**
- A command opens at most one folder to change, and saves files only through that, never by its path.
  That an open folder stays the same one when it's moved or relinked is only tested.

**Proved, of counting**
- A new run starts with no results and no pin given up. A resume loses no result or mark that it
  loaded, and leaves the same pins given up.
- The runner goes on from a shot only once it has counted it and saved that, or the controller says
  that it was canceled. If the run stops before then, the shot stays pending.
- A shot is counted with the result that the controller read back for it, on the setting that it
  was fired at, and no other count changes.
- A confirmation, a shot's id and a result are what the controller's 200 response holds. Only a 404
  is taken to mean that it doesn't know a shot.
- The counts never exceed the plan or break its order of polarities, and a run only finishes when
  each polarity has exactly its count, apart from what's skipped.
- `settle` counts the pending shot and no other, with the result that you gave, as entered by hand.
  `not-fired` adds one mark to that shot's setting and counts nothing. A `settle` that's refused
  changes nothing, and a shot that the controller settles gets no mark.
- `settle` takes your word in just two cases: the controller doesn't know the shot, or it calls the
  shot canceled after saying that it fired. It never takes `not-fired` once the controller has said
  that the shot fired. Both rules go by what was saved, so they miss an answer that a kill or a
  failed save lost.

**Proved, of skipping**
- The runner never fires at a pin that's given up. If a pin stops on failure, it never fires at or
  above a level where a failure is counted, whether that came from the controller or by hand.
- A run skips no other discharge.
- Only `give-up` gives a pin up. It saves the run with that pin given up and nothing else changed,
  and sends no request. Once it has read the run, it refuses just when a shot is pending, or the
  plan has no such pin with anything left to fire.

**Proved, of the verdict**
- A pin's outcome is "passed" exactly when all its planned discharges are counted as passed. It's
  "reset" if any is counted as a reset, and otherwise "glitched" if any is counted as a glitch.
- A pin has met its criterion exactly when all its planned discharges are counted and none is a
  failure. If any is, it has failed at the lowest level that had one.
- The level withstood is the highest that, along with every lower one, has had all its discharges
  with no failure. If any level is like that, one is given.
- `report`, and a `run` or `resume` that reaches the end of the plan, exit with 0 exactly when every
  pin has met its criterion. A run that stops early never exits with 0, and nor does one that has
  read back a reset. After reading back a glitch, it can exit with 0 only if the counts show a glitch
  on a pin under criterion B.

**Checked at run time:** a plan and a saved run are checked against their rules as they're read.

**Only tested**
- That the gun's real discharges are a second apart and match the counts, with the right results,
  across lost, late and refused requests, kills, power cuts and clock changes.
- That a failure's skips and a give-up last through kills, power cuts and a failing disk.
- All that happens after an abort, and when two commands run at once. That includes an abort's
  stopping a fire command that hasn't been sent.
- That the gun really ends up disarmed or you're warned, and that you're told of a reset before a
  resume goes on from it.
- That you're told of each refusal to fire, with its reason.
- How addresses are compared, and that no redirect is followed.
- That a query is never saved or printed. If the controller's reason quotes just a part of it, such
  as the key, that part is printed.
- That a run which was saved without an address, or before criteria or margins, still opens.
- The HTTP requests' retries and rate, including from one command to the next. That they obey a busy
  controller's waits, and that a disarm doesn't wait for another request's.
- The report's text, including its marks. It's compared with what a fake gun saw, through generated
  glitches, resets, signals, controller restarts and settled shots. The `skipped` marks and each
  pin's last line are compared with a model, on generated plans, failures and give-ups.
- That `check`, messages and the report print the raised levels, and the margin's line. With a
  margin, the report is compared with what the gun fired, across lost requests, kills and power cuts.
- Which of the exit codes 2 to 5 a stop gives.
