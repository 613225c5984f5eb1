# Notes

## Rules that must always hold
1. Two discharges are never less than a second apart, even across retries and resumes.
2. For each pin and level, each polarity gets exactly its planned count, less what rules 10 and 11
   skip. No other discharge is ever skipped, and a skipped one is never counted. No lost reply, crash
   or resume adds a discharge or skips one.
3. For each pin and level, the polarities come in the order that the plan gives.
4. The gun never fires at a level that the controller hasn't confirmed.
5. No pin gets more than its maximum voltage, whatever the margin.
6. Nothing more is fired after the device resets or I abort, until I resume.
7. The report shows what happened. It never calls a pin passed unless all its discharges passed.
8. Once a run belongs to an address, it sends nothing to any other until I move it.
9. Every shot that I settle by hand shows in the report.
10. Once a pin that stops on failure has failed, it gets no more discharges at that level or above,
    even across crashes and resumes.
11. A pin that I gave up gets no more discharges at all, even across crashes and resumes.
12. The report never says that a pin met its criterion, or withstood a level, unless the counted
    discharges show it.
13. A run keeps one margin from start to end, and no resume adds it a second time.
14. The report shows the voltages that were really fired.
15. No command changes another run's results.
16. No resume fires past a reset that an abort kept from me.

## Other rules
- A plan is refused if it repeats a pin, a level or a polarity, has an empty list or an unknown
  field, or has a pin name that's blank or unprintable.
- A plan's `margin_percent`, a whole number from 0 to 100, raises every level, rounded up to a whole
  volt. The raised level is the one that's fired and shown. A margin other than 0 heads `check` and
  every report. Changing it changes the plan, even if the raised levels stay the same.
- `run` refuses a folder that already has a run, and `resume` refuses a plan that has changed.
- A run that was saved with no address belongs to that of its next attempt to fire, `move` or
  settled shot, whether I settle it or a resume reads it back.
- `move` prints nothing. It's refused if GUN_URL is unset or invalid, or the folder has no run or is
  in use. It ties a run to its address even if that hasn't tried to fire yet.
- A pin whose remaining discharges are all skipped has nothing left to fire, so `give-up` refuses it.
- A `give-up` that can't be saved exits with 2, and may still have taken effect. Repeating it makes
  sure: the pin is given up for good if that succeeds, or says that nothing is left.
- A pin's name may start with a dash. One named `-h`, `--help` or `--` has to follow `--` in `give-up`.
- A reset that I enter with `settle` needs no extra resume, even if an abort left that shot in doubt.
- A reset stops the run with exit code 3 even if it leaves nothing to fire. The resume then gives
  the verdict.
- A resume that stops at a reset counted after an abort leaves the next to tell of it again if it's
  aborted too, can't write the message, or can't save that it has. In the last case it exits with 4.
- If the controller's reason quotes GUN_URL's query, that's printed as `...`.
- Only one command at a time may change a folder. `report` works at any time.
- A command keeps to the folder that it opened, wherever that's moved, and whatever a link to it is
  pointed at. If it's deleted, a run stops as one that can't be saved.
- If run.json is a link, a command that changes the run follows it only by a plain name, to a file
  in the same folder.
- A refusal other than a 429 or a 503, or a confirmation of some other setting, stops the run at
  once. But after a refusal to fire, the controller is first asked about the shot. If it says that
  the shot fired, that's counted as usual. If it can't say, the shot is in doubt, and `settle` takes
  my word.
- The command that gets a refusal to fire, even a 429 or a 503, tells me of it on standard error
  with its reason, whatever follows.
- A request has 10 s to be answered. Unless it's to fire, it's tried up to four times in a minute.
- A fire command is never sent again. If it's lost and the gun didn't fire, that discharge starts
  again from its level, and the run stops after three such misfires in a row.
- An abort stops any request to arm or fire that hasn't been sent yet, even if it comes during a save
  or while the run is suspended.
- An abort (SIGINT, SIGTERM or SIGHUP) takes up to 5 s to count the shot in flight and disarm the
  gun. The program then ends by that signal. A second Ctrl-C, or Ctrl-\, ends it at once like a
  kill, which may leave the gun armed with no warning.
- A run that stops says why only once it has tried to disarm the gun.
- A request to arm that went unanswered could be carried out after the last disarm, so the command
  then ends with a warning that the gun may still be armed.
- `settle` asks the controller first, and is refused if that knows the answer. Once the run has
  saved the controller's word that a shot fired, it can't be settled as not fired. If the controller
  then calls it canceled, it's in doubt.
- A shot that's settled as not fired is tried again. Its mark changes no count, outcome or exit
  code. A shot that the controller itself calls canceled gets no mark, and nor does one that was
  settled before the program kept these marks.
- A command waits a second before its first request, so that the request limit also holds from one
  command to the next.
- A 429 holds later requests back for its Retry-After, and at least a second. A 503 does so only if
  it has a Retry-After. A wait of over a minute stops the run. But a disarm keeps only to `--rate`
  and to a wait that answered a disarm, so it's sent at once whatever another request was told.
- An abort sits out a wait for the shot's result only if that ends within 3 s of the abort, so that
  there's time to disarm. Otherwise the shot stays pending.
- The report goes to standard output, and a line for each shot to standard error. That line comes
  before the result is saved, so a resume repeats it if the save didn't last.
- If the save after a discharge fails, the run still asks for the result and prints the shot's line,
  if the controller gives it. It then exits with 4, even after a reset, and the shot stays pending.
