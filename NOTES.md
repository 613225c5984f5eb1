# Notes

## Rules that must always hold
1. Two discharges are never less than a second apart, even across retries and resumes.
2. For each pin and level, the polarities come in the plan's order, and each gets exactly its planned
   count, less what rule 6 skips. No lost reply, crash or resume adds a discharge or skips one.
3. The gun never fires at a level that the controller hasn't confirmed.
4. No pin gets more than its maximum voltage, whatever the margin.
5. Nothing more is fired after the device resets or I abort, until I resume. No resume fires past a
   reset that an abort kept from me.
6. A pin that I gave up gets no more discharges, and one that stops on failure gets none at or above
   a level where it failed, even across crashes and resumes. No other discharge is ever skipped, and
   a skipped one is never counted.
7. The report shows what happened, with the voltages that were really fired and every shot that I
   settled by hand. It never calls a pin passed unless all its discharges passed, and never says that
   a pin met its criterion, or withstood a level, unless the counted discharges show it.
8. Once a run belongs to an address, it sends nothing to any other until I move it.
9. A run keeps one margin from start to end, and no resume adds it a second time.
10. No command changes another run's results.

## Other rules

### Plans and folders
- A plan is refused if it repeats a pin, a level or a polarity, has an empty list or an unknown
  field, or has a pin name that's blank or unprintable.
- `run` refuses a folder that already has a run.
- Only one command at a time may change a folder. `report` works at any time.
- If run.json is a link, a command that changes the run follows it only by a plain name, to a file
  in the same folder.

### Stopping
- The report goes to standard output, and a line for each shot to standard error. That line comes
  before the result is saved, so a resume repeats it if the save didn't last.
- A run that stops says why only once it has tried to disarm the gun.
- A reset stops the run with exit code 3 even if it leaves nothing to fire, and the resume then gives
  the verdict. The code is 4 if the run can't save that reset, or can't save that it has told of one
  that was counted after an abort.
- An abort (SIGINT, SIGTERM or SIGHUP) stops any request to arm or fire that hasn't been sent, even
  if it comes during a save or while the run is suspended. It takes up to 5 s to count the shot in
  flight and disarm the gun. It sits out a wait for that shot's result only if the wait ends within
  3 s of the abort, and otherwise leaves the shot pending. Ctrl-\ ends the program like a kill.
- A request to arm that went unanswered could be carried out after the last disarm, so the command
  then ends with a warning that the gun may still be armed.

### Requests
- A command waits a second before its first request, so that the request limit also holds from one
  command to the next.
- A request has 10 s to be answered. Unless it's to fire, it's tried up to four times in a minute.
- A fire command is never sent again. If it's lost and the gun didn't fire, that discharge starts
  again from its level, and the run stops after three such misfires in a row.
- A refusal other than a 429 or a 503, or a confirmation of some other setting, stops the run at
  once. But after a refusal to fire, the controller is first asked about the shot. If it says that
  the shot fired, that's counted as usual, and if it can't say, the shot is in doubt.
- Every refusal to fire, even a 429 or a 503, is told on standard error with its reason, whatever
  follows.
- A 429 holds later requests back for its Retry-After, and at least a second. A 503 does so only if
  it has a Retry-After. A wait of over a minute stops the run. A disarm still keeps to `--rate`.

### Settling, moving and giving up
- `settle` asks the controller first, and is refused if that knows the answer. If the controller
  calls a shot canceled after the run has saved its word that the shot fired, the shot is in doubt.
- A shot that's settled as not fired is tried again. Its mark changes no count, outcome or exit
  code. A shot that the controller itself calls canceled gets no mark, and nor does one that was
  settled before the program kept these marks.
- A reset that I enter with `settle` needs no extra resume, even if an abort left that shot in doubt.
- `move` prints nothing. It's refused if GUN_URL is unset or invalid, or the folder has no run. It
  ties a run to its address even if that hasn't tried to fire yet.
- A pin whose remaining discharges are all skipped has nothing left to fire, so `give-up` refuses it.
- A `give-up` that can't be saved exits with 2, and may still have taken effect. Repeating it makes
  sure: the pin is given up for good if that succeeds, or says that nothing is left.
