# Reviews

## 2027-01-07, of be24bcd

I ran the built program against demo/simulated_gun.py's gun, with faults added. I tried:
- 60 generated plans with margins, criteria and skips, through lost, late and refused requests,
  aborts and kills. The discharges, their gaps, the report's rows and the exit code matched a model.
- The margin's edges, odd pin names, addresses and queries, and a run.json cut short at every byte.
- Slow replies, dropped connections, `--rate 1`, and output that's closed or full.
- Folders that are linked, renamed or replaced during a run, and two commands at once.
- A nearly finished run of 20,000 pins and 240,000 rows, whose `report` took under a second.

### Bugs

**1. If a run's folder is replaced while it runs, it overwrites another device's results.** A device
that failed is then reported as passed.

Input: the plan is VBUS, 4000 V, positive, count 3.
1. `esd run plan.json unit1`. The first discharge glitches, so it ends with
   `Criterion A: failed at 4000 V`.
2. `mkdir unit2; ln -s unit2 current; esd run plan.json current`, on a device that always passes.
3. While that run's second shot is armed, `ln -sfn unit1 current`, as one might to look at unit1.

Right answer: unit1 keeps its results. The run goes on saving in unit2, or stops and says why. The
report has to show what happened (rules 7 and 12), and a resume may add no discharge (rule 2).

What it did: the run exited with 0 and gave no warning. `esd report unit1` now says `passed` and
`Criterion A: met. Withstood 4000 V.`, and exits with 0. The glitch is gone for good.
`esd report unit2` says `1 of 3`, and resuming it fired twice more, so that device got 5 discharges.

It needs no link: `mv unit unit2 && mv unit1 unit`, during a run in `unit`, does the same. And after
`mv unit old`, a new run in `unit` on another bench was accepted while the first went on. Both saved
there, though only one command at a time may change a folder, and the new run's results were lost.

**2. Minor: `esd give-up FOLDER -help` is refused for a pin named `-help`.** It should give the pin
up, since NOTES.md says that only `-h`, `--help` and `--` have to follow `--`. It exits with 2 and
says `--help needs two dashes`. It works after `--`.

### For the owner to decide

I saw each of these. None is clearly a bug, but each could hurt.
- **A failed save can hide a reset.** The gun fired, the controller said so, the device reset, and
  the next save failed. The run exited with 4 without asking for the result, and said only that the
  shot "may have fired". After a controller restart, `settle not-fired` was accepted. The pin got two
  discharges for a count of 1 and passed, marked `(1 settled as not fired)`. Should the run tell you
  what the controller knows, even when it can't save?
- **A key can be printed.** With `?key=SECRET` in GUN_URL, a refusal of `key SECRET has expired` is
  printed whole. Only a quote of the entire query is hidden, though README.md says that a query is
  never printed because it may hold a key.
- **An abort may not try to disarm.** The fire command got a 429 with `Retry-After: 30`, and I
  pressed Ctrl-C. No disarm was sent, and the gun stayed armed, with a warning. Should a disarm wait
  for the request limit?
- **Ctrl-Z can leave the gun armed,** with no warning, for as long as the run is suspended. On `fg`
  it fires at once. Neither README.md nor NOTES.md mentions this.
- **A kill can leave the gun armed,** as README.md says. A later `report` or `give-up` doesn't warn.

These behave as README.md says, and earlier tickets accepted them:
- A second run on the same gun went on firing after the first had seen the device reset, and passed it.
- A run that began at `?bench=1` resumed and fired at `?bench=2`. A run saved with no address resumed
  and fired at another bench.
- A shot that the controller refused to fire and then forgot can be settled as `passed`. `settle`
  doesn't mention the refusal.

## 2027-01-07, second review, of 99179dd

The code hasn't changed since the review above, so its two bugs are still open. I ran the built
program on what that review left out:
- Aborts while the fire command is connecting, during a TLS handshake, during a slow save, after
  Ctrl-Z, under `nohup`, through `tee`, and by closing the terminal.
- Controllers that keep connections open, serve one at a time, close them silently, or answer in
  chunks or with no length. Also HTTPS, IPv6, a path in GUN_URL, and proxy variables.
- Odd confirmations and reasons, odd `Retry-After` values, and the request limit across resends.
- Runs saved by builds of b6f5c16, 1e0f23b, 2c339d8 and a480864. Each resumed with the right counts.
- 23 odd folder names, a linked run.json, a plan from a pipe, and saves that fail.
- The first shots of plans with 50,000 pins or 30,000 levels, which came about 1.1 s apart.

### Bugs

**1. The gun can fire after an abort.** It's rare, and likelier on a slow disk.

Input: the plan is VBUS, 4000 V, positive, count 1. To stand in for a disk whose renames are slow:

    strace -D -f -o /dev/null -e trace=renameat -e inject=renameat:delay_enter=800000 \
      esd run plan.json unit

Send one SIGINT 1.4 s after the controller arms the gun. No fire command has been sent by then.

Right answer: the gun is disarmed and nothing fires (rule 6). Someone who presses Ctrl-C may be
reaching for the device.

What it did: in 3 runs of 60, the gun fired 0.4 s after the signal. The shot was counted.

It needs no strace. With a count of 2 and the folder on a tmpfs, send SIGTSTP (Ctrl-Z) 0.3 s after
the arming, SIGTERM 1.2 s later, and SIGCONT 0.5 s after that. The gun then fired in 1 run of 1,000.
On ext4 it fired in none of 1,000.

**2. After an abort, a resume can fire past a reset that you were never told of.**

Input: the plan is VBUS, 4000 V, positive, count 3. The first discharge resets the device, and the
controller takes 0.7 s to give that result.
1. `esd run plan.json unit 2>&1 | tee log`. Press Ctrl-C once, 0.2 s after the first discharge.
2. `esd resume plan.json unit`.

Right answer: one of the two tells of the reset before anything more is fired. README.md says that
"you're told of a reset before a resume goes on from it". The first command can't print, since
Ctrl-C ends `tee` too, but the resume can.

What it did: the screen and the log stayed empty, and the run ended by SIGINT, like any abort. The
resume began with `discharge 2: passed`, and fired both remaining shots at a device that nobody knew
had reset. The reset first showed in the final report.

It needs no pipe. Closing the terminal at that moment, as a dropped SSH session does, gives the
same. So does SIGTERM while the terminal's output is paused, as by Ctrl-S.

### For the owner to decide

I saw each of these.
- **A busy controller can leave the gun armed, even with no abort.** The fire command got a 429 with
  `Retry-After: 59`, and the gun stayed armed for 59 s with nothing printed. With `Retry-After: 3600`,
  on a 429 or a 503, no disarm was ever sent. The run warned and exited with 4, and never gave the
  503's reason. This widens the first review's question: should a disarm wait for the request limit?
- **The warning that the gun may be armed can be lost.** With `2>&1 | tee log`, one Ctrl-C and a
  controller that fails to disarm, the gun stayed armed and nothing was shown or logged. README.md
  says that only a kill or a second Ctrl-C skips the warning.
- **A `settle` that exits with 2 may have taken effect.** When the folder's sync failed, it printed
  an error, but the result was counted. NOTES.md says this of `give-up` alone.
- **A copy of a run's folder resumes as if it were the only one.** I copied a stopped run, finished
  the original, and resumed the copy. The device got 5 discharges for a count of 3, and the copy's
  report lacked a glitch. Restoring a backup would do the same, and README.md doesn't warn of it.
- **An abort may end with exit code 130, and not by its signal** as NOTES.md says. A shell loop over
  several devices could then go on to the next. It happened in 6 of bug 1's 60 runs under strace,
  and in none of the 2,000 SIGTERM runs without it.
