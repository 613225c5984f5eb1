# Reviews

## 2027-01-07, of be24bcd

I ran the built program against demo/simulated_gun.py's gun, with faults added. I tried:
- 60 generated plans with margins, criteria and skips, through lost, late and refused requests,
  aborts and kills. The discharges, their gaps, the report's rows and the exit code matched a model.
- The margin's edges, odd pin names, addresses and queries, and a run.json cut short at every byte.
- Slow replies, dropped connections, `--rate 1`, and output that's closed or full.
- Folders that are linked, renamed or replaced during a run, and two commands at once.
- A nearly finished run of 20,000 pins and 240,000 rows, whose `report` took under a second.

### Bugs

**1. If a run's folder is replaced while it runs, it overwrites another device's results.** A device
that failed is then reported as passed.

Input: the plan is VBUS, 4000 V, positive, count 3.
1. `esd run plan.json unit1`. The first discharge glitches, so it ends with
   `Criterion A: failed at 4000 V`.
2. `mkdir unit2; ln -s unit2 current; esd run plan.json current`, on a device that always passes.
3. While that run's second shot is armed, `ln -sfn unit1 current`, as one might to look at unit1.

Right answer: unit1 keeps its results. The run goes on saving in unit2, or stops and says why. The
report has to show what happened (rules 7 and 12), and a resume may add no discharge (rule 2).

What it did: the run exited with 0 and gave no warning. `esd report unit1` now says `passed` and
`Criterion A: met. Withstood 4000 V.`, and exits with 0. The glitch is gone for good.
`esd report unit2` says `1 of 3`, and resuming it fired twice more, so that device got 5 discharges.

It needs no link: `mv unit unit2 && mv unit1 unit`, during a run in `unit`, does the same. And after
`mv unit old`, a new run in `unit` on another bench was accepted while the first went on. Both saved
there, though only one command at a time may change a folder, and the new run's results were lost.

**2. Minor: `esd give-up FOLDER -help` is refused for a pin named `-help`.** It should give the pin
up, since NOTES.md says that only `-h`, `--help` and `--` have to follow `--`. It exits with 2 and
says `--help needs two dashes`. It works after `--`.

### For the owner to decide

I saw each of these. None is clearly a bug, but each could hurt.
- **A failed save can hide a reset.** The gun fired, the controller said so, the device reset, and
  the next save failed. The run exited with 4 without asking for the result, and said only that the
  shot "may have fired". After a controller restart, `settle not-fired` was accepted. The pin got two
  discharges for a count of 1 and passed, marked `(1 settled as not fired)`. Should the run tell you
  what the controller knows, even when it can't save?
- **A key can be printed.** With `?key=SECRET` in GUN_URL, a refusal of `key SECRET has expired` is
  printed whole. Only a quote of the entire query is hidden, though README.md says that a query is
  never printed because it may hold a key.
- **An abort may not try to disarm.** The fire command got a 429 with `Retry-After: 30`, and I
  pressed Ctrl-C. No disarm was sent, and the gun stayed armed, with a warning. Should a disarm wait
  for the request limit?
- **Ctrl-Z can leave the gun armed,** with no warning, for as long as the run is suspended. On `fg`
  it fires at once. Neither README.md nor NOTES.md mentions this.
- **A kill can leave the gun armed,** as README.md says. A later `report` or `give-up` doesn't warn.

These behave as README.md says, and earlier tickets accepted them:
- A second run on the same gun went on firing after the first had seen the device reset, and passed it.
- A run that began at `?bench=1` resumed and fired at `?bench=2`. A run saved with no address resumed
  and fired at another bench.
- A shot that the controller refused to fire and then forgot can be settled as `passed`. `settle`
  doesn't mention the refusal.
