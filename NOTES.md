# Notes

## Open questions
- **Which workers are handfuls drawn from?** From all that the roster lists, whether or not they have dialed in yet. Otherwise the machines that called while the first few workers were starting would all share those. So adding a machine or a worker takes a restart.
- **Does a machine ever leave quarantine?** The spec doesn't say. Only an operator lets it out, since one that garbles a message now and then would pass any trial, and then crash two more workers.
- **What if no handful fits within the overlap limit?** The machine gets one anyway, with a warning, since an unmonitored cash machine seems worse than an exposed one.

## Rules that must always hold
1. A machine's messages go only to the workers in its handful, even on retries. While it's in quarantine they go only to the test worker, which gets nobody else's.
2. No two handfuls share more workers than the limit, unless operators are warned about both machines.
3. No machine is quarantined unless at least two different workers failed while it was talking to them.
4. A machine that crashes whatever it talks to ends up in quarantine, and the machines that talked beside it don't.
5. While it stays connected, a machine gets exactly one answer to each message, in order, and never another machine's.
6. When an operator asks who is exposed to a machine, everyone who shares a worker with it is listed.
7. A restart doesn't reshuffle the handfuls, or let anyone out of quarantine.
