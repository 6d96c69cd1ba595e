# Notes

## Open questions
None.

## Rules that must always hold
1. A job goes only to a worker that's in its machine's handful when it's handed out, even on a retry. While the machine is in quarantine it goes only to the test worker, which gets nobody else's.
2. No two handfuls share more workers than the limit, unless operators are warned about both machines.
3. No machine is quarantined unless at least two different workers failed while it was talking to them.
4. A machine that crashes or hangs each worker, before the answer or within a second after it, ends up in quarantine, and that alone puts no other machine there.
5. While it stays connected, a machine gets exactly one answer to each message, in order, with no CR in it, and never another machine's.
6. When an operator asks who is exposed to a machine, everyone who shares a worker with it is listed.
7. A restart or a reload doesn't reshuffle the handfuls unless it's asked to, or undo a quarantine that has been saved.
8. A worker that answers its jobs and pings in time never fails, however slow it is, and even if the relay is paused.
9. A reload takes effect whole or not at all, and its handfuls are saved before they're used.
10. Once a reload is answered `OK`, a withdrawn token signs nobody in, and its connections get no new job, message or command through.
11. A reload by itself fails no worker, and forgets no suspect, quarantine or count. A machine whose token stays keeps its connection.
12. Only an operator ends a quarantine, unless `--release-after N` is given and the test worker has answered N of the machine's messages in a row. A release costs the machine neither its connection nor an answer. If the test worker holds its message, that stays there, and isn't tried again.
13. A message doesn't get `FAILED no-worker` while a worker that it may use has stood idle for a second, answering any pings.
14. The log says `dropped messages` exactly once for each connection that loses a whole message that the relay has read, and for no other.
    - A message is lost if its connection ends before it's under way, or if it fails with `no-worker` or `full` after its machine has gone or has closed its sending side.
    - A withdrawal loses a message that's waiting for a worker, on any try. A stop loses every one that no worker has answered by the exit, even one that a worker holds, that's on its last try or whose token has been withdrawn.
    - Half a line isn't lost. Nor is a message that a worker answers, that's refused for its size or a CR, that ends as `crashed`, or whose machine is still there to be told `FAILED`. A withdrawn message ends as `crashed` if the worker that holds it fails.
15. A stop fails no worker, even one that hangs up, though a worker's own `--timeout` may still run out. Workers get about 3 seconds in all to finish the jobs that they hold, whatever has become of the machines that sent them. One that holds jobs may be sent more meanwhile, and one that holds none isn't waited for.

## Other rules
**Handfuls**
- Handfuls are drawn from all the workers in the roster, and one that's down or has never dialed in stays in them. If a whole handful is down, its machine's messages fail, however idle the other workers are.
- If no handful fits within the overlap limit, the machine gets one anyway, with a warning.
- When `--handful` changes, each handful keeps as many of its workers as it can. One that shrinks keeps those whose names sort first, so the load is then uneven.
- A machine that leaves the roster loses its handful, but stays in quarantine until it's released, even through a restart.
- `EXPOSED` still counts the handful of a machine that's in quarantine, since it may be released.

**Waiting**
- A message gets in line for the least busy worker that it may use. While it's kept waiting, it joins another one's line every 100 ms, and goes to the first that has room. Waiting costs it no try, and a job that a worker holds stays there.
- A message fails with `no-worker` only once none of the workers that it may use has had room for a job for the whole of `--patience`. One that has owed the same answer all that time counts as having none.
- While a machine is still talking to the worker that last answered it, its next message goes to no other, even if that one is busy, frozen, leaving or no longer in its handful. That wait doesn't count toward `--patience`, so `FAILED no-worker` can come up to `--timeout` and two seconds later than that alone would say.

**Timing workers**
- A worker's time to answer a job or a ping starts once it has answered all the jobs and pings that it was sent earlier.
- A worker is pinged when it has been idle for half of `--timeout`, when it hasn't been heard from a second after an answer, and before it's given a suspect's message for the first time since that suspect's last failure. It has one ping at a time, and gets no new job while that's the oldest thing that it has to answer.
- A pause of the relay doesn't count toward `--timeout`, `--patience`, the second after an answer or a release. A pause is any stall of over 150 ms, and up to 100 ms of running time may be lost with it.
- If a worker is cut off for lack of memory, or hangs up during a stop, each of its jobs loses a try, though it hasn't failed.

**Suspects and quarantine**
- A machine is quarantined even if it may only have been unlucky. Two culprits at once can do that to a bystander, and workers that crash on any message do it to every machine that speaks.
- Suspects who are level take turns in groups of up to an eighth of them, rounded up. A turn takes in suspects for a second, and lasts until they've all been cleared or have moved on. A message that's on its last try has a turn to itself. Machines that aren't in a tie go on meanwhile.
- A reply with a CR in it counts as the worker's answer, though the machine gets `FAILED bad-reply`. So it can clear a suspect, and it counts in `test-answers` and in the run.
- With nobody in quarantine, `RELEASE-ALL` answers `OK 0` without waiting for an earlier release to be saved.

**Reloads**
- A reload that's waiting its turn reads the file when that comes. It's dropped if its operator's token has been withdrawn by then.
- A reload compares roles only with the roster that's in effect. So a name that one reload removes may have another role in the next.
- A message goes by the token of the connection that sent it, even if that has since hung up or been replaced.
- Putting a withdrawn token back lets it sign in again. It doesn't bring back a message that was dropped, or stop a worker from leaving.
- A worker whose token is withdrawn is told `BYE` as soon as it holds no job, even if it owes a ping.
- An operator who withdraws their own token has 400 ms to take the answer, beyond what the network's buffers hold. Then the connection is reset, to end it within the second.

**Connections**
- A machine that hangs up keeps its slot until its message ends. A caller's role isn't known until it signs in, so until then any caller can hold a slot that's kept for a worker.
- A caller is disconnected if it takes 10 seconds to begin signing in or is silent for a minute partway through a line, and an operator after an idle hour. A pause of the relay counts toward these times, except for a worker that has sent more meanwhile.
- A first line or an operator's command of over 1,024 bytes gets `ERR too-long`, and ends the connection.
