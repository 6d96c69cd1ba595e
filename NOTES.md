# Notes

## Open questions
None.

## Rules that must always hold
1. A job goes only to a worker that's in its machine's handful when it's handed out, even on a retry. While the machine is in quarantine it goes only to the test worker, which gets nobody else's.
2. No two handfuls share more workers than the limit, unless operators are warned about both machines.
3. No machine is quarantined unless at least two different workers failed while it was talking to them.
4. A machine that crashes or hangs each worker, before the answer or within a second after it, ends up in quarantine, and that alone puts no other machine there.
5. While it stays connected, a machine gets exactly one answer to each message, in order, with no CR in it, and never another machine's.
6. When an operator asks who is exposed to a machine, everyone who shares a worker with it is listed.
7. A restart or a reload doesn't reshuffle the handfuls unless it's asked to, or undo a quarantine that has been saved.
8. A worker that answers its jobs and pings in time never fails, however slow it is, and even if the relay is paused.
9. A reload takes effect whole or not at all, and its handfuls are saved before they're used.
10. Once a reload is answered `OK`, a withdrawn token signs nobody in, and its connections get no new job, message or command through.
11. A reload by itself fails no worker, and forgets no suspect, quarantine or count. A machine whose token stays keeps its connection.
12. Without `--release-after`, only an operator ends a quarantine.
13. With `--release-after N`, the relay itself releases no machine before the test worker has answered N of its messages in a row.
14. A release costs a machine neither its connection nor an answer.
15. A message doesn't get `FAILED no-worker` while a worker that it may use has stood idle for a second, answering any pings.
16. If a machine's connection hangs up or is replaced, and the relay drops a whole message that it has read from it, the log says so, once for that connection. So it does if a stop or a withdrawal drops a waiting message, even of a connection that's open. A connection whose messages were all answered by a worker is never logged.
17. A stop fails no worker, and gives each one a few seconds to finish the jobs that it holds, whatever has become of the machines that sent them.

## Other rules
- A name is 1 to 63 letters, digits, `-`, `_` or `.`, and has one role. A roster is bad if it breaks that, has too few workers for a handful, or hasn't exactly one test worker. A start then exits with 2, and a reload is refused.
- Handfuls are drawn from all the workers in the roster, whether or not they have dialed in.
- If no handful fits within the overlap limit, the machine gets one anyway, with a warning.
- When a worker leaves the roster or `--handful` changes, each handful keeps as many of its workers as it can. One that shrinks keeps those whose names sort first, so the load is then uneven.
- A machine is quarantined even if it may only have been unlucky: it's enough that two different workers fail under it with no harmless exchange in between, and that no other machine fits as well. Two culprits at once, or workers that are killed one after another, can do that to a bystander. Workers that crash on any message do it to every machine that speaks.
- Suspects who are level take turns at a worker in groups, each of up to an eighth of them, rounded up. A turn takes in suspects for a second, and lasts until they've all been cleared or have moved on. A message that's on its last try has a turn to itself. Machines that aren't in a tie go on meanwhile.
- A quarantine takes effect before it's saved, so that a broken disk doesn't leave a culprit with its handful.
- A failure of the test worker starts the run again for every machine that was talking to it, even if another machine caused it.
- A release waits a second after the Nth answer. If the test worker fails meanwhile, that counts in `test-failures` and starts the run again, or a machine whose messages crash a worker just after the answer would earn its way out, against rule 4.
- If the test worker has said nothing since the first second of a run, it may have hung. The release then comes once it's heard from or has left, even if that takes more than two seconds, and not at all if it fails. That can delay a harmless machine too.
- If the test worker leaves with `BYE`, runs stay as they are, and a release that was waiting to hear from it goes ahead.
- A message that the test worker holds when its machine is released stays there, and isn't tried again if that fails.
- `RELEASE-ALL` releases every machine in quarantine in one step, including any that has left the roster. With none, it answers `OK 0` without waiting for an earlier release to be saved.
- A machine that leaves the roster loses its handful, but stays in quarantine until it's released.
- `EXPOSED` still counts the handful of a machine that's in quarantine, since it may be released.
- A worker that's down stays in its handfuls. If a whole handful is down, the machine's messages fail, however idle the other workers are.
- A message gets in line for the least busy worker that it may use. While it's kept waiting, it joins another one's line every 100 ms, and goes to the first that has room. Waiting costs it no try, and a job that a worker holds stays there.
- A suspect that's in line for a worker that hasn't failed under it waits half of `--patience` before it also tries the one that has. So a culprit whose other workers all stay frozen or busy that long can crash the same one again, and stays a suspect until one of them takes its message.
- A message fails with `no-worker` only once none of the workers that it may use has had room for a job for the whole of `--patience`. One that has owed the same answer all that time counts as having none.
- A message is tried at most as many times as the handful has workers, and once on the test worker.
- A machine has one message with the workers at a time. The test worker has one job at a time, and its failures are evidence against nobody.
- A reply with a CR in it counts as the worker's answer in every way but one: the machine gets `FAILED bad-reply`. So it can clear a suspect, and it counts in `test-answers` and in the run.
- A machine's newer connection replaces its older one, which gets `ERR replaced`, or is reset if it isn't reading. A message that was under way is still delivered, as it is if the machine hangs up, but its reply is dropped.
- `dropped messages` is logged however the connection ended, and also if a message fails with `no-worker` or `full` after its machine has gone, or has closed its sending side. It isn't for half a line, a message that's refused for its size or a CR, one that ends as `crashed`, or one whose machine is still there to be told `FAILED`.
- A stop logs every message that no worker has answered when the relay exits, even one that a worker holds, that's on its last try or whose token has been withdrawn.
- A withdrawal logs a message that's waiting for a worker, on any try, and not one that a worker holds. If that worker then fails, the message ends as `crashed`.
- A machine that hangs up keeps its slot until its message ends. A caller's role isn't known until it signs in, so until then any caller can hold a slot that's kept for a worker.
- A worker's time to answer a job or a ping starts once it has answered all the jobs and pings that it was sent earlier.
- Time in which the relay isn't running doesn't count toward `--timeout`, `--patience`, the second after an answer or a release. A pause is any stall of over 150 ms, and up to 100 ms of running time may be lost with it.
- A worker is pinged when it has been idle for half of `--timeout`, and before it's given a suspect's message for the first time since that suspect's last failure. It's also pinged if it hasn't been heard from a second after an answer, even if it's busy or leaving. So if it answers pings at once, the machine's talk with it is over within 1.5 seconds.
- A worker has one ping at a time, and gets no new job while that's the oldest thing that it has to answer.
- A machine talks to one worker at a time. So while it's still talking to the one that last answered it, its next message goes to no other, even if that one is busy, frozen or leaving. That holds even if a reload has taken that worker out of its handful.
- The wait for a machine's last worker doesn't count toward `--patience`, so `FAILED no-worker` can come up to `--timeout` and two seconds later than that alone would say.
- A worker that leaves without being heard from a second after its answer doesn't clear a suspect.
- A worker that the relay cuts off because it's out of memory hasn't failed, and nor has one that hangs up during a stop. Each of its jobs still loses a try.
- A message goes by the token of the connection that sent it, even if that has since hung up or been replaced.
- Putting a withdrawn token back lets it sign in again. It doesn't bring back a message that was dropped, or stop a worker from leaving.
- A reload compares roles only with the roster that's in effect. So a name that one reload removes may have another role in the next.
- A reload that's waiting its turn reads the file when that comes. It's dropped if its operator's token has been withdrawn by then.
- A reload that runs out of memory gets `ERR full`. Nothing changes, and the operator stays connected.
- A worker that dials in with a new token while its withdrawn connection still holds jobs has failed, as whenever a worker dials in again. So it should wait for `BYE` first.
- A worker whose token is withdrawn is told `BYE` as soon as it holds no job, even if it owes a ping.
- An operator who withdraws their own token has 400 ms to take the answer, beyond what the network's buffers hold. Then the connection is reset, to end it within the second.
- A reload doesn't give a waiting message more patience or more tries.
- A restart forgets the suspects, and the messages that were under way.
- At SIGTERM, workers get about 3 seconds in all. One that holds jobs may be sent more meanwhile, and still fails if its `--timeout` runs out. One that holds none isn't waited for.
- A caller is disconnected if it takes 10 seconds to begin signing in or is silent for a minute partway through a line, and an operator after an idle hour. A pause of the relay counts toward these times, except for a worker that has sent more meanwhile.
