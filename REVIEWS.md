# Reviews

## 2027-01-09, after `--release-after` (7dce8f3)
All of this was seen on the built relay, over real sockets. Options are the defaults unless they're given.

### Bug: after two worker crashes, healthy machines lose messages while every worker is up and idle
It takes a crowded roster, with many machines that have the same two workers. So there are overlap warnings.

**Input.** The roster has 120 machines, and the workers w1, w2 and w3. Workers answer jobs and pings at once, and no message is harmful.
1. Only w1 is up. Each machine sends a message and gets its reply, and w1 is killed at once.
2. Only w2 is up, and the same happens to it.
3. All three workers dial in. Each machine sends one more message.

**The right answer** is 120 replies, within seconds. Nobody is in quarantine, and each machine's whole handful is up with nothing to do. README.md says that suspects who are level take turns, but not that healthy machines lose messages by it, and a warning speaks only of overlap.

**What it did.** It handed out about three messages a second. After 30 seconds, 81 machines had a `REPLY`, and the other 39 got `FAILED no-worker`. Meanwhile `WORKERS` showed all three with `state=up` and `jobs=0`.

It also happens under steady traffic. 600 machines each sent two messages a second to three workers. w1 crashed, w2 crashed 0.8 s later, and each was back in a second. 90 messages waited 30 seconds and failed, and with 1,000 machines 194 did. With 196 machines and 20 workers, none did.

### For the owner to decide
README.md or NOTES.md allows each of these, but each can hurt a user. The first three fall short of the ticket's release within two seconds of the Nth answer, or of its purpose. They have `--handful 2 --release-after 3`, with a healthy atm1 and another machine, atm2, both in quarantine.

1. **One real culprit can keep healthy machines in quarantine for good.** atm2 crashed lab once a second, and atm1 sent a message every 1.5 s. lab answered all of atm1's messages, and it was still in quarantine after 30 seconds, with `test-answers=21 test-failures=20`. Should a failure restart the run of a machine whose message had been answered, when lab was holding another machine's?
2. **Another machine can cancel a release that has been earned.** lab answered three of atm1's messages, two seconds apart, and crashed on atm2's half a second later. atm1 had fallen silent, and stayed in, with `test-answers=3 test-failures=1`. This is the first open question in NOTES.md, whose reason covers only a machine's own messages.
3. **Another machine's slow job can make a release late.** lab answered atm1 three times in quick succession, and then spent 8 s on a job of atm2's before it answered the ping. The release came 8.1 s after the third answer. This is the second open question.
4. **A machine that mixes garbled messages with good ones is never caught, if the crash comes just after the answer.** Every two seconds it sent one that crashed its worker 50 ms after the answer, and then a harmless one, which cleared it. After ten crashes it was `status=ok`. That's close to SPEC.md's own example, and a reader could take rule 4 to cover it. A machine whose every message crashed its worker 1.5 s after the answer also ended as `ok`, after ten crashes, as README.md warns.
5. **If the test worker survives a culprit's messages, the culprit is released again and again.** With `--release-after 3` and two messages a second, it crashed its workers 24 times in 30 seconds, and was released 12 times. Should a repeat take a longer run, or an operator?
6. **`RELEASE` can turn a reply into `FAILED crashed`.** A message had crashed both workers of its handful, and was in line for a busy lab, which would have answered it. The release failed it at once. Rule 14, that a release costs no answer, holds only if `FAILED` counts as one.
7. **A roster that's cut short reshuffles handfuls for good.** With 30 machines and 20 workers, a `RELOAD` of a file that lacked its last ten workers was answered `OK`. After the whole file was reloaded, 28 handfuls were still changed, and all 30 had a warning. README.md advises a rename.
8. **A stop while the disk is full undoes releases and quarantines.** With writes failing, atm1 earned its release and atm2 was quarantined. The relay exited with 1, and started again with atm1 in and atm2 out.

### Tried, and found sound
- Releases 1.1 to 1.2 s after the Nth answer, with odd names, after lab's `BYE`, after leaving the roster and on a failing disk, and one kept through `kill -9`. 17 spellings of N.
- Ten random runs of 90 s, with workers that crash, hang, leave and answer out of turn, and with redials, reloads and releases. Every reply was its own message's, nothing panicked, and the handfuls and quarantines outlasted a restart.
- A lone culprit that crashes or hangs workers, before or after the answer, among 45, 196 and 600 busy machines. It alone was quarantined, and no bystander's message failed.
- Empty, binary and overlong messages, the edge at 65,536 bytes, a half-closed connection, a job of 70 s with `--timeout 120s`, and a relay that's paused for longer than `--timeout`.
- 24 odd rosters, tokens with stray characters, withdrawn tokens, 400 strangers that stall partway through `HELLO`, and a second relay on the same data.
- Rosters of up to 50,000 machines. 10,000 with 100 workers and `--handful 4 --overlap 2` start in a second. The slowest start or reload, of a crowded roster, took 20 s.

## 2027-01-09, a second look at the same code (f8be845)
This looked where the review above didn't, again on the built relay over real sockets. Its bug and gaps are still open. In the three bugs below no message is harmful, and no roster has a warning unless that's said.

### Bug 1: if machines dial in before the workers, messages fail while most workers sit idle
That order is to be expected after a restart of the relay.

**Input.** The roster is README.md's large one: 10,000 machines and 100 workers, with `--handful 4 --overlap 2`. Each worker takes its jobs in turn, at 100 ms each. Every machine sends one message. Half a second later the workers dial in, 10 ms apart, and stay up.

**The right answer** is 10,000 replies. When the workers dialed in first, that took 10.6 s, a third of `--patience`. `no-worker` means that no worker that the machine may use took the message in time, but these machines had workers that were up and were never offered it.

**What it did.** 413 machines got `FAILED no-worker`. After 25 seconds, `WORKERS` showed 86 workers up with `jobs=0`. Some workers did over 300 jobs, and more than ten did none. When only the 400 machines that have w1 sent a message, 90 failed while the other 99 workers were idle. With the workers first, those 400 took half a second.

One slow worker does the same, whatever the order. With 120 machines and 3 workers, which is crowded, w1 took 2 s a job and the others answered at once. Of 120 messages sent together, 7 failed.

### Bug 2: a pause of the busy relay fails healthy workers, and two pauses quarantine healthy machines
It takes heavy traffic, and a pause that's longer than `--timeout`, as when the relay's host is suspended.

**Input.** There are 600 machines and 100 workers. Workers answer jobs and pings at once, and dial in again if they're dropped. Each machine sends its next message as soon as it has a reply. The relay gets `SIGSTOP`, and `SIGCONT` 11 seconds later. After half a second that's done again.

**The right answer** is that no worker fails, by rule 8, since each answered everything as soon as it arrived. So nobody is quarantined, and every message gets its reply.

**What it did.** Over eight such pairs of pauses, workers got `ERR dropped` 719 times and were logged as failed, up to 70 of them after one pause. 63 machines ended in quarantine, and 11 messages got `FAILED crashed`. The same traffic without pauses gave 3.5 million replies and no failure.

With 45 machines and 20 workers, 2 of 20 single pauses failed workers, once all 20. With 50 or 200 ms between a machine's messages and `--timeout 2s`, none of 90 pauses did, which may be why the review above found this sound.

### Bug 3: with `--timeout` longer than `--patience`, one frozen worker fails a message that two idle ones could take
**Input.** Start with `--timeout 120s`, the machine atm1, and w1, w2 and w3. atm1 gets a reply from w1. Two seconds later w1 freezes, with its connection open. After 61 more seconds, so that w1 owes a ping, atm1 sends a message.

**The right answer** is a `REPLY` from w2 or w3. Both are in the handful and idle, and atm1's talk with w1 ended a minute ago. Getting past one bad worker is what a handful is for, and nothing says that `--timeout` has to be the shorter of the two.

**What it did.** The message reached no worker, and got `FAILED no-worker` after 30 s. `WORKERS` showed all three with `state=up` and `jobs=0`. `--patience 3s` with the default `--timeout` does the same. With both defaults, the reply came after 8 s.

### For the owner to decide
1. **A machine that hangs up without waiting for its answer loses messages, and nothing is logged.** NOTES.md promises delivery only for the one that's under way. atm1 dialed in, sent a message and hung up, ten times, 0.1 s apart, with workers that take 0.5 s. Three of the ten reached a worker. When it sent ten on one connection and hung up, two did. Should a message that the relay has received be delivered, or should README.md say to wait for each answer?
2. **Machines that keep talking never move to a worker that comes up later.** That follows from talking to one worker at a time. 30 machines each sent a message half a second after the last reply, to workers that take 100 ms. w2 and w3 dialed in a second after the traffic began. In the next minute they got no job, w1 got about 600, and replies took up to 3 s.
3. **A good roster can be refused as `ERR bad-roster` when the relay is out of files.** With `ulimit -n 200`, every machine's slot taken and 300 silent strangers, 2 of 30 reloads were. The log gave the true reason. With `ulimit -n 1024`, none was.

### Tried, and found sound
- A data folder reached through a link. One that's deleted or replaced while in use gives `ERR not-saved`, and the relay exits with 1. A journal that's missing or cut short stops the start with 4, except that a small cut after `kill -9` is taken for a torn write: that's logged, and the last quarantines and releases are undone.
- `RELOAD` of a pipe, a folder, a loop of links, `/dev/zero`, a missing file and a link to a good one.
- Ten workers replaced one by one, with 30, 45 and 10,000 machines. No warning appeared, and the load stayed even.
- Three reloads that each replaced 49,800 of 50,000 machines, under traffic and with `--timeout 1s`. No worker failed, and no reply took over 0.1 s.
- SIGTERM with 60 messages under way, all of which got their replies. 57,000 messages of 65,000 bytes with `STET_MEMORY=64M`, with no growth in memory.
- The smallest `--timeout`, times of 292 years, `--overlap 0`, a handful of every worker, and `--release-after 9223372036854775807`.
