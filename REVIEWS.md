# Reviews

## 2027-01-09, after `--release-after` (7dce8f3)
All of this was seen on the built relay, over real sockets. Options are the defaults unless they're given.

### Bug: after two worker crashes, healthy machines lose messages while every worker is up and idle
It takes a crowded roster, with many machines that have the same two workers. So there are overlap warnings.

**Input.** The roster has 120 machines, and the workers w1, w2 and w3. Workers answer jobs and pings at once, and no message is harmful.
1. Only w1 is up. Each machine sends a message and gets its reply, and w1 is killed at once.
2. Only w2 is up, and the same happens to it.
3. All three workers dial in. Each machine sends one more message.

**The right answer** is 120 replies, within seconds. Nobody is in quarantine, and each machine's whole handful is up with nothing to do. README.md says that suspects who are level take turns, but not that healthy machines lose messages by it, and a warning speaks only of overlap.

**What it did.** It handed out about three messages a second. After 30 seconds, 81 machines had a `REPLY`, and the other 39 got `FAILED no-worker`. Meanwhile `WORKERS` showed all three with `state=up` and `jobs=0`.

It also happens under steady traffic. 600 machines each sent two messages a second to three workers. w1 crashed, w2 crashed 0.8 s later, and each was back in a second. 90 messages waited 30 seconds and failed, and with 1,000 machines 194 did. With 196 machines and 20 workers, none did.

### For the owner to decide
README.md or NOTES.md allows each of these, but each can hurt a user. The first three fall short of the ticket's release within two seconds of the Nth answer, or of its purpose. They have `--handful 2 --release-after 3`, with a healthy atm1 and another machine, atm2, both in quarantine.

1. **One real culprit can keep healthy machines in quarantine for good.** atm2 crashed lab once a second, and atm1 sent a message every 1.5 s. lab answered all of atm1's messages, and it was still in quarantine after 30 seconds, with `test-answers=21 test-failures=20`. Should a failure restart the run of a machine whose message had been answered, when lab was holding another machine's?
2. **Another machine can cancel a release that has been earned.** lab answered three of atm1's messages, two seconds apart, and crashed on atm2's half a second later. atm1 had fallen silent, and stayed in, with `test-answers=3 test-failures=1`. This is the first open question in NOTES.md, whose reason covers only a machine's own messages.
3. **Another machine's slow job can make a release late.** lab answered atm1 three times in quick succession, and then spent 8 s on a job of atm2's before it answered the ping. The release came 8.1 s after the third answer. This is the second open question.
4. **A machine that mixes garbled messages with good ones is never caught, if the crash comes just after the answer.** Every two seconds it sent one that crashed its worker 50 ms after the answer, and then a harmless one, which cleared it. After ten crashes it was `status=ok`. That's close to SPEC.md's own example, and a reader could take rule 4 to cover it. A machine whose every message crashed its worker 1.5 s after the answer also ended as `ok`, after ten crashes, as README.md warns.
5. **If the test worker survives a culprit's messages, the culprit is released again and again.** With `--release-after 3` and two messages a second, it crashed its workers 24 times in 30 seconds, and was released 12 times. Should a repeat take a longer run, or an operator?
6. **`RELEASE` can turn a reply into `FAILED crashed`.** A message had crashed both workers of its handful, and was in line for a busy lab, which would have answered it. The release failed it at once. Rule 14, that a release costs no answer, holds only if `FAILED` counts as one.
7. **A roster that's cut short reshuffles handfuls for good.** With 30 machines and 20 workers, a `RELOAD` of a file that lacked its last ten workers was answered `OK`. After the whole file was reloaded, 28 handfuls were still changed, and all 30 had a warning. README.md advises a rename.
8. **A stop while the disk is full undoes releases and quarantines.** With writes failing, atm1 earned its release and atm2 was quarantined. The relay exited with 1, and started again with atm1 in and atm2 out.

### Tried, and found sound
- Releases 1.1 to 1.2 s after the Nth answer, with odd names, after lab's `BYE`, after leaving the roster and on a failing disk, and one kept through `kill -9`. 17 spellings of N.
- Ten random runs of 90 s, with workers that crash, hang, leave and answer out of turn, and with redials, reloads and releases. Every reply was its own message's, nothing panicked, and the handfuls and quarantines outlasted a restart.
- A lone culprit that crashes or hangs workers, before or after the answer, among 45, 196 and 600 busy machines. It alone was quarantined, and no bystander's message failed.
- Empty, binary and overlong messages, the edge at 65,536 bytes, a half-closed connection, a job of 70 s with `--timeout 120s`, and a relay that's paused for longer than `--timeout`.
- 24 odd rosters, tokens with stray characters, withdrawn tokens, 400 strangers that stall partway through `HELLO`, and a second relay on the same data.
- Rosters of up to 50,000 machines. 10,000 with 100 workers and `--handful 4 --overlap 2` start in a second. The slowest start or reload, of a crowded roster, took 20 s.
