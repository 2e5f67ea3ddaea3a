# Reviews

## 2027-01-07, at f7adcb2
Three bugs, each seen more than once in the built program, on real sockets. The times are from a machine with four cores. Rules have their numbers in NOTES.md.

### Bugs
**1. Strangers with no password can freeze the broker, and make a stop lose its wills.**
- Input: run with `--users` and `--wills-at-stop`. `dash` subscribes to `fleet/#`, and `a` has the will `off` on `fleet/a/status`. Open 100 more sockets, and send no CONNECT on them. On each, send all but the last byte of a 4 MB SUBSCRIBE that has 10,000 copies of the filter `"a/" * 199 + "a"`. Then send the 100 last bytes. 20 to 50 ms later, have `a` ping, or send SIGTERM.
- Right: those sockets are closed, and the ping is answered at once, since nonsense can't hold me up (rule 6). At SIGTERM, `dash` gets the will, and the broker exits within 10 seconds (rules 11 and 12).
- Seen: the ping took 9.5 s, and 2.4 s with only 20 sockets. At SIGTERM, `dash` was closed with no will in all four runs, and the exit code was 0. With 90 to 120 sockets, and only 30 ms before the last bytes, all four exits were late, at 10.1 to 10.45 s. When the packets were sent whole, 300 sockets only delayed the exit by 2 s.

**2. With users, one PUBLISH can freeze the broker for 17 seconds, and keep it from exiting in time.**
- Input: run with `--users` and `--wills-at-stop`. One user has the 100 rights `read cmd/0/#` to `read cmd/99/#`, and 8,000 of its clients subscribe to `#`. A client of a user with `write fleet/#` publishes one byte to `"fleet/" + "x" * 64000 + "/a" * 198`, which is within the limits. Send SIGTERM 0.1 s later.
- Right: no client can keep the broker from exiting within 10 seconds (rule 12). None of the 8,000 may even read the message.
- Seen: the exit took 17 s. With no signal, the message took 0.2 s with 100 subscribers, 1.9 s with 1,000 and 11 s with 5,000. From 5,000 up, its sender was then reset.
- Wills do it too. With 2,500 such subscribers that may also read `fleet/+/status`, three clients had wills on that topic, and a fourth had an ordinary one. The exit took 11.1 s, and the subscriber that I read never got the ordinary will (rule 11).
- So does a SUBSCRIBE. With 480 such topics retained, that user's `#` took 0.9 s, where README.md says under 0.2 s.

**3. A stop drops the messages that a client had already sent, if that client has no will.**
- Input: run with `--wills-at-stop`. `dash` subscribes to `data`, and reads at full speed. `a`, which has no will, sends 50,000 one-byte messages to `data` (450 KB) and a DISCONNECT. Send SIGTERM as soon as its write returns.
- Right: `dash` gets all 50,000 (rule 1). NOTES.md says that what a client had already sent is still read, and README.md has packets dropped only after 16 MiB or three seconds.
- Seen: `dash` got about 7,000, and the exit code was 0 after 0.2 s. If `a` has a will, which its goodbye cancels, `dash` gets all 50,000. With 200 devices that had no wills and sent 250 messages each, it got 33,940. A stop without the option drops such messages too, but promises nothing.

### For the owner to decide
README.md or NOTES.md allows each of these, but each could hurt a user.
- **A will can be published seconds after a clean goodbye,** which SPEC.md rules out. In a stop with 3,000 clients that watched each other, one said goodbye 0.5 s after the signal, on a connection that was still open. Its will came 2.9 s after that. A connection that's replaced also has its will published if its goodbye comes 0.1 s after the new CONNECT.
- **A stop with too much work loses wills, and still exits with code 0.** With 10,000 clients that all watched each other, a dashboard got 1,348. With 4,000, it got them all.
- **Changing a password publishes the wills of the connections that used the old one.** So whoever stole a password still gets a last message out. The ticket for users asked for this.
- **One user can fill the retained store, and so knock another user's device off.** The device's next retained reading, larger than its last, was refused. It was closed, its will was published, and a new subscriber got the old reading.
- **A user with no rights at all can push out other users' sessions,** by connecting with 100,000 ids.
- **A subscriber that isn't quite "too slow" sets the sender's pace** (rule 6). One that read 40 MB a second made a 600 MB burst take 3.9 s, and not 0.5 s.
- **README.md's known fault is still there.** 33 of the 500 devices were reset.

### What else I tried, and found right
- 15,000 random steps against a model of my own, with two users, shared ids, kept sessions, retained messages, wills, and `$`, empty and non-ASCII levels. Each run ended in a stop.
- Stops with half-sent packets, half a CONNECT, a client that trickles bytes, one that keeps pinging, a stuck subscriber, 2,000 slow messages just behind a burst, and a SIGHUP. Stops with every connection in use, under memory limits of 128M to 512M. A restart on the same port.
- A will behind 20 floods, and 1,000 clients with a keep-alive of one second while the broker was suspended for three.
- Strangers holding large unfinished packets under a memory limit, and ids and payloads that look like HTTP.
- Reloading a users file that's cut short, begins with a byte order mark or has CR LF.
