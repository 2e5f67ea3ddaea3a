# Reviews

## 2027-01-07, at f7adcb2
Three bugs, each seen more than once in the built program, on real sockets. The times are from a machine with four cores. Rules have their numbers in NOTES.md.

### Bugs
**1. Strangers with no password can freeze the broker, and make a stop lose its wills.**
- Input: run with `--users` and `--wills-at-stop`. `dash` subscribes to `fleet/#`, and `a` has the will `off` on `fleet/a/status`. Open 100 more sockets, and send no CONNECT on them. On each, send all but the last byte of a 4 MB SUBSCRIBE that has 10,000 copies of the filter `"a/" * 199 + "a"`. Then send the 100 last bytes. 20 to 50 ms later, have `a` ping, or send SIGTERM.
- Right: those sockets are closed, and the ping is answered at once, since nonsense can't hold me up (rule 6). At SIGTERM, `dash` gets the will, and the broker exits within 10 seconds (rules 11 and 12).
- Seen: the ping took 9.5 s, and 2.4 s with only 20 sockets. At SIGTERM, `dash` was closed with no will in all four runs, and the exit code was 0. With 90 to 120 sockets, and only 30 ms before the last bytes, all four exits were late, at 10.1 to 10.45 s. When the packets were sent whole, 300 sockets only delayed the exit by 2 s.

**2. With users, one PUBLISH can freeze the broker for 17 seconds, and keep it from exiting in time.**
- Input: run with `--users` and `--wills-at-stop`. One user has the 100 rights `read cmd/0/#` to `read cmd/99/#`, and 8,000 of its clients subscribe to `#`. A client of a user with `write fleet/#` publishes one byte to `"fleet/" + "x" * 64000 + "/a" * 198`, which is within the limits. Send SIGTERM 0.1 s later.
- Right: no client can keep the broker from exiting within 10 seconds (rule 12). None of the 8,000 may even read the message.
- Seen: the exit took 17 s. With no signal, the message took 0.2 s with 100 subscribers, 1.9 s with 1,000 and 11 s with 5,000. From 5,000 up, its sender was then reset.
- Wills do it too. With 2,500 such subscribers that may also read `fleet/+/status`, three clients had wills on that topic, and a fourth had an ordinary one. The exit took 11.1 s, and the subscriber that I read never got the ordinary will (rule 11).
- So does a SUBSCRIBE. With 480 such topics retained, that user's `#` took 0.9 s, where README.md says under 0.2 s.

**3. A stop drops the messages that a client had already sent, if that client has no will.**
- Input: run with `--wills-at-stop`. `dash` subscribes to `data`, and reads at full speed. `a`, which has no will, sends 50,000 one-byte messages to `data` (450 KB) and a DISCONNECT. Send SIGTERM as soon as its write returns.
- Right: `dash` gets all 50,000 (rule 1). NOTES.md says that what a client had already sent is still read, and README.md has packets dropped only after 16 MiB or three seconds.
- Seen: `dash` got about 7,000, and the exit code was 0 after 0.2 s. If `a` has a will, which its goodbye cancels, `dash` gets all 50,000. With 200 devices that had no wills and sent 250 messages each, it got 33,940. A stop without the option drops such messages too, but promises nothing.

### For the owner to decide
README.md or NOTES.md allows each of these, but each could hurt a user.
- **A will can be published seconds after a clean goodbye,** which SPEC.md rules out. In a stop with 3,000 clients that watched each other, one said goodbye 0.5 s after the signal, on a connection that was still open. Its will came 2.9 s after that. A connection that's replaced also has its will published if its goodbye comes 0.1 s after the new CONNECT.
- **A stop with too much work loses wills, and still exits with code 0.** With 10,000 clients that all watched each other, a dashboard got 1,348. With 4,000, it got them all.
- **Changing a password publishes the wills of the connections that used the old one.** So whoever stole a password still gets a last message out. The ticket for users asked for this.
- **One user can fill the retained store, and so knock another user's device off.** The device's next retained reading, larger than its last, was refused. It was closed, its will was published, and a new subscriber got the old reading.
- **A user with no rights at all can push out other users' sessions,** by connecting with 100,000 ids.
- **A subscriber that isn't quite "too slow" sets the sender's pace** (rule 6). One that read 40 MB a second made a 600 MB burst take 3.9 s, and not 0.5 s.
- **README.md's known fault is still there.** 33 of the 500 devices were reset.

### What else I tried, and found right
- 15,000 random steps against a model of my own, with two users, shared ids, kept sessions, retained messages, wills, and `$`, empty and non-ASCII levels. Each run ended in a stop.
- Stops with half-sent packets, half a CONNECT, a client that trickles bytes, one that keeps pinging, a stuck subscriber, 2,000 slow messages just behind a burst, and a SIGHUP. Stops with every connection in use, under memory limits of 128M to 512M. A restart on the same port.
- A will behind 20 floods, and 1,000 clients with a keep-alive of one second while the broker was suspended for three.
- Strangers holding large unfinished packets under a memory limit, and ids and payloads that look like HTTP.
- Reloading a users file that's cut short, begins with a byte order mark or has CR LF.

## 2027-01-07, a second review, at 75c3084
The code is the same as above, so those bugs are still open. This review looked mostly at a broker that isn't being stopped, and found three more. Each was seen more than once in the built program, on real sockets, on a machine with four cores.

### Bugs
**4. Under a memory limit, resuming one session can put the broker out of service until it's restarted.**
- Input: run with `STET_MEMORY=256M`, and connect 20 devices with wills and a watcher. Connect `k0` with a kept session, subscribe to one different 65,000-byte filter at a time until one is refused (after 534), and say goodbye. Do the same as `k1`, `k2` and so on, until one is granted fewer than three (about 12 clients). The devices are still served. Now connect `k0` again, with its kept session. With `--users`, a user with no rights can do all of this.
- Right: `k0` is resumed, or gets CONNACK code 3, and the others carry on (rule 6, and NOTES.md on short memory). This isn't README.md's known fault, since nobody is behind and nothing is being published.
- Seen: `k0` was reset, and the log said that 284 MB were in use. No device had a ping answered after that, the watcher got no will, and it was reset when it pinged. New clients got no CONNACK, even 135 s after `k0` had gone. The process kept running, so a service manager wouldn't restart it. 128M and 512M did the same. At 1G, `k0` was resumed and the devices carried on, but new clients were reset while it stayed.

**5. Bursts to different subscribers can hold up a will, or a third client, for as long as they last.**
- Input: `d0`, `d1` and `d2` each subscribe to their own `data/N` and to `fleet/+/status`, and each reads a steady 100 MB a second. Each `data/N` has one sender, which sends 1,000-byte messages as fast as it's allowed to. `watch` subscribes only to `fleet/+/status`. Two seconds in, break the connection of `a`, which has a will on `fleet/a/status`, and connect `a` again. Also have `b` send one message to `fleet/b/status`, and then a ping.
- Right: the will, the message, the CONNACK and the ping's answer come in a fraction of a second (rule 5). README.md has a sender held back until what's queued has been written, and 8 MiB takes these subscribers under 0.1 s. With only `d0` and its sender, they all came within 0.15 s.
- Seen: all four came only when the bursts ended, which was 10 s later in three runs and 30 s later in another. With two such subscribers, that happened in two runs of four, once after 60 s. Meanwhile the bursts went on at full speed, and a client that had published nothing had its ping answered at once. So `a` was shown as present, and couldn't come back.

**6. One ordinary SUBSCRIBE freezes the broker for seconds, if its user has a right for each device with a `+` in it.**
- Input: a user has the 10,000 rights `read fleet/+/dev0/#` to `read fleet/+/dev9999/#`. Retain ten small readings for each of those devices, on topics such as `fleet/s3/dev17/m0`. A client of that user subscribes to `fleet/#`, and another client then pings.
- Right: README.md says that the others wait under 0.2 s, "for the slowest filters on a full store". With each site's name in place of the `+`, the ping took 0.04 s.
- Seen: the ping took 3.7 to 4.6 s, and 0.5 s with only 1,000 rights. The retained messages were right. Unlike bug 2, this needs no long or deep topic, and no hostile client.

### For the owner to decide
README.md allows each of these, but each could hurt a user.
- **Commenting out a `user` line gives its rights to the user above it.** With `# user admin …` and its `read #` and `write #` left in place, `guest` could read and write `cmd/1`, and nothing was logged. README.md's `echo … >> users.txt` has the same effect if the file's last line is a right with no newline after it. The new `user` line becomes part of that filter, and any rights that are added below it go to the earlier user.
- **A subscriber that stops reading can get a subscriber to another topic closed, and its will published,** which rule 6 seems to rule out. A dashboard that paused for 0.5 s in a 400 MB burst got all 4,000 messages. When an unrelated subscriber had been stuck in a burst 5 s earlier, and had used up the shared 1.5 s, the dashboard got 1,338 and was closed.
- **A fleet that subscribes all at once stalls the broker, if much is retained.** 10,000 devices each subscribed to their own `cmd/N/#`, which matched nothing. With 180,000 topics retained under `fleet/`, another client's ping took 23 to 27 s, and with 50,000 it took 6 s. With `cmd/N/x` it took 0.2 s.

### What else I tried, and found right
- A takeover of a stuck connection, with up to three newcomers that gave up before their CONNACK. The last one kept the id, and every will came before its first message.
- A held-back sender that said goodbye and then reset its connection, and 2,000 clients that sent CONNECT, PUBLISH and DISCONNECT and closed without reading. No message was lost, and no will was published.
- Messages of up to 1 MB and a goodbye that arrived in time, but were read only after the keep-alive had run out, because the broker was suspended or busy.
- Ten million pipelined packets each of QoS 1, QoS 2 and pings.
- Memory after 40,000 connections had come and gone, and with 60 idle clients that had each sent 16 MiB. It stayed under 5 MB.
- Reloading a users file that's reached through two links, after one of them was pointed at another folder.
