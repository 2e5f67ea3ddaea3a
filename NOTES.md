# Notes

## Open questions about the spec
- **Does time that's held back count toward a replaced connection's two seconds?** A sender that's slowed has to lose nothing, and a connection that's told to end is read for two seconds at most. A device that sends a burst and reconnects at once meets both rules. Losing nothing wins: for its next 16 MiB, that time doesn't count, so the new connection may wait longer for its CONNACK.
- **Should a low memory limit keep more room for a burst?** Refusals for lack of memory stay as they were, and that can break rule 6. With `STET_MEMORY=128M`, twenty subscribers that had stopped reading and 500 devices sending at once took the broker to its limit, and some of the devices were reset. Keeping more room would make the refusals begin sooner.

## Rules that must always hold
1. I get one copy of each message that I subscribed to, however many of my filters match, in the order of publishing. If I read as fast as I'm written to, that holds however large the burst.
2. I never get a message that none of my filters matches.
3. When I subscribe, I get exactly the latest retained message of each matching topic. A SUBSCRIBE gets one copy, however many of its filters match.
4. My will is never published after I've said a clean goodbye.
5. If my connection breaks, or I stay silent too long, my will is published once.
6. A client that sends nonsense can't crash the broker or hold me up. One that stops reading or reads slowly can't crash it, make me go at its pace, or cause my will to be published.
7. A client with another id never costs me my session while I'm connected, or while some client with a kept session has been away longer.

## Other rules that a user would notice
- Every subscription is granted at QoS 0, and everything is delivered at QoS 0. A message that's published at QoS 1 or 2 is still acknowledged, unless it's refused.
- A client that connects without "clean session" keeps its filters until it connects with it, its session gives way to a newcomer's, or the broker restarts. Messages aren't kept for it while it's away.
- A client is away from when the broker ends its connection, even if a new one with its id is waiting to take over. If its session is discarded, the log names it. It's then told that no session is present, and has no filters and no QoS 2 messages under way.
- A connection that's refused, resumes a session or asks for a clean one discards nobody else's.
- Subscribing again with the same filter sends its retained messages again. They come after the SUBACK, in no set order.
- A user name and a password are accepted and ignored.
- A client with an empty id is given a random one, if it asks for a clean session.
- A client has 10 seconds to send its CONNECT. After that it has to send a whole packet within one and a half times its keep-alive, unless that's 0, and may not pause for a minute inside a packet. Being sent messages doesn't give it longer.
- A packet that breaks the protocol closes the connection. MQTT 3.1 and 5 get CONNACK code 1.
- A new connection with an id that's in use ends the old one, whose will is published before the new one is accepted. Of those that arrive together, any may be the one that keeps the id.
- When the time for reading a connection that's told to end runs out, the packets that there was no time to handle are dropped, and the broker looks through 16 MiB of them for a goodbye.
- A client that the broker closes for any reason has its will published, except that a shutdown publishes no wills. The will waits for up to a second while the client is sent its last output, and then, like any message, for subscribers that are behind.
- A retained will that there's no room for is still delivered, and clears its topic's retained message.
- Clients may publish to topics that begin with `$`. The broker publishes nothing there itself.
- When memory is short, each packet but a DISCONNECT waits for the clients that are behind, for 5 seconds at most, and those that stay over 64 KiB behind for a second are closed. If it stays short, the broker refuses subscriptions, retained messages, QoS 2 messages from a client that has 1,000 under way, and connections that ask for a kept session, a retained will or a will of over 16 KiB. A connection whose packet there's no memory to read is reset.
- A SUBSCRIBE's filters are all refused unless there's memory for the most that it could need. With a wildcard, that includes queuing every retained message.
