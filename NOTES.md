# Notes

## Rules that must always hold
1. I get one copy of each message that I subscribed to and may read, however many of my filters match, in the order of publishing. If I read as fast as I'm written to, that holds however large the burst.
2. I never get a message that none of my filters matches.
3. When I subscribe, I get exactly the latest retained message of each matching topic that I may read. A SUBSCRIBE gets one copy, however many of its filters match.
4. My will is never published after I've said a clean goodbye.
5. If my connection breaks, or I stay silent too long, my will is published once, if my user may write its topic at that moment.
6. A client that sends nonsense, or a connection that never sends a CONNECT, can't crash the broker or hold me up. One that stops reading or reads slowly can't crash it, make me go at its pace, or cause my will to be published.
7. A client with another id or another user never costs me my session while I'm connected, or while some client with a kept session has been away longer.
8. I'm never sent a message whose topic I couldn't read when it was queued for me, and nothing of mine is delivered, retained or cleared on a topic that I may not write.
9. Nobody without my password can end my connection, or resume or clear my session, by using my id.
10. A reload that leaves my user as it was never costs me my connection, my session or a message.
11. With `--wills-at-stop`, if I'm subscribed to another client's will, may read it and keep reading, I get it once when a stop cuts that client off, before my own connection is closed.
12. With `--wills-at-stop`, no client can keep the broker from exiting within 10 seconds of SIGTERM or Ctrl-C.
13. Under a memory limit, if I send small messages and keep reading, another client's kept session or unread messages never cost me my connection. This has two limits:
    - If memory is full all the same, as it can be with retained messages, my retained message is refused, and MQTT can only do that by closing my connection. So is my 1,001st QoS 2 message under way.
    - "Keep reading" means fast enough to catch up within a second once memory is short, if I'm the furthest behind. Kept sessions leave less room to be behind in.
14. With `--wills-at-stop`, what I had already sent is delivered just the same whether or not I have a will.

Rules 4 and 12 outrank rule 11. So a client that a stop has no time to finish reading leaves no will, since a goodbye may be in what's unread. Rule 6 outranks rule 13, and under a low memory limit both matter more than how late refusals begin.

## Other rules that a user would notice

### Connecting
- A client has 10 seconds to send its CONNECT. After that it has to send a whole packet within one and a half times its keep-alive, unless that's 0, and may not pause for a minute inside a packet. Being sent messages doesn't give it longer.
- A packet that breaks the protocol closes the connection with no reply. A first packet does so as soon as its header can't be a valid CONNECT's. MQTT 3.1 and 5 get CONNACK code 1.
- A client with an empty id is given a random one, if it asks for a clean session.
- A new connection with an id that's in use ends the old one, and is accepted only after the old one's last packets have been read and its will published. Of those that arrive together, any may be the one that keeps the id.
- A connection that's refused changes nothing, and leaves no will.

### Messages and wills
- Every subscription is granted at QoS 0, and everything is delivered at QoS 0. A message that's published at QoS 1 or 2 is still acknowledged, unless it's refused.
- Each SUBSCRIBE brings its retained messages, even for a filter that the client already has. They come after the SUBACK, in no set order.
- Clients may publish to topics that begin with `$`. The broker publishes nothing there itself.
- A client that the broker closes has its will published, except in a stop without `--wills-at-stop`. The will waits for up to a second while the client is sent its last output, and is then held back like any message.
- A retained will that there's no room for is still delivered, and clears its topic's retained message.
- A connection that's told to end has its time extended by the time that it's held back, for its next 16 MiB. When the time runs out, or a stop cuts it short, its unhandled packets are dropped, and the broker looks through 16 MiB of them for a goodbye.

### Sessions
- A client that connects without "clean session" keeps its filters until it connects with it, its session gives way to a newcomer's, or the broker restarts. Messages aren't kept for it while it's away.
- A client is away from when the broker ends its connection, even if a new one with its id is waiting to take over.
- A session gives way only when a new kept session is accepted, and the log then names it. Its client is later told that no session is present, and has no filters and no QoS 2 messages under way.

### Users
- A missing or wrong name or password gets CONNACK code 4, and then a will that the user may not write gets code 5. Both come before codes 2 and 3. A missing password isn't the same as an empty one, and a password with no name breaks the protocol.
- Client ids belong to a user, so two users with the same id are two clients.
- A message that its user may not write is acknowledged even if there would be no room for it, and waits for no subscriber.
- A reload takes effect all at once, on open connections, kept sessions and any CONNECT that's still waiting for its id or for memory. Nothing but a goodbye counts from a connection that it ends, even if a later reload puts the user back.
- In the users file, white space is ASCII's, and any amount of it separates the words, so a filter can't begin or end with any. A hash may be in either case. Only a comment may hold bytes that aren't UTF-8.

### Under a memory limit
- Memory counts as short if it would be once every connection was busy. Each packet but a DISCONNECT then waits for the clients that are over 64 KiB behind, for 5 seconds at most, even if they may not read it. They have a second to catch up. Then those that have stopped reading for two seconds are closed, or else those that are at least half as far behind as the furthest, and so on until there's room.
- As memory fills, the broker first refuses subscriptions for kept sessions, and then the others. Next it refuses QoS 2 messages from a client that has 1,000 under way, and connections that ask for a kept session, a retained will or a will of over 16 KiB. It refuses retained messages last. Before any of those refusals, it closes the clients that are over 64 KiB behind and have stopped reading.
- Any other connection gets CONNACK code 3 if the sessions leave no room for it and the others to be busy at once, unless it takes over an id. A connection whose packet there's no memory to read is reset.
- A SUBSCRIBE's filters are all refused unless there's memory for the most that it could need. With a kept session, that includes resuming the session.

### In a stop with `--wills-at-stop`
- A CONNECT that hasn't been accepted by the signal is closed with no CONNACK. It takes nobody's id, and leaves no will.
- No subscriber is closed until the broker has finished reading every client. The wills of the clients that are cut off wait for no subscriber, and no subscriber is closed for being too far behind, unless memory is short.
- A client that was already being closed at the signal has its will published once too. It isn't sent the others' wills.
