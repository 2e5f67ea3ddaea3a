# Notes

## Open questions about the spec
- **One SUBSCRIBE with overlapping filters.** The standard would send a retained message once for each filter that matches it, and SPEC.md says that a client gets one copy. SPEC.md wins: one copy for each SUBSCRIBE packet.
- **Should retained messages outlive a restart?** SPEC.md doesn't ask for it, so everything is kept in memory.
- **Who may connect?** SPEC.md has no sign-in, so anyone who can reach the port may use any client id and any topic. A user name and a password are accepted and ignored.

## Rules that must always hold
1. I get one copy of each message that I subscribed to, however many of my filters match, in the order of publishing.
2. I never get a message that none of my filters matches.
3. When I subscribe, I get exactly the latest retained message of each matching topic.
4. My will is never published after I've said a clean goodbye.
5. If my connection breaks, or I stay silent too long, my will is published once.
6. A client that sends nonsense or stops reading can't crash the broker or hold me up.
