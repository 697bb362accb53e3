# Notes

## Open questions about the spec
- **"The number of deliveries that its reader wants" has no unit.** Here it's a number for each
  1,000 articles published, and not for each day, because back issues are digitized in bursts.
- **"Arrives only once" can't be had together with "always arrives" over a connection that may
  break.** The spec asks for the first, so a delivery is saved as sent before it's sent. Deliveries
  are numbered 1, 2, 3, so a reader sees a gap and can ask for the one that was lost.
- **Is the threshold part of the profile that taking back a mark restores?** Here it isn't. It
  follows the deliveries that were made, which can't be taken back.
- **Who may subscribe or publish?** Here, whoever the operator gave a token. A reader has one
  subscription, so someone with two subjects needs two tokens.

## Rules that must always hold
1. Nobody else's feedback changes my profile, or what I'm sent.
2. When I take back a mark, my profile is exactly what my samples and remaining marks would give.
3. Every article that I'm sent met my threshold at the moment it was published.
4. No article arrives twice, whatever reconnects, retries or crashes.
5. An article that meets my threshold is kept for me, even if I'm away or the server restarts.
6. My threshold moves toward the number of deliveries that I asked for.
