# Notes

## Open questions about the spec
- **Is a customer who waits for a batch on the partner's "permitted list"?** The spec says both that
  additions wait and that the updates give exactly that list, so we say no. The permitted list is
  everyone who is in the audience and consents, less those who still wait. Fewer than the minimum
  may wait until the loan ends, and are then never sent.
- **When has a partner "fallen behind"?** We say: when its oldest unacknowledged update has been
  there for the time that was agreed with that partner, whether or not it has collected it.
- **When has a partner "received" a customer?** We say: once a reply with that addition has been
  made, even if the reply is lost. A partner who asks again gets the same updates, so it can see an
  addition whose customer has since withdrawn. The removal follows it.
- **A small removal can single a customer out,** which a minimum batch is meant to prevent. The spec
  says that removals are never delayed, so they're sent however few they are.
- **How does a partner match a stand-in to a person?** The spec doesn't say, so the service gives
  partners nothing but stand-ins. Staff can look up a customer's stand-in for each partner.

## Rules that must always hold
1. I'm only lent to a partner if I'm in the audience, and consent to that partner and that purpose.
2. When I withdraw, leave the audience or the loan ends, my removal is there for the partner at once.
3. I'm never sent in a batch below the minimum size, or to a partner who has fallen behind.
4. If we apply our updates in order, we have exactly our permitted list.
5. My withdrawal is only called complete when every partner that received me has acknowledged it.
6. No partner learns my real identifier, or the stand-in that another partner has for me.
