# Notes

## Open questions about the spec
- **Should the route be the one that saves the most beds?** The spec only asks for "a visiting
  order". Beds are visited in the order that they reach their limits, which a tired driver can
  follow. Another order could sometimes have fewer late beds, or a later leaving time.
- **What does a bed with stale readings call for?** It may be freezing already, so the reply says
  to leave now. It has no time to miss, so it's counted as unknown, and not as late.
- **How is a bed known to be sprinkling already?** The spec gives no way, so it's judged by its
  readings like any other. Each route starts from home.
- **Do beds share pumps?** Each bed is taken to be a stop of its own, with its own starting time.
- **Can a sensor stick?** A logger that keeps writing one temperature with fresh times is believed.

## Rules that must always hold
1. A bed with stale readings is never reported as safe.
2. I'm never promised more time than a bed has, if it keeps cooling as it has been.
3. The leaving time allows for every earlier stop on the route: its drive, and starting its pump.
4. If the beds can't all be reached in time in that order, the reply says exactly how many are late.
5. Every bed is in the reply, once.
6. A file that's missing or damaged never lets me go back to sleep.
