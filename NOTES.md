# Notes

## Open questions about the spec
- **What is "reachable" when a slope is one-way?** Here a square is reachable if the mower can get to it *and back to the heap* within the rules. A square that would strand the mower is listed with the reason, and isn't cut.
- **Where does the mower start?** The spec has no shed or gate, so every route starts at the heap, and a finished one ends there.
- **May she break the rules by hand?** The spec only binds suggestions. Here her own steps are refused too, since any route may be handed to the helper.
- **What is "crossing" a slope?** Here it's any step onto or off a slope's square. Turning on the spot is allowed.

## Rules that must always hold
1. No route overfills the bag.
2. No route crosses a slope in a direction that I've forbidden, or goes over a bed or off the grounds.
3. Only the first pass over a square adds clippings.
4. Wherever I've walked to, a suggested finish cuts every uncut square that can be reached, and lists exactly the others.
5. The numbered map shows the best route that I've kept, and it's right for the grounds as they're drawn now.
6. What I've drawn and kept is still there next week.
