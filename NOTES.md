# Notes

## Open questions about the spec

- **How low is low?** The spec gives no figure. A hump is low when it's under 80% of a sound one.
- **Which hump is cylinder 1's?** The pulse is taken to be its spark, which comes close to the top
  of its compression stroke. A pulse from elsewhere, such as a cam sensor, would shift the names.
- **Are the cylinders evenly spaced?** They're taken to be. An odd-fire engine isn't catered for.

## Rules that must always hold

1. A cycle is used only if it has exactly one hump for each cylinder. A flat slot counts as a weak
   hump, so a dead cylinder never gets its cycles thrown away.
2. A cylinder is called weak only when it's low in most cycles. One bad cycle condemns nothing.
3. Without the timing pulse, no cylinder is named, and the oil test is matched to none.
4. When a cylinder is named, it's the right one for the firing order.
5. Neither the starting surge nor a sagging battery makes a sound cylinder look weak.
6. A trace that can't be judged is refused with a reason, and never reported as a healthy engine.
