# Notes

## Open questions about the spec
- **Does "on every screen" ask for the same breaks on all of them?** Taken as no. Each screen has
  its own layouts, and all of them keep the pairs together.
- **What is "most even"?** Taken as the least difference between the tallest row and the shortest.
  So a layout of one row is perfectly even.
- **May a pair have other photos between them?** Taken as no. The order is fixed, so they could
  never be side by side, and the gallery is refused.
- **May the last row fall short of the page's width?** Taken as no. It's a row like any other.

## Rules that must always hold
1. Every layout shows each of my photos once, in my order.
2. A row is accepted exactly when its true height is within my limits, even right on one, and it
   neither splits a pair nor puts anything beside a photo that needs a row alone.
3. The count is the exact number of valid layouts, however large.
4. A break is called unavoidable only when every valid layout has it, and no such break is missed.
5. The layouts that I'm shown are valid and different, and none that's left out is more even.
6. When there's no layout I'm shown a stretch that really can't be laid out, and is no longer than
   it has to be. When there is a layout, nothing is blamed.
