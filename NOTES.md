# Notes

## Open questions
SPEC.md is a brief, so these were decided here. Say if you meant otherwise.
- **How is the critical path estimated?** A bundle takes one handoff plus its steps' costs. It starts
  when every bundle that it needs has ended, and there are as many threads as it takes. The path
  before merging is the same estimate, with each step as a bundle of its own.
- **What is the slack measured from?** From the path before any merging, and not from the path
  before each merge, so that many small stretches can't add up to more.

## Rules that must always hold
1. Every step is in exactly one bundle.
2. The bundles never depend on each other in a circle.
3. No dependency is lost: a step never runs before one that it needs.
4. Merging never stretches the estimated critical path beyond the slack that I allowed.
5. Both runs give every step the same result.
6. A graph with a mistake in it is refused, and my files are left as they were.
