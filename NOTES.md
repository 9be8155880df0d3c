# Notes

## Open questions about the spec
- **What is a bay?** It's taken to be a floor position in a truck. A pallet takes one, or more if its
  row says so. No bay has a weight limit of its own, and axle loads aren't considered.
- **Are the trucks alike?** They're taken to be, with as many to hand as the plan needs.
- **How many bytes is "a few"?** It's taken as at most 16. If the path to a donor's shallowest choice
  needs more, the donor refuses, since it may not give a deeper choice in its place.

## Rules that must always hold
1. Every pallet is on exactly one truck.
2. No truck is over its weight limit or its bay limit.
3. A plan is called optimal only if it meets the lower bound, or every branch has been finished or
   ruled out. No plan can use fewer trucks than the lower bound.
4. A donor always gives away its shallowest unexplored choice.
5. A handoff is at most 16 bytes, and leads the thread that replays it to exactly that choice.
6. No branch is lost or searched twice, however the threads share them.
7. An interrupted search saves its best plan and all of its open branches, and can carry on from them.
