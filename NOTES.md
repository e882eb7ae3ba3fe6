# Notes

## Open questions about the spec
- **What does the hand count?** Every tooth passes two faces. We count a release at each, as a real
  seconds hand moves at every beat, so a wheel of 30 teeth has a dial of 60 marks.
- **Who states the tolerance?** The design may, and it's 0.01 mm if it doesn't. The report gives it.
- **How even is even?** No two neighboring beats differ by more than 1% of their sum.

## Rules that must always hold
1. No tooth sinks into the catch by more than the stated tolerance, in the simulation or the picture.
2. The hand shows exactly how many teeth have been released, at every moment of the picture.
3. Every tooth that skips is in the log, and no tooth that was properly held and let go is.
4. A tilt is suggested only if running the clock again with it gives more even beats.
5. A clock that stops or skips is never said to tick evenly.
6. The pendulum never has more energy than its start and the driving force gave it.
