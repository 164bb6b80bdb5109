# Notes

## Open questions
- Can a customer eat from the nearest glass however far off it is? Here they can't: each has a short reach. Otherwise the first glass would feed the whole row wherever it stopped.
- The spec doesn't say when the contest ends. Here it lasts two rounds, so that each clerk goes first once.

## Rules that must always hold
1. Glasses never pass through each other.
2. A collision never adds energy.
3. Every slide comes to rest.
4. Each scoop is eaten and paid for at most once.
5. A customer eats from the nearest glass, and tips that glass's owner.
6. The computer's hand is exactly as unsteady as mine.
7. The computer never knows its error beforehand.
