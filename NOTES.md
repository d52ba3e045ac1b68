# Notes

## Open questions
- SPEC.md doesn't say how a season states its structure. Here its heading gives the number of teams, and either `knockout` or `back door N`, where a team that's first beaten in rounds 1 to N has a second chance. Does the county have seasons with groups or a third chance? They would be flagged throughout.
- When a team plays on after it's out, should the result count? Here it's flagged and still counts, because the archive can't say whether an objection was upheld. So a team that it beats is beaten.

## Rules that must always hold
1. A goal counts as three points, and the higher total wins.
2. A drawn match and its replays fill one place in the bracket, and no other matches share a place.
3. A team that plays on after its last permitted defeat is always flagged, and a team that's still in never is.
4. No match between two teams goes missing from the draw, or is in it twice.
5. No bracket is printed unless the old reader finds the same matches and the same winners.
