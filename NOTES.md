# Notes

## Open questions about the spec
- **Does the planner have its own map of the racks?** The library marks what differs from the
  background, so a rack that stands where it always does is published as free. The mask says where
  people may be, and not where a robot fits.
- **What should happen when the camera goes quiet?** The bridge publishes one mask for each frame,
  and nothing between frames. So the planner has to stop trusting a mask that has grown old.
- **What if the background can't be learned at the start?** The grid's size comes from that file,
  so there's no mask to publish. The bridge exits, having published nothing.
- **Which formats do the camera and the planner use?** The spec gives none, so README.md defines
  lines of text. "Unused trailing bits" is taken to mean the end of the mask, and not of each row.

## Rules that must always hold
1. While the library is down or being rebuilt, every cell is published as occupied.
2. A cell is published as free only when the library's answer for that same frame says so.
3. Each mask has exactly one bit for each cell, in row order, and its unused trailing bits are zero.
4. A frame whose size doesn't match the background is rejected, and every cell is occupied.
5. A crash of the library doesn't stop the bridge. Every frame still gets its mask, in order, and
   cells are free again once the library has been rebuilt from the saved file.
6. The library never calls a cell free if it differs from the background, or can't be seen.
